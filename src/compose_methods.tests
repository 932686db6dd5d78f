import ./map_reader { read_map }

fn chain_text(chain: Chain) -> Text {
  chain.map(call => "{call.symbol.name} {call.rule}").join(" in ")
}

// Composes the members of `A -> a` with those of `a -> x`, and lists what `x.m` then has.
fn composed(first: [Str], second: [Str]) -> List<Text> {
  earlier = read_map("A -> a:" + first.map(line => "\n {line}").join(""))
  later = read_map("a -> x:" + second.map(line => "\n {line}").join(""))
  method = compose_method(earlier, later.classes["x"].methods["m"])
  method.ranged.map(entry => "{entry.range.first}-{entry.range.last} {chain_text(entry.chain)}")
    + method.unranged.map(call => chain_text([call]))
}

test "a range is split where the earlier map's ranges end" {
  first = ["10:11:void run():50:51 -> a", "12:12:void log():7 -> a", "12:12:void run():52 -> a"]
  expect composed(first, ["1:3:void a():10:12 -> m"])
    == ["1-2 run shifted(49)", "3-3 log fixed(7) in run fixed(52)"]
}

test "a method that was only renamed takes the other map's ranges" {
  expect composed(["1:2:void run():50:51 -> a"], ["void a() -> m"]) == ["1-2 run shifted(49)"]
  expect composed(["void run() -> a"], ["1:2:void a():50:51 -> m"]) == ["1-2 run shifted(49)"]
  expect composed(["void run() -> a"], ["void a() -> m"]) == ["run shifted(0)"]
}

test "a frame with no line keeps the candidates that the later ranges don't reach" {
  expect composed(["1:1:void run():5 -> a", "2:2:void stop():9 -> a"], ["7:7:void a():1 -> m"])
    == ["7-7 run fixed(5)", "run unknown", "stop unknown"]
}

test "a method that the earlier tool kept has its types restored" {
  earlier = read_map("A -> a:")
  later = read_map("a -> x:\n a[] copy(int,a[][]) -> m")
  expect compose_method(earlier, later.classes["x"].methods["m"]).unranged[0].symbol.value
    == Symbol { class: "A", name: "copy", return_type: "A[]", parameters: "int,A[][]" }
}
