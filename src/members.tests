fn method(line: Str) -> MethodLine {
  some(:method(parsed)) = parse_member(line, "app.Main") else panic("not a method")
  parsed
}

test "a header" {
  expect parse_header("app.Main$1 -> a.b:") == Header { original: "app.Main$1", short_name: "a.b" }
  expect parse_header(each("app.Main -> a", "app.Main:", " -> a:", "a -> :")) is none
}

test "a header's names may have spaces, but no arrow" {
  expect parse_header("a b -> c d:") == Header { original: "a b", short_name: "c d" }
  expect parse_header(each("a -> b -> c:", "a -> -> c:", "a -> \t-> c:", "a\tb -> c:")) is none
}

test "a member's type ends at its first space" {
  symbol = method("app.Test$adds up$1 make() -> a").call.symbol
  expect symbol.return_type == "app.Test$adds" and symbol.name == "up$1 make"
}

test "names that couldn't be written back are refused" {
  expect parse_header("\u{feff}app.Main -> a:") is none
  expect parse_member("void run() -> \t-> a", "app.Main") is none
}

test "a field" {
  expect parse_member("int[] sizes -> a", "app.Main")
    == :field("a", Field { class: "app.Main", name: "sizes", field_type: "int[]" })
}

test "a method of another class" {
  parsed = method("4:6:app.Item app.Cart.find(int, java.lang.String):30:32 -> b")
  expect parsed.short_name == "b"
  expect parsed.range == Range { first: 4, last: 6 }
  expect parsed.call.symbol.value == Symbol {
    class: "app.Cart",
    name: "find",
    return_type: "app.Item",
    parameters: "int,java.lang.String",
  }
}

test "each way to give the original lines" {
  expect method("4:6:void run() -> a").call.rule == :shifted(0)
  expect method("4:6:void run():30:32 -> a").call.rule == :shifted(26)
  expect method("4:6:void run():30:31 -> a").call.rule == :shifted(26)
  expect method("4:6:void run():30:30 -> a").call.rule == :fixed(30)
  expect method("4:6:void run():30 -> a").call.rule == :fixed(30)
  expect method("4:6:void run():0 -> a").call.rule == :unknown
  expect method("4:6:void run():0:0 -> a").call.rule == :unknown
  expect method("0:2:void run():0:2 -> a").call.rule == :shifted(0)
  expect method("void run() -> a").call.rule == :shifted(0)
  expect method("void run():30:30 -> a").call.rule == :fixed(30)
  expect method("void run():30:32 -> a").call.rule == :unknown
}

test "a malformed member" {
  line = each(
    "void run()",
    "void run() -> ",
    "run() -> a",
    "void run( -> a",
    "void run(int,) -> a",
    "void app.() -> a",
    "4:void run() -> a",
    "6:4:void run() -> a",
    "-1:4:void run() -> a",
    "1:2147483648:void run() -> a",
    "1:9:void run():2147483646:2147483647 -> a",
    "1:2:void run():9:8 -> a",
    "1:2:void run():8:9:10 -> a",
    "1:2:void run()8 -> a",
    "1:2:int count -> a",
    "count -> a",
  )

  expect parse_member(line, "app.Main") is none
}
