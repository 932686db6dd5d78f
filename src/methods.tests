fn call(name: Str, rule: LineRule = :unknown) -> Call {
  symbol = Symbol { class: "Main", name, return_type: "void", parameters: "" }
  Call { symbol: Frozen.of(symbol), rule }
}

fn entry(first: Line, last: Line, take chain: Chain) -> Entry {
  Entry { range: Range { first, last }, chain }
}

fn names(method: Method, line: Line?) -> List<Text> {
  method.candidates(line).map(chain => chain.map(each => each.symbol.name).join(" in "))
}

fn overlapping() -> List<Entry> {
  [
    entry(7, 8, [call("check"), call("save")]),
    entry(1, 9, [call("load")]),
    entry(2, 3, [call("save")]),
  ]
}

test "a line means every entry that covers it" {
  method = Method.new(overlapping(), [])
  expect names(method, 1) == ["load"]
  expect names(method, 3) == ["load", "save"]
  expect names(method, 4) == ["load"]
  expect names(method, 7) == ["load", "check in save"]
}

test "a line that no range covers means the methods without a range, or else all of them" {
  expect names(Method.new(overlapping(), [call("close")]), 10) == ["close"]
  expect names(Method.new(overlapping(), []), 10) == ["load", "save"]
}

test "no line means every method of that name, but not what was folded into them" {
  expect names(Method.new(overlapping(), [call("close")]), none) == ["load", "save", "close"]
}

test "the candidates stay the same until a range begins or ends" {
  method = Method.new(overlapping(), [])
  lines: List<Line> = [0, 1, 2, 4, 7, 9, 10]
  expect lines.map(line => method.same_until(line)) == [0, 1, 3, 6, 8, 9, max_line]
}
