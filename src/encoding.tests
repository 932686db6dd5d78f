// Tests traces that have byte-order marks, as saved ones do once they're joined.
import server/scenarios { CommandResult }
import ./main { restore_with, with_tool }
import ./map_reader { read_map }
import ./build_marks { build_marks_in }
import ./samples { build_41_map, noted_map }
import ./traces { restore_trace }

test "joined traces are each restored, and keep their byte-order marks" with scenarios {
  with_tool(() => {
    input = """
      \u{feff}Build-Id: 41
      \tat a.b.a(S:2)
      \u{feff}a.d: sold out
      \tat a.b.a(S:3)
      \u{feff}\tat a.b.a(S:4)
      \u{feff}Build-Id: 41

      """
    stdout = """
      \u{feff}Build-Id: 41
      \tat com.shop.Cart.pay(Cart.java:21)
      \u{feff}com.shop.OutOfStock: sold out
      \tat com.shop.Cart.pay(Cart.java:22)
      \u{feff}\tat com.shop.Item.check(Item.java:7)
      \tat com.shop.Cart.pay(Cart.java:23)
      \u{feff}Build-Id: 41

      """

    expect restore_with(build_41_map, input) == CommandResult { stdout }
  })
}

// Each is a line that means something to `noted_map`, to the line below it or to the build's check.
table SavedLine | text: Str {
  build_id      | "Build-Id: 42"
  exception     | "a.o: sold"
  null_pointer  | "java.lang.NullPointerException"
  cause         | "Caused by: a.l"
  folded        | "\tat a.b.a(S:4)"
  unindented    | "at a.b.a(r8-map-id-9f:4)"
  outline       | "\tat a.o.a(S:1)"
  outline_call  | "\tat a.b.a(S:5)"
  blank         | ""
}

test "a byte-order mark before any line stays there once, and changes nothing else" (
  lines: List<(SavedLine, Bool)>,
) {
  maps = [read_map(noted_map())]
  log = each("", "E Shop: ")
  var plain = "", joined = ""
  for (line, begins_file) in lines {
    byte_order_mark = if begins_file { "\u{feff}" } else { "" }
    plain.add("{log}{line.text}\n")
    joined.add("{byte_order_mark}{log}{line.text}\n")
  }

  // A line becomes several only if it's a folded call and its caller.
  output = restore_trace(maps, plain).utf8_lossy()
  var restored_lines = output.lines().reversed(), expected = ""
  for (_, begins_file) in lines {
    if begins_file { expected.add("\u{feff}") }
    while restored_lines.pop() is some(line) {
      expected.add("{line}\n")
      if not line.contains("Item.") { break }
    }
  }

  expect build_marks_in(joined) == build_marks_in(plain)
  expect restore_trace(maps, joined).utf8_lossy() == expected
}

// README.md gives this as a limit.
test "two byte-order marks in a row hide a build mark" {
  expect build_marks_in("\u{feff}\u{feff}Build-Id: 42\n").is_empty()
}
