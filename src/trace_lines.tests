import server/scenarios { CommandResult }
import ./helpers { restored_in_shop }
import ./main { restore_with, with_tool }

test "a frame, with all that can surround it" {
  parsed = parse_frame("E AndroidRuntime: \tat app//a.b.c(SourceFile:3) ~[app.jar]")
    else panic("not a frame")
  expect parsed.before == "E AndroidRuntime: \tat app//".bytes
  expect parsed.margin == "E AndroidRuntime:".size
  expect parsed.frame == Frame { class: "a.b", method: "c", line: 3 }
  expect parsed.source == "SourceFile"
  expect parsed.after == " ~[app.jar]".bytes
}

test "a frame may begin its line, be indented, or follow a prefix that ends in `:` or `]`" {
  before = each("", " ", "\t", "E Shop\t", "E Shop  ", "E Shop: ", "[10:00:01] ", "I [main] ")
  expect parse_frame("{before}at a.b(SourceFile:3)")?.before == "{before}at ".bytes
}

test "a frame with no line" {
  location = each("Unknown Source", "Native Method", "", "SourceFile:-1")
  expect parse_frame("at a.b({location})")?.frame == Frame { class: "a", method: "b", line: none }
}

test "lines that aren't frames" {
  line = each(
    "",
    "at ",
    "it failed at a.b(SourceFile:3)",
    "\tat b(SourceFile:3)",
    "\tat a.(SourceFile:3)",
    "\tat a. (SourceFile:3)",
    "\tat a.b(SourceFile:3",
    "\tat a.b(SourceFile:three)",
    "\tat a.b(SourceFile:2147483648)",
  )

  expect parse_frame(line) is none
}

test "a file's path in a message isn't a frame" {
  line = "java.io.IOException: at /data/user/0/a.b.db (No such file or directory)"
  expect restored_in_shop(line) == line
}

test "an exception's name" {
  expect parse_exception("a.b: c.d: e", 0)
    == ExceptionName { start: 0, name: "a.b", is_labeled: false }
  expect parse_exception("E Tag: \tSuppressed: a", 6)
    == ExceptionName { start: 20, name: "a", is_labeled: true }
  expect parse_exception(`Exception in thread "my pool" a.b: c`, 0)?.name == "a.b"
  expect parse_exception("E Tagged: a.b", each(6, 99)) is none
}

// A shrinker can be told to put any text, such as the app's version, in place of the file's name.
test "a frame's file may have parentheses" {
  file = each("Shop 4.2 (41)", ":com.shop@41@4.2 (040400-3114)")
  expect restored_in_shop("\tat a.b.a({file}:4) (main)")
    == "\tat com.shop.Item.check(Item.java:7) (main)\n\tat com.shop.Cart.pay(Cart.java:23) (main)"
}

test "a frame's location ends at the parenthesis that pairs with its first" {
  expect restored_in_shop("\tat a.b.c(\tat a.b.c())") == "\tat com.shop.Cart.c(Cart.java)"
  expect restored_in_shop("\tat a.b.c(Shop (41:4)") == "\tat com.shop.Cart.c(Cart.java:4)"
}

table FilePart | text: Str {
  name         | "SourceFile"
  version      | "4.2"
  space        | " "
  colon        | ":"
  slash        | "/"
  at           | ": at "
  build        | "(41)"
  nested       | "(a (b:1))"
  accent       | "é"
}

test "a frame is read the same whatever its file is called" (parts: List<FilePart>, line: Line) {
  file = parts.map(part => part.text).join("")
  after = each("", " ~[app.jar:1]", " (main)", ")")
  parsed = parse_frame("\tat a.b({file}:{line}){after}") else panic("not a frame")
  expect parsed.frame == Frame { class: "a", method: "b", line }
  expect parsed.source == file and parsed.after == after.bytes
}

test "a script's stack stays as it is" with scenarios {
  with_tool(() => {
    script = "    at t.value (app.js:12:345)\n    at t.a(index.android.bundle:1:2)\n"
    map = "com.shop.Cart -> t:\n    1:3:void pay():20:22 -> a\n"
    expect restore_with(map, "{script}\tat t.a(com.shop:cart@@18.0.1:2)\n")
      == CommandResult { stdout: "{script}\tat com.shop.Cart.pay(Cart.java:21)\n" }
  })
}

test "a line and a column make no frame, whatever is before them" (
  parts: List<FilePart>,
  line: u64,
  column: u64,
) {
  file = parts.map(part => part.text).join("")
  start = each("    at ", "E ReactNative: at ") + each("a.b(", "a.b (")
  expect parse_frame("{start}{file}:{line}:{column}){each("", " (main)")}") is none
}

test "a location that only comes close to having a column is a frame's" {
  (source, line) = each(
    ("12", "3"),
    ("app.js:", "3"),
    ("app:v12", "3"),
    ("app:12 ", "3"),
    ("app:-12", "3"),
    ("app:1:2a", "3"),
    ("app:12", "-1"),
  )

  expect parse_frame("\tat a.b({source}:{line})")?.source == source
}
