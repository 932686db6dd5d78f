// Tests the walk over a trace: that no line is lost, and that each keeps its ending.
import ./helpers { restored_by_both, restored_in_shop }
import ./map_reader { read_map }

test "a whole trace" {
  crash = """
    Exception in thread "main" z: no more of x
      at com.shop.Main.c(SourceFile:9)
      at android.view.View.performClick(View.java:7448)
    Caused by: z
      at y.m(Unknown Source:2)
      ... 1 more
    """

  expect restored_by_both(crash) == """
    Exception in thread "main" com.shop.OutOfStock: no more of x
      at com.shop.Item.check(Item.java:7)
      at com.shop.Cart.add(Cart.kt:23)
      at com.shop.Main.onClick(Main.java:51)
      at android.view.View.performClick(View.java:7448)
    Caused by: com.shop.OutOfStock
      at com.shop.Item.price(Item.java:13)
      ... 1 more
    """
}

test "candidates are numbered" {
  expect restored_by_both("\tat x.m(Unknown Source)")
    == [
      "\tat com.shop.Cart.add(Cart.kt) [candidate 1 of 2]",
      "\tat com.shop.Cart.total(Cart.kt) [candidate 2 of 2]",
    ].join("\n")
}

table Unrecognized | text: Str {
  blank            | ""
  carriage_return  | "\r"
  library_frame    | "\tat java.lang.Thread.run(SourceFile:012)"
  cut_off          | "\tat x.m(SourceFi"
  sentence         | "it failed at x.m(SourceFile:1)"
  library_cause    | "Caused by: java.io.IOException: z"
  elided           | "\t... 3 more  "
}

test "unrecognized lines pass through" (lines: List<Unrecognized>, ends_in_newline: Bool) {
  text = lines.map(line => line.text).join("\n") + if ends_in_newline { "\n" } else { "" }
  expect restored_by_both(text) == text
}

test "any bytes pass through a map that doesn't name them" (text: List<u8>) {
  too_long_to_occur = "a.{"b".repeat(text.size)}"
  expect restore_trace([read_map("app.Main -> {too_long_to_occur}:")], text) == text
}

// Bytes alone hardly ever make a frame or an exception, so these are mixed in.
pub table Piece   | text: Str {
  name            | "a"
  dotted          | "a.b"
  cause           | "Caused by: "
  thread          | "Exception in thread \"a\" "
  call            | "\tat a.a("
  frame           | "\tat a.b.a (a:1)"
  close           | ")"
  colon           | ": "
  space           | " "
  newline         | "\n"
  crlf            | "\r\n"
  byte_order_mark | "\u{feff}"
}

pub type Scrap = piece(Piece) | line(Piece, Piece) | noise(u8)

pub fn Scrap.bytes(self) -> List<u8> {
  match self {
    :piece(piece) => copy piece.text.bytes
    :line(first, second) => concat(["\n", first.text, second.text])
    :noise(byte) => [byte]
  }
}

fn has_paired_parentheses(text: [u8]) -> Bool {
  var left = text.filter(byte => byte is '(' | ')')
  while left.contains("()") { left = left.replace("()", "") }
  left.is_empty()
}

test "in any bytes, only a class's name and its frame's file are changed" (scraps: List<Scrap>) {
  text = scraps.flat_map(scrap => scrap.bytes())
  long = "L".repeat(text.size + 1)
  output = restore_trace([read_map("{long}1 -> a:\n{long}2 -> a.b:")], text)
  (lines, restored_lines) = (text.split('\n').list(), output.split('\n').list())
  expect restored_lines.size == lines.size
  for at, restored_line in restored_lines {
    (call, location) = restored_line.cut_bytes("({long}")
    shortened = call.replace("{long}1", "a").replace("{long}2", "a.b")
    names = call.find_all_bytes(long)
    if location is some(rest) {
      // A second name is that of an exception, whose message quotes the frame.
      expect names.size == 1 or names.size == 2 and call[names[0]..names[1]].has(':')

      after = concat([")", rest.cut(')').1 else panic("a frame's location is closed")])
      replaced = lines[at].strip_prefix(concat([shortened, "("]))?.strip_suffix(after)
      expect replaced is some(inside) and (has_paired_parentheses(inside) or not inside.has(')'))
    } else {
      expect names.size <= 1 and shortened == lines[at]
    }
  }
}

// That's how lines end when `adb shell logcat` is saved on Windows.
test "a candidate's label comes before an ending of two carriage returns" {
  expect restored_in_shop("\tat a.b.a(Unknown Source)\r\r\n")
    == "\tat com.shop.Cart.pay(Cart.java) [candidate 1 of 2]\r\r\n"
      + "\tat com.shop.Cart.total(Cart.java) [candidate 2 of 2]\r\r\n"
}

table ShopLine | text: Str {
  exception    | "a.d"
  cause        | "Caused by: a.d: sold"
  folded       | "\tat a.b.a(SourceFile:4)"
  ambiguous    | "\tat a.b.a(SourceFile) ~[app.jar]"
  other        | "\t... 2 more"
}

type ReturnCount = Int where 0 <= it <= 3

test "carriage returns at the ends of lines change nothing else" (
  lines: List<ShopLine>,
  count: ReturnCount,
) {
  text = lines.map(line => "{line.text}\n").join("")
  ending = "\r".repeat(count) + "\n"
  expected = restored_in_shop(text).replace("\n", ending)
  expect restored_in_shop(text.replace("\n", ending)) == expected

  // A shell drops the last line feed of a command's output.
  expect restored_in_shop(text.replace("\n", ending).trim_suffix("\n"))
    == expected.trim_suffix("\n")
}
