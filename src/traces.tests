import ./helpers { read_maps, restored_by_both, restored_in_shop }
import ./map_reader { read_map }
import ./marks { marks_in }
import ./samples { first_map, noted_map, second_map, shop_map }

test "a whole trace" {
  crash = """
    Exception in thread "main" z: no more of x
      at com.shop.Main.c(SourceFile:9)
      at android.view.View.performClick(View.java:7448)
    Caused by: z
      at y.m(Unknown Source:2)
      ... 1 more
    """

  expect restored_by_both(crash) == """
    Exception in thread "main" com.shop.OutOfStock: no more of x
      at com.shop.Item.check(Item.java:7)
      at com.shop.Cart.add(Cart.kt:23)
      at com.shop.Main.onClick(Main.java:51)
      at android.view.View.performClick(View.java:7448)
    Caused by: com.shop.OutOfStock
      at com.shop.Item.price(Item.java:13)
      ... 1 more
    """
}

test "candidates are numbered" {
  expect restored_by_both("\tat x.m(Unknown Source)")
    == [
      "\tat com.shop.Cart.add(Cart.kt) [candidate 1 of 2]",
      "\tat com.shop.Cart.total(Cart.kt) [candidate 2 of 2]",
    ].join("\n")
}

test "a bare word is only an exception above a frame" {
  expect restored_by_both("x: 3\ny: 4\nz\nat b.c(D)")
    == "x: 3\ny: 4\ncom.shop.OutOfStock\nat b.c(D)"
  expect restored_by_both("\u{feff}a.c: two\nlines") == "\u{feff}com.shop.OutOfStock: two\nlines"
}

test "a message needn't be UTF-8" {
  expect restore_trace(read_maps([first_map, second_map]), concat(["Caused by: z: ", [u8(0xe9)]]))
    == concat(["Caused by: com.shop.OutOfStock: ", [u8(0xe9)]])
}

table Unrecognized | text: Str {
  blank            | ""
  carriage_return  | "\r"
  library_frame    | "\tat java.lang.Thread.run(SourceFile:012)"
  cut_off          | "\tat x.m(SourceFi"
  sentence         | "it failed at x.m(SourceFile:1)"
  library_cause    | "Caused by: java.io.IOException: z"
  elided           | "\t... 3 more  "
}

test "unrecognized lines pass through" (lines: List<Unrecognized>, ends_in_newline: Bool) {
  text = lines.map(line => line.text).join("\n") + if ends_in_newline { "\n" } else { "" }
  expect restored_by_both(text) == text
}

test "any bytes pass through a map that doesn't name them" (text: List<u8>) {
  too_long_to_occur = "a.{"b".repeat(text.size)}"
  expect restore_trace([read_map("app.Main -> {too_long_to_occur}:")], text) == text
}

// Bytes alone hardly ever make a frame or an exception, so these are mixed in.
table Piece | text: Str {
  name      | "a"
  dotted    | "a.b"
  cause     | "Caused by: "
  thread    | "Exception in thread \"a\" "
  call      | "\tat a.a("
  frame     | "\tat a.b.a (a:1)"
  close     | ")"
  colon     | ": "
  space     | " "
  newline   | "\n"
  crlf      | "\r\n"
  marked    | "\u{feff}"
}

type Scrap = piece(Piece) | line(Piece, Piece) | noise(u8)

fn Scrap.bytes(self) -> List<u8> {
  match self {
    :piece(piece) => copy piece.text.bytes
    :line(first, second) => concat(["\n", first.text, second.text])
    :noise(byte) => [byte]
  }
}

fn has_paired_parentheses(text: [u8]) -> Bool {
  var left = text.filter(byte => byte is '(' | ')')
  while left.contains("()") { left = left.replace("()", "") }
  left.is_empty()
}

test "in any bytes, only a class's name and its frame's file are changed" (scraps: List<Scrap>) {
  text = scraps.flat_map(scrap => scrap.bytes())
  long = "L".repeat(text.size + 1)
  output = restore_trace([read_map("{long}1 -> a:\n{long}2 -> a.b:")], text)
  (lines, restored_lines) = (text.split('\n').list(), output.split('\n').list())
  expect restored_lines.size == lines.size
  for at, restored_line in restored_lines {
    (call, location) = restored_line.cut_bytes("({long}")
    shortened = call.replace("{long}1", "a").replace("{long}2", "a.b")
    names = call.find_all_bytes(long)
    if location is some(rest) {
      // A second name is that of an exception, whose message quotes the frame.
      expect names.size == 1 or names.size == 2 and call[names[0]..names[1]].has(':')

      after = concat([")", rest.cut(')').1 else panic("a frame's location is closed")])
      replaced = lines[at].strip_prefix(concat([shortened, "("]))?.strip_suffix(after)
      expect replaced is some(inside) and (has_paired_parentheses(inside) or not inside.has(')'))
    } else {
      expect names.size <= 1 and shortened == lines[at]
    }
  }
}

test "a short name in a message stays, whatever is around it" (scraps: List<Scrap>) {
  message = scraps.flat_map(scrap => scrap.bytes()).filter(byte => byte is not '\n' | '(')
  maps = [read_map("app.Main -> a:\napp.Cart -> a.b:")]
  start = each("", "Caused by: ")
  (short, original) = each(("a", "app.Main"), ("os.Error", "os.Error"))
  frame = "\n\tat os.Looper.loop(Looper.java:7)"
  expect restore_trace(maps, concat([start, short, ":", message, frame]))
    == concat([start, original, ":", message, frame])
}

test restored_in_shop {
  "  at a.b.a (SourceFile:2)"        => "  at com.shop.Cart.pay (Cart.java:21)"
  "  at a.b.toString (SourceFile:9)" => "  at com.shop.Cart.toString (Cart.java:9)"
  "  at os.Looper.loop (L.java:288)" => "  at os.Looper.loop (L.java:288)"
  "\tat a.b.my test (SourceFile:1)"  => "\tat com.shop.Cart.adds up (Cart.java:60)"
  "\tat a.b.my test(SourceFile:1)"   => "\tat com.shop.Cart.adds up(Cart.java:60)"
}

test "blanks before a parenthesis go on each folded call and each candidate" {
  maps = [read_map(shop_map), read_map("a.b -> x:\n    11:16:void a():1:6 -> m\na.d -> y:")]
  expect restore_trace(maps, "  at x.m  (SourceFile:14)\n  at x.m\t(Unknown Source)\n").utf8_lossy()
    == [
      "  at com.shop.Item.check  (Item.java:7)\n",
      "  at com.shop.Cart.pay  (Cart.java:23)\n",
      "  at com.shop.Cart.pay\t(Cart.java) [candidate 1 of 2]\n",
      "  at com.shop.Cart.total\t(Cart.java) [candidate 2 of 2]\n",
    ].join("")
}

// A shrinker can be told to put any text, such as the app's version, in place of the file's name.
test "a frame's file may have parentheses" {
  file = each("Shop 4.2 (41)", ":com.shop@41@4.2 (040400-3114)")
  expect restored_in_shop("\tat a.b.a({file}:4) (main)")
    == "\tat com.shop.Item.check(Item.java:7) (main)\n\tat com.shop.Cart.pay(Cart.java:23) (main)"
}

test "a file's path in a message isn't a frame" {
  line = "java.io.IOException: at /data/user/0/a.b.db (No such file or directory)"
  expect restored_in_shop(line) == line
}

test "a frame's location ends at the parenthesis that pairs with its first" {
  expect restored_in_shop("\tat a.b.c(\tat a.b.c())") == "\tat com.shop.Cart.c(Cart.java)"
  expect restored_in_shop("\tat a.b.c(Shop (41:4)") == "\tat com.shop.Cart.c(Cart.java:4)"
}

test "a thread's exception is restored, as is the frame that its message quotes" {
  expect restored_in_shop("Exception in thread \"a\" a.d: \tat a.b.a (a:1)")
    == "Exception in thread \"a\" com.shop.OutOfStock: \tat com.shop.Cart.pay (Cart.java:20)"
}

test "a cause is restored though its message quotes one of the app's frames" {
  frame = "E Shop: \tat os.Looper.loop(Looper.java:7)\n"
  expect restored_in_shop("{frame}E Shop: Caused by: a.d: lost: at a.b.a(SourceFile:2)")
    == "{frame}E Shop: Caused by: com.shop.OutOfStock: lost: at com.shop.Cart.pay(Cart.java:21)"
}

// That's how lines end when `adb shell logcat` is saved on Windows.
test "a candidate's label comes before an ending of two carriage returns" {
  expect restored_in_shop("\tat a.b.a(Unknown Source)\r\r\n")
    == "\tat com.shop.Cart.pay(Cart.java) [candidate 1 of 2]\r\r\n"
      + "\tat com.shop.Cart.total(Cart.java) [candidate 2 of 2]\r\r\n"
}

table ShopLine | text: Str {
  exception    | "a.d"
  cause        | "Caused by: a.d: sold"
  folded       | "\tat a.b.a(SourceFile:4)"
  ambiguous    | "\tat a.b.a(SourceFile) ~[app.jar]"
  other        | "\t... 2 more"
}

type ReturnCount = Int where 0 <= it <= 3

test "carriage returns at the ends of lines change nothing else" (
  lines: List<ShopLine>,
  count: ReturnCount,
) {
  text = lines.map(line => "{line.text}\n").join("")
  ending = "\r".repeat(count) + "\n"
  expected = restored_in_shop(text).replace("\n", ending)
  expect restored_in_shop(text.replace("\n", ending)) == expected

  // A shell drops the last line feed of a command's output.
  expect restored_in_shop(text.replace("\n", ending).trim_suffix("\n"))
    == expected.trim_suffix("\n")
}

test "a short name with spaces is restored as an exception and as a frame" {
  log = each("", "E Shop: ")
  maps = [read_map("app.Test$looks at it$1 -> a.looks at b:")]
  crash = "{log}%: sold\n{log}\tat %.run(Test.kt:3)\n{log}Caused by: %\n"
  expect restore_trace(maps, crash.replace("%", "a.looks at b")).utf8_lossy()
    == crash.replace("%", "app.Test$looks at it$1")
}

// Each is a line that means something to `noted_map`, to the line below it or to the build's check.
table SavedLine | text: Str {
  build_id      | "Build-Id: 42"
  exception     | "a.o: sold"
  null_pointer  | "java.lang.NullPointerException"
  cause         | "Caused by: a.l"
  folded        | "\tat a.b.a(S:4)"
  unindented    | "at a.b.a(r8-map-id-9f:4)"
  outline       | "\tat a.o.a(S:1)"
  outline_call  | "\tat a.b.a(S:5)"
  blank         | ""
}

test "a byte-order mark before any line stays there once, and changes nothing else" (
  lines: List<(SavedLine, Bool)>,
) {
  maps = [read_map(noted_map())]
  log = each("", "E Shop: ")
  var plain = "", joined = ""
  for (line, is_marked) in lines {
    mark = if is_marked { "\u{feff}" } else { "" }
    plain.add("{log}{line.text}\n")
    joined.add("{mark}{log}{line.text}\n")
  }

  // A line becomes several only if it's a folded call and its caller.
  output = restore_trace(maps, plain).utf8_lossy()
  var restored_lines = output.lines().reversed(), expected = ""
  for (_, is_marked) in lines {
    if is_marked { expected.add("\u{feff}") }
    while restored_lines.pop() is some(line) {
      expected.add("{line}\n")
      if not line.contains("Item.") { break }
    }
  }

  expect marks_in(joined) == marks_in(plain)
  expect restore_trace(maps, joined).utf8_lossy() == expected
}

test "an exception is restored though the frame that its message quotes is garbled" {
  quote = ": lost: at a.b.{each("&lt;init&gt;", "&#60;init&#62;")}(S:2)"
  expect restored_in_shop("Caused by: a.d{quote}") == "Caused by: com.shop.OutOfStock{quote}"
}
