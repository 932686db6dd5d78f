// Puts traces behind the prefixes of several kinds of log, and checks that their causes are
// restored and their prefixes kept.
import server/scenarios { CommandResult, run_command, write_file }
import ./helpers { restored, restored_by_both, restored_in_shop }
import ./main { restore_with, with_tool }
import ./map_reader { read_map }
import ./samples { build_41_map, noted_map, null_checked_map, pay_map }
import ./trace_lines
import ./traces { restore_trace }

test "a log's prefix and a line's ending go on each line" {
  log = "01-09 10:00:00.000  812  812 E AndroidRuntime: "
  expect restored_by_both("{log}z: sold\r\n{log}\tat x.m(:1)\r\n")
    == [
      "{log}com.shop.OutOfStock: sold\r\n",
      "{log}\tat com.shop.Item.check(Item.java:7)\r\n",
      "{log}\tat com.shop.Cart.add(Cart.kt:23)\r\n",
    ].join("")
}

test "a cause with no frames of its own is restored behind a log's prefix" {
  earlier = "01-09 10:00:00.123  4242  4242 E AndroidRuntime:"
  later = "01-09 10:00:00.124  4242  4242 E AndroidRuntime:"
  expect restored_in_shop("""
    {earlier} java.lang.IllegalStateException: pay failed
    {earlier} \tat a.b.a(SourceFile:2)
    {later} Caused by: a.d: sold out
    {later} \t... 2 more
    """)
    == """
      {earlier} java.lang.IllegalStateException: pay failed
      {earlier} \tat com.shop.Cart.pay(Cart.java:21)
      {later} Caused by: com.shop.OutOfStock: sold out
      {later} \t... 2 more
      """
}

test "a cause is restored when the next frame has another prefix" {
  expect restored_in_shop("""
    E AndroidRuntime: \tat a.b.a(SourceFile:1)
    E AndroidRuntime: \tSuppressed: a.d
    E AndroidRuntime: \t\t... 1 more
    E AndroidRuntime: Caused by: a.d: sold out
    E AndroidRuntime: \t... 1 more
    W System.err: a.d: again
    W System.err: \tat a.b.a(SourceFile:3)
    """)
    == """
      E AndroidRuntime: \tat com.shop.Cart.pay(Cart.java:20)
      E AndroidRuntime: \tSuppressed: com.shop.OutOfStock
      E AndroidRuntime: \t\t... 1 more
      E AndroidRuntime: Caused by: com.shop.OutOfStock: sold out
      E AndroidRuntime: \t... 1 more
      W System.err: com.shop.OutOfStock: again
      W System.err: \tat com.shop.Cart.pay(Cart.java:22)
      """
}

test "a cause that's quoted in a message stays" {
  quoted = "E AndroidRuntime: Caused by: java.lang.Error: Caused by: a.d: quoted\n"
  expect restored_in_shop("E AndroidRuntime: \tat a.b.a(SourceFile:1)\n{quoted}")
    == "E AndroidRuntime: \tat com.shop.Cart.pay(Cart.java:20)\n{quoted}"
}

test "a prefixed cause stays if no frame shows where its prefix ends" {
  expect restored_in_shop("E AndroidRuntime: Caused by: a.d: sold out\nCaused by: a.d: sold out\n")
    == "E AndroidRuntime: Caused by: a.d: sold out\nCaused by: com.shop.OutOfStock: sold out\n"
}

test "a class loader doesn't take in the rest of a log's prefix" {
  log = "10:00:00.123  at    com.shop    E  "
  expect restored_in_shop("{log}\tat app//a.b.a(SourceFile:1)\n{log}Caused by: a.d")
    == "{log}\tat app//com.shop.Cart.pay(Cart.java:20)\n{log}Caused by: com.shop.OutOfStock"
}

test "an exception is restored when the time gets longer before its first frame" {
  expect restored_in_shop("9:59:59 Shop: a.d: sold\n10:00:00 Shop: \tat a.b.a(SourceFile:1)")
    == "9:59:59 Shop: com.shop.OutOfStock: sold\n10:00:00 Shop: \tat com.shop.Cart.pay(Cart.java:20)"
}

test "a word of a message stays, though it begins where the next frame's prefix ends" {
  log = "I Net: looking up a.d\nI Net: done\nE AndroidRuntime: \tat os.Looper.loop(Looper.java:7)"
  expect restored_in_shop(log) == log
}

test "frames right after a bracketed time are restored through three maps" with scenarios {
  with_tool(() => {
    write_file("first", pay_map)
    write_file("second", "a.b -> x:\n")
    write_file("third", "x -> y:\n")
    input = "[10:00:01] at a.b.a(SourceFile:2)\n[10:00:01] at y.a(SourceFile:3)\n"
    stdout = "[10:00:01] at com.shop.Cart.pay(Cart.java:21)\n"
      + "[10:00:01] at com.shop.Cart.pay(Cart.java:22)\n"
    expect run_command("restore -m first -m second -m third", input: input)
      == CommandResult { stdout }
  })
}

const app_map = "app.Cart -> a.b:\n    1:3:void pay():20:22 -> a\napp.Sold -> a.d:\napp.Late -> e:"

fn restored_in_app(text: Str) -> Text { restored([app_map], text) }

// A line of a trace, with `%` in place of the name that has to be restored.
table Row       | template: Str                            | short: Str   | original: Str {
  frame         | "\tat %"                                 | "a.b.a(S:1)" | "app.Cart.pay(Cart.java:20)"
  library_frame | "  at os.Looper.loop (L.java:7)"         | ""           | ""
  loaded_frame  | "\tat my app//%"                         | "a.b.a(S:1)" | "app.Cart.pay(Cart.java:20)"
  module_frame  | "\tat boot/shop@4.2/%"                   | "a.b.a(S:1)" | "app.Cart.pay(Cart.java:20)"
  cause         | "Caused by: %: sold out"                 | "a.d"        | "app.Sold"
  bare_cause    | "Caused by: %"                           | "e"          | "app.Late"
  suppressed    | "\tSuppressed: %"                        | "a.d"        | "app.Sold"
  nested_cause  | "\t\tCaused by: %: a.d"                  | "e"          | "app.Late"
  quoting_cause | "Caused by: os.Error: Caused by: a.d: x" | ""           | ""
  two_labels    | "Caused by: %: lost: Caused by: e"       | "a.d"        | "app.Sold"
  quoted_frame  | "Caused by: %: lost: at os.A.b(A.java)"  | "a.d"        | "app.Sold"
  elided        | "\t... 2 more"                           | ""           | ""
  blank         | ""                                       | ""           | ""
}

fn Row.before(self) -> Text { @template.replace("%", @short) }
fn Row.after(self) -> Text { @template.replace("%", @original) }

type LogKind = plain | tag | threadtime | brief | syslog | twelve_hour | unspaced | label_as_tag

// The number stands for the time and the process, so it changes the prefix's length too.
fn LogKind.prefix(self, number: u16) -> Text {
  padded = "{number}".pad_start(4)
  is_even = number % 2 == 0
  match self {
    :plain => ""
    :tag => "E AndroidRuntime: "
    :threadtime => "01-09 10:00:00.{(number % 1000).zero_pad(3)} {padded} {padded} E Shop: "
    :brief => "E/AndroidRuntime({padded}): "
    :syslog => "{if is_even { "Mon May 31" } else { "Tue Jun  1" }} phone shop[{number}]: "
    :twelve_hour => "{if is_even { "11:59:59 AM" } else { "12:00:00 PM" }} "
    :unspaced => "[{number}]shop"
    :label_as_tag => "W Suppressed: "
  }
}

test "a log's prefix doesn't change which causes are restored" (
  first_number: u16,
  rows: List<(Row, u16)>,
  has_crlf: Bool,
) {
  kind = each(LogKind.all)
  ending = if has_crlf { "\r\n" } else { "\n" }
  var log = "", expected = ""
  for (row, number) in [(each(Row.frame, Row.library_frame), first_number)] + rows {
    log.add("{kind.prefix(number)}{row.before()}{ending}")
    expected.add("{kind.prefix(number)}{row.after()}{ending}")
  }

  expect restored_in_app(log) == expected
}

// A log's tag is often a class's name, and `at` is one that shrinkers give out.
test "a prefix may have the word that begins a frame" {
  prefix = each("10:00:00.123  812-812  at    com.shop    E  ", "at 10:00 E/Shop( 812): ")
  rows: List<Row> = [:frame, :quoted_frame, :cause, :elided]
  expect restored_in_app(rows.map(row => "{prefix}{row.before()}\n").join(""))
    == rows.map(row => "{prefix}{row.after()}\n").join("")
}

table PrefixPart | text: Str {
  at             | "at "
  space          | " "
  padding        | "  "
  tab            | "\t"
  colon          | ": "
  thread         | "[main] "
  time           | "10:00:00.123"
  month          | "May"
  letter         | "S"
  tag            | "E/Shop"
  process        | "Shop( 812)"
  package        | "com.shop"
  label          | "Caused by: "
  class          | "a.d"
  accent         | "é"
}

test "whatever a prefix is made of, the same causes are restored" (
  parts: List<PrefixPart>,
  rows: List<Row>,
) {
  prefix = parts.map(part => part.text).join("")

  // Nothing tells a prefix that holds a whole frame from a frame with text after it.
  if trace_lines.parse_frame(prefix) is not none { return }

  trace_rows = [each(Row.frame, Row.library_frame)] + rows
  output = restored_in_app(trace_rows.map(row => "{prefix}{row.before()}\n").join("")).lines()
  expect output.size == trace_rows.size
  for at, row in trace_rows {
    if row.template.trim().starts_with("Caused by: ") or row is :suppressed {
      expect output[at] == "{prefix}{row.after()}"
    }
  }
}

test "the prefix of the frame below doesn't change a cause" {
  prefix = each(LogKind.all).prefix(7)
  cause = each(Row.all.filter(row => row.template.trim().starts_with("Caused by: ")))
  above = "{prefix}{Row.library_frame.before()}\n{prefix}"
  for width in 0..100 {
    below = "\n{"W".repeat(width)}{Row.library_frame.before()}"
    expect restored_in_app("{above}{cause.before()}{below}") == "{above}{cause.after()}{below}"
  }
}

test "a label in another log's message stays, even where the prefix above would end" {
  above = "{each(LogKind.all).prefix(7)}{Row.library_frame.before()}\n"
  for width in 1..100 {
    log = "{above}I: {"x".repeat(width)}: Caused by: a.d"
    expect restored_in_app(log) == log
  }
}

test "a label in the middle of a message stays" (frame_number: u16, number: u16) {
  kind = each(LogKind.all)
  above = "{kind.prefix(frame_number)}{Row.library_frame.before()}\n"
  log = "{above}{kind.prefix(number)}{each("it was", "2", "os.Error:")} Caused by: a.d"
  expect restored_in_app(log) == log
}

table Folder | name_in_path: Str {
  plain      | "data/"
  spaced     | "my shop/"
  dotted     | "a.b/"
}

test "a message that gives a file's full path stays" (folders: List<Folder>) {
  names = folders.map(folder => folder.name_in_path).join("")
  place = each("", "line 3 of ") + each("/", "file:/", "https://host/") + "{names}a.b.db"
  log = each(LogKind.all).prefix(7) + each("os.Error: ", "\t") + "at {place} (No such file)"
  expect restored_in_app(log) == log
}

table MessagePart | text: Str {
  word            | "lost"
  colon           | ": "
  bracket         | "[main] "
  tab             | "\t"
  label           | "Caused by: e"
  app_frame       | "at a.b.a(S:1)"
  library_frame   | "at os.A.b(A.java)"
}

test "no message keeps an exception from being restored" (parts: List<MessagePart>) {
  message = parts.map(part => part.text).join("")
  prefix = each(LogKind.all).prefix(7)
  frame = "{prefix}{Row.library_frame.before()}\n"
  start = frame + prefix + each("Caused by: ", "\tSuppressed: ")
  expect restored_in_app("{start}a.d: {message}\n{frame}").starts_with("{start}app.Sold: ")
}

test "an exception with no label is restored if its message quotes a frame" {
  prefix = each(LogKind.all.filter(kind => kind is not :unspaced)).prefix(7)
  (short, original) = each(("a.d", "app.Sold"), ("e", "app.Late"))
  frame = "\n{prefix}{Row.library_frame.before()}"
  expect restored_in_app("{prefix}{short}: lost: at a.b.a(S:1){frame}")
    == "{prefix}{original}: lost: at app.Cart.pay(Cart.java:20){frame}"
}

test "what's before one of the app's frames stays, though it has a class's name" {
  start = each("e: \tat ", "a.d:   at ", "E Shop: at ")
  maps = [read_map("{app_map}\napp.Tag -> at:")]
  expect restore_trace(maps, "{start}a.b.a(S:1)\n".repeat(2)).utf8_lossy()
    == "{start}app.Cart.pay(Cart.java:20)\n".repeat(2)
}

test "the time doesn't change whether the exception above a frame is restored" (
  number: u16,
  frame_number: u16,
) {
  kind = each(LogKind.all.filter(kind => kind is not :unspaced))
  start = kind.prefix(number) + each("", "Caused by: ", `Exception in thread "main" `)
  (short, original) = each(("a.d", "app.Sold"), ("e", "app.Late"))
  frame = "\n{kind.prefix(frame_number)}{Row.library_frame.before()}"
  expect restored_in_app("{start}{short}: sold out{frame}") == "{start}{original}: sold out{frame}"
}

test "a name in the middle of a sentence stays, whatever prefix the frame below has" {
  below = "\n{each("E AndroidRuntime: ", "[main] ", "web_1  | ")}{Row.library_frame.before()}"
  message = each("a.d", "e", "Caused by: a.d")
  for width in 1..40 {
    log = "I {"x".repeat(width)} {message}{below}"
    expect restored_in_app(log) == log
  }
}

test "a prefix may differ from the frame's in its words, if they're in the same columns" {
  (start, frame_start) = each(("W Cart: ", "E Shop: "), ("id 9f3c ", "id 07b1 "))
  frame = "\n{frame_start}{Row.library_frame.before()}"
  expect restored_in_app("{start}a.d: sold out{frame}") == "{start}app.Sold: sold out{frame}"
}

test "a log's prefix stays, though it's a class's short name" with scenarios {
  with_tool(() => {
    input = """
      E: java.lang.IllegalStateException: empty
      E: \tat a.b.a(S:2)
      E: Caused by: E: gone
      E: \t... 3 more
      a.b: starting
      a.b: a.d: sold out
      a.b: \tat a.b.a(S:3)
      a.b: \t... 3 more
      a.b: done
      E: no prefix
      \tat a.b.a(S:1)

      """
    stdout = """
      E: java.lang.IllegalStateException: empty
      E: \tat com.shop.Cart.pay(Cart.java:21)
      E: Caused by: com.shop.Wallet: gone
      E: \t... 3 more
      a.b: starting
      a.b: com.shop.OutOfStock: sold out
      a.b: \tat com.shop.Cart.pay(Cart.java:22)
      a.b: \t... 3 more
      a.b: done
      com.shop.Wallet: no prefix
      \tat com.shop.Cart.pay(Cart.java:20)

      """

    expect restore_with(build_41_map, input) == CommandResult { stdout }
  })
}

test "a prefix that reads as a null pointer is none, though one may follow it" with scenarios {
  with_tool(() => {
    prefix = "java.lang.NullPointerException:"
    input = """
      {prefix} starting
      {prefix} \tat a.b.a(S:4)
      {prefix} java.lang.NullPointerException
      {prefix} \tat a.b.a(S:4)
      {prefix} Caused by: a.d: lost: at a.b.a(S:2)

      """
    stdout = """
      {prefix} starting
      {prefix} \tat com.shop.Item.price(Item.java:7)
      {prefix} \tat com.shop.Cart.pay(Cart.java:23)
      {prefix} java.lang.NullPointerException
      {prefix} \tat com.shop.Cart.pay(Cart.java:23)
      {prefix} Caused by: com.shop.OutOfStock: lost: at com.shop.Cart.pay(Cart.java:21)

      """

    expect restore_with(null_checked_map(), input) == CommandResult { stdout }
  })
}

// Parts of a prefix that would make an exception at the start of a line.
table TagPart | text: Str {
  word        | "e"
  class       | "a.d"
  colon       | ":"
  spaced      | ": "
  space       | " "
  cause       | "Caused by: "
  thread      | "Exception in thread \"main\" "
  time        | "10:00"
}

table Message  | text: Str {
  plain        | "starting"
  blank        | ""
  exception    | "a.d: sold out"
  cause        | "Caused by: e: late"
  quoted_frame | "a.d: lost: at a.b.a(S:1)"
  elided       | "\t... 3 more"
  frame        | "\tat a.b.a(S:1)"
}

test "a prefix that an indented frame shows comes out as it went in" (
  parts: List<TagPart>,
  above: List<Message>,
  below: List<Message>,
) {
  prefix = parts.map(part => part.text).join("") + each(": ", "e: ", "a.d ")
  frame = "{prefix}{each("\t", "    ")}at os.Looper.loop(L.java:7)\n"
  first = logged(prefix, above.filter(message => message is not :quoted_frame))
  for line in restored_in_app(first + frame + frame + logged(prefix, below)).lines() {
    expect line.starts_with(prefix)
  }
}

fn logged(prefix: Str, messages: [Message]) -> Text {
  messages.map(message => "{prefix}{message.text}\n").join("")
}

test "a prefix that's a class's name does just what any other does" (rows: List<(Message, Bool)>) {
  tag = each("e", "a.d", "java.lang.NullPointerException")
  maps = [read_map("{noted_map()}app.Sold -> a.d:\napp.Late -> e:")]
  lines = rows.map(((message, is_frame)) => if is_frame { "\tat a.b.a(S:4)" } else { message.text })
  log = (["\tat {each("a.b.a", "os.A.b")}(S:4)"] + lines).map(line => "%: {line}\n").join("")
  expect restore_trace(maps, log.replace("%", tag)) == restore_trace(maps, log).replace("%", tag)
}

test "one frame is enough to show a prefix, whichever class it's of" {
  frame = "a.d: \tat {each("os.A.b", "app.Cart.pay")}(Cart.java:20)\n"
  log = "a.d: starting\n{frame}a.d:\na.d:done\n"
  expect restored_in_app(log.replace("app.Cart.pay(Cart.java:20)", "a.b.a(S:1)")) == log
}

// README.md gives this as a limit.
test "a lone library frame doesn't show a prefix that's longer than a name" {
  frame = "main: \tat os.Looper.loop(Looper.java:7)\n"
  expect restored_in_shop("a.b: {frame}") == "com.shop.Cart: {frame}"
}

test "a prefix stays below a message that quotes a frame" {
  log = "a.d: \tat os.A.b(A.java)\na.d: os.Error: at os.A.b(A.java)\na.d: \t... 3 more"
  expect restored_in_app(log) == log
}

test "an exception is restored if no indented frame shows that it's the prefix" {
  rest = each(
    "\na.d: at os.A.b(A.java)",
    "\na \tat os.A.b(A.java)",
    "\n\tat os.A.b(A.java)\na.d: \tat os.A.b(A.java)",
    "\tat os.A.b(A.java)",
  )

  expect restored_in_app("a.d: sold out{rest}").starts_with("app.Sold: sold out")
}
