// Finds the parts of a trace's lines. A log can hold any bytes, so only names have to be UTF-8.
import ./frames { Frame }
import ./lines { Line }
import ./lists { is_suffix }
import ./log_prefixes

const blanks = ascii_set(" \t")
const cause_labels: List<Text> = ["Caused by: ", "Suppressed: "]

// A line such as `E AndroidRuntime:   at app//a.b(SourceFile:3) ~[app.jar]`.
pub data FrameLine {
  before: [u8],       // all that's before the class
  margin: Size,       // how much of that is the log's own prefix
  is_indented: Bool,  // after that prefix, by a tab or two spaces
  loader: [u8],       // what's between `at ` and the class
  frame: Frame,
  gap: [u8],  // the blanks between the method and its parenthesis
  source: Str,
  after: [u8],  // all that's after the closing parenthesis
}

fn is_indented(before: [u8]) -> Bool { before.ends_with("\t") or before.ends_with("  ") }

// A frame is indented, or follows a log's prefix. An `at` anywhere else is just a word.
fn may_precede_frame(text: [u8]) -> Bool {
  text.trim_end().is_empty() or is_indented(text) or text.ends_with(": ") or text.ends_with("] ")
}

// The line is made of just these parts, in this order.
pub spec fn has_parts(line: [u8], parsed: FrameLine) -> Bool {
  head = parsed.before + parsed.frame.class + "." + parsed.frame.method + parsed.gap + "("
  tail = ")" + parsed.after
  head.size + tail.size <= line.size
    and line[..head.size] == head
    and line[line.size - tail.size..] == tail
    and is_location(line[head.size..line.size - tail.size], parsed.source, parsed.frame.line)
}

// The text ends in a colon, digits, a colon and digits, as a script's `app.js:12:345` does.
spec fn has_column(text: [u8]) -> Bool {
  any first in 0..text.size {
    any second in first + 2..text.size - 1 {
      text[first] == ':'
        and text[second] == ':'
        and every at in first + 1..text.size { at == second or text[at].is_digit() }
    }
  }
}

spec fn is_location(text: [u8], source: [u8], line: Line?) -> Bool {
  if has_column(text) { return false }
  if text == source { return line is none and not text.has(':') }
  (source + ":").is_prefix_of(text)
    and parsed_int(text[source.size + 1..]) is some(number)
    and if number < 0 { line is none } else { line == number }
}

// All the blanks before the parenthesis are in the gap, and none is left in the method's name.
spec fn has_whole_gap(parsed: FrameLine) -> Bool {
  (every byte in parsed.gap { byte is ' ' | '\t' })
    and parsed.frame.method.bytes.last() is some(last)
    and last is not ' ' | '\t'
}

pub fn parse_frame(line: [u8]) -> FrameLine? {
  claim if result is some(parsed) { has_parts(line, parsed) and has_whole_gap(parsed) }

  starts = line.find_all_bytes("at ")
  first = try starts.first_where(at => may_precede_frame(line[..at]))
  parsed = parse_frame_at(line, first)
  if parsed is some(found) and not found.loader.has(' ') and not found.frame.class.has(' ') {
    return parsed
  }

  // That `at` may have been a word of the log's prefix, and the frame is then indented after it.
  last = starts.last_where(at => at > first and is_indented(line[..at])) else return parsed
  parse_frame_at(line, last) else parsed
}

fn parse_frame_at(line: [u8], at: Size) -> FrameLine? {
  claim if result is some(parsed) { has_parts(line, parsed) and has_whole_gap(parsed) }

  name_start = at + "at ".size
  (padded, some(rest)) = line[name_start..].cut('(') else return none
  end = try location_end(rest)
  (location, after) = (rest[..end], rest[end + 1..])
  name = padded.trim_end_chars(blanks)
  (loader, class, method) = try parse_call(name)
  (source, line_number) = try parse_location(try location.utf8())
  FrameLine {
    before: line[..name_start + loader.size],
    margin: line[..at].trim_end().size,
    is_indented: is_indented(line[..at]),
    loader,
    frame: Frame { class, method, line: line_number },
    gap: padded[name.size..],
    source,
    after,
  }
}

// Takes what follows a frame's opening parenthesis, and finds the one that closes it. A file's name
// may have its own, such as `Shop 4.2 (41)`. If they don't pair up, the first is taken.
fn location_end(text: [u8]) -> Size? {
  claim if result is some(end) { end < text.size and text[end] == ')' }

  var depth = 0
  for at, byte in text {
    if byte == '(' { depth += 1 }
    if byte == ')' {
      if depth == 0 { return at }
      depth -= 1
    }
  }

  text.find(')')
}

// What's before a class is `loader/module/`, `loader//` or `module/`, and not a file's full path.
fn is_path(text: [u8]) -> Bool {
  (start, some(rest)) = text.cut('/') else return false
  start.last() is none | some(' ' | ':') or rest.count(byte => byte == '/') > 1
}

// Splits `app//a.b.c` into `app//`, `a.b` and `c`. Since Java 9, a class loader and a module may
// come before the class.
fn parse_call(name: [u8]) -> ([u8], Str, Str)? {
  claim if result is some((loader, class, method)) {
    name == loader + class + "." + method and method.size > 0
  }

  class_start = name.find_last('/').map(slash => slash + 1) else 0
  call = try name[class_start..].utf8()
  (class, some(method)) = call.cut_last('.') else return none
  if method.is_empty() or call.has(':') or is_path(name[..class_start]) { return none }
  (name[..class_start], class, method)
}

// Once its `at` is found, a frame is read the same with any blanks before its parenthesis.
pub proof fn blanks_change_nothing(
  tight: [u8],
  spaced: [u8],
  at: Size,
  parenthesis: Size,
  gap: [u8],
) {
  require at + 3 <= parenthesis < tight.size,
    tight[parenthesis] == '(',
    not tight[at + 3..parenthesis].has('(')
  require spaced == tight[..parenthesis] + gap + tight[parenthesis..],
    every byte in gap { byte is ' ' | '\t' }
  claim parse_frame_at(spaced, at)?.frame == parse_frame_at(tight, at)?.frame
  claim parse_frame_at(spaced, at)?.source == parse_frame_at(tight, at)?.source

  name = tight[at + 3..parenthesis]
  prove tight[at + 3..].cut('(') == (name, some(tight[parenthesis + 1..]))
  prove spaced[at + 3..].cut('(') == (name + gap, some(tight[parenthesis + 1..]))
  prove (name + gap).trim_end_chars(blanks) == name.trim_end_chars(blanks)
}

fn is_digits(text: Str) -> Bool {
  not text.is_empty() and text.bytes.all(byte => byte.is_digit())
}

// A report may have escaped a method's name, as in `&lt;init&gt;`, or added an offset, as in
// `a + 2`.
pub fn looks_garbled(method: Str) -> Bool {
  method.has(';') or method.cut_last_text(" + ").1 is some(offset) and is_digits(offset)
}

// Parses `SourceFile:3` or `Unknown Source`. Java's line is negative if it isn't known.
fn parse_location(location: Str) -> (Str, Line?)? {
  claim if result is some((source, line)) { is_location(location, source, line) }

  (source, some(digits)) = location.cut_last(':') else return (location, none)

  // A script gives a line and then a column, which Java never does.
  if source.cut_last(':').1 is some(line) and is_digits(line) and is_digits(digits) { return none }

  number = try digits.to_int()
  (source, if number < 0 { none } else { try Line.of(number) })
}

// Where a line may name an exception's class.
pub data ExceptionName {
  start: Size,
  name: Str,
  is_labeled: Bool,  // by words such as "Caused by"
}

// The name is there, and the line has nothing after it but a message.
spec fn ends_with_name(line: [u8], name: [u8], start: Int) -> Bool {
  appears_at(line, name, start)
    and every byte in line[start + name.size..].cut(':').0 { byte.is_space() }
}

// It's a whole name too, which begins the line or follows a space.
pub spec fn names_exception(line: [u8], name: [u8], start: Int) -> Bool {
  ends_with_name(line, name, start) and (start == 0 or line[start - 1].is_space())
}

// Reads `a.b` or `a.b: message`, which may have a label, from `margin` on.
pub fn parse_exception(line: [u8], margin: Size) -> ExceptionName? {
  claim if result is some(found) { names_exception(line, found.name, found.start) }

  if margin > 0 and not (try line.get(margin)).is_space() { return none }

  content = line[margin..].trim_start()
  labeled = strip_label(content)
  parse_name(line, labeled else content, is_labeled: labeled is not none)
}

// The class that a line of a trace with no prefix gives as a cause.
pub spec fn cause_in(line: [u8]) -> [u8]? {
  content = line.trim_start()
  rest = try (content.strip_prefix("Caused by: ") else content.strip_prefix("Suppressed: "))
  rest.cut(':').0.trim_end()
}

// Reads `Caused by: a.b` or `Suppressed: a.b`, if that's right after the log's prefix.
pub fn parse_cause(line: [u8], prefix: [u8]) -> ExceptionName? {
  claim if result is some(found) { names_exception(line, found.name, found.start) }

  claim if line.strip_prefix(prefix) is some(rest)
      and cause_in(rest) is some(name)
      and is_utf8(name) {
    result is some(found) and found.name == name
  }

  // Few lines have a label, and it's quicker to look for one than to compare prefixes.
  if not cause_labels.any(label => line.contains(label)) { return none }

  content = try log_prefixes.strip(line, prefix)
  parse_name(line, try strip_cause_label(content), is_labeled: true)
}

// Reads the name that begins `rest`, which is the end of the line.
fn parse_name(line: [u8], rest: [u8], is_labeled: Bool) -> ExceptionName? {
  proved require is_suffix(rest, line)
  claim if result is some(found) {
    ends_with_name(line, found.name, found.start) and found.start == line.size - rest.size
  }

  name = try rest.cut(':').0.trim_end().utf8()
  ExceptionName { start: line.size - rest.size, name, is_labeled }
}

fn strip_label(text: [u8]) -> [u8]? {
  claim if result is some(rest) {
    is_suffix(rest, text) and rest.size < text.size and text[text.size - rest.size - 1] == ' '
  }

  if text.strip_prefix("Exception in thread \"") is some(rest) { return rest.cut_bytes("\" ").1 }
  strip_cause_label(text)
}

fn strip_cause_label(text: [u8]) -> [u8]? {
  claim if result is some(rest) {
    is_suffix(rest, text) and rest.size < text.size and text[text.size - rest.size - 1] == ' '
  }

  text.strip_prefix(try cause_labels.first_where(label => text.starts_with(label)))
}
