// Finds the parts of a trace's lines. A log can hold any bytes, so only names have to be UTF-8.
import ./frames { Frame }
import ./lines { Line }
import ./log_prefixes

const blanks = ascii_set(" \t")
const cause_labels: List<Text> = ["Caused by: ", "Suppressed: "]

// A line such as `E AndroidRuntime:   at app//a.b(SourceFile:3) ~[app.jar]`.
pub data FrameLine {
  before: [u8],  // all that's before the class
  margin: Size,  // how much of that is the log's own prefix
  frame: Frame,
  gap: Str,  // the blanks between the method and its parenthesis
  source: Str,
  after: [u8],  // all that's after the closing parenthesis
}

// A frame is indented, or follows a log's prefix. An `at` anywhere else is just a word.
fn may_precede_frame(text: [u8]) -> Bool {
  text.trim().is_empty() or ["\t", "  ", ": ", "] "].any(ending => text.ends_with(ending))
}

pub fn parse_frame(line: [u8]) -> FrameLine? {
  for at in line.find_all_bytes("at ") {
    if may_precede_frame(line[..at]) { return parse_frame_at(line, at) }
  }

  none
}

fn parse_frame_at(line: [u8], at: Size) -> FrameLine? {
  name_start = at + "at ".size
  (name_bytes, some(rest)) = line[name_start..].cut('(') else return none
  (location, some(after)) = rest.cut(')') else return none

  // Since Java 9, a class loader and a module may come before the class.
  class_start = name_bytes.find_last('/').map(slash => slash + 1) else 0
  (class, some(padded)) = (try name_bytes[class_start..].utf8()).cut_last('.') else return none
  method = padded.trim_end_chars(blanks)
  if method.is_empty() { return none }

  (source, line_number) = try parse_location(try location.utf8())
  FrameLine {
    before: line[..name_start + class_start],
    margin: line[..at].trim_end().size,
    frame: Frame { class, method, line: line_number },
    gap: padded[method.size..],
    source,
    after,
  }
}

// Parses `SourceFile:3` or `Unknown Source`. Java's line is negative if it isn't known.
fn parse_location(location: Str) -> (Str, Line?)? {
  (source, some(digits)) = location.cut_last(':') else return (location, none)
  number = try digits.to_int()
  (source, if number < 0 { none } else { try Line.of(number) })
}

// Where a line may name an exception's class.
pub data ExceptionName {
  start: Size,
  name: Str,
  is_labeled: Bool,  // by words such as "Caused by"
}

// Reads `a.b` or `a.b: message`, which may have a label, from `margin` on.
pub fn parse_exception(line: [u8], margin: Size) -> ExceptionName? {
  if margin > 0 and not (try line.get(margin)).is_space() { return none }

  content = line[margin..].trim_start()
  labeled = strip_label(content)
  parse_name(line, labeled else content, is_labeled: labeled is not none)
}

// Reads `Caused by: a.b` or `Suppressed: a.b`, if that's right after the log's prefix.
pub fn parse_cause(line: [u8], prefix: [u8]) -> ExceptionName? {
  // Few lines have a label, and it's quicker to look for one than to compare prefixes.
  if not cause_labels.any(label => line.contains(label)) { return none }

  content = try log_prefixes.strip(line, prefix)
  parse_name(line, try strip_cause_label(content), is_labeled: true)
}

// Reads the name that begins `rest`, which is the end of the line.
fn parse_name(line: [u8], rest: [u8], is_labeled: Bool) -> ExceptionName? {
  name = try rest.cut(':').0.trim_end().utf8()
  ExceptionName { start: line.size - rest.size, name, is_labeled }
}

fn strip_label(text: [u8]) -> [u8]? {
  if text.strip_prefix("Exception in thread \"") is some(rest) { return rest.cut_bytes("\" ").1 }
  strip_cause_label(text)
}

fn strip_cause_label(text: [u8]) -> [u8]? {
  text.strip_prefix(try cause_labels.first_where(label => text.starts_with(label)))
}
