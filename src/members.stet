// Parses one header or member line of a map. Each function returns none if the line is malformed.
import ./lines { Line, LineRule, Range, line_by }
import ./mapping { Field }
import ./methods { Call, Symbol }

pub data Header { original: Str, short_name: Str }

pub data MethodLine { short_name: Text, range: Range?, call: Call, has_original_lines: Bool }

pub type Member = field(short_name: Text, field: Field) | method(MethodLine)

// These have a meaning in a map or a frame, so a name with one couldn't be written back.
const punctuation = ascii_set("(),:#")

// Kotlin allows spaces in the name of a member, and names a lambda's class after its method.
fn is_member_name(name: Str) -> Bool {
  not name.is_empty()
    and name == name.trim()
    and not name.has_controls()
    and name.bytes.find_in(punctuation) is none
}

// With an arrow among its words, a header wouldn't show where its original name ends.
fn is_class_name(name: Str) -> Bool {
  is_member_name(name) and not (name.has(' ') and name.words().has("->"))
}

fn parse_line_number(text: Str) -> Line? { Line.of(try text.parse_digits(10)) }

fn parse_range(first_text: Str, last_text: Str) -> Range? {
  first = try parse_line_number(first_text)
  last = try parse_line_number(last_text)
  if first <= last { Range { first, last } } else { none }
}

// Splits `original -> short` at its arrow.
fn cut_arrow(line: Str) -> (Str, Str)? {
  (left, right) = line.cut_last_text(" -> ")
  (left.trim(), (try right).trim())
}

// Parses `com.example.Main -> a:`.
pub fn parse_header(line: Str) -> Header? {
  (original, short_name) = try cut_arrow(try line.strip_suffix(":"))
  if not is_class_name(original) or not is_class_name(short_name) { return none }

  // A byte-order mark isn't part of the name, and would be dropped if this header began its file.
  if original.starts_with("\u{feff}") { return none }
  Header { original, short_name }
}

// Parses `int count -> a` or `1:3:void run(int):10:12 -> b`, as a member of this original class.
// Its type ends at the first space.
pub fn parse_member(line: Str, class: Str) -> Member? {
  (left, short_name) = try cut_arrow(line)

  // Once written back, a short name that begins with an arrow would be cut at that one.
  if not is_member_name(short_name) or short_name.starts_with("-> ") { return none }
  if left.has('(') { return :method(try parse_method(left, class, short_name)) }

  (field_type, some(full_name)) = left.cut(' ') else return none
  if not is_class_name(field_type) { return none }
  (owner, name) = try split_name(full_name, class)
  :field(short_name, Field { class: owner, name, field_type })
}

// Returns a member's class and name. A member that came from another class names it.
fn split_name(full_name: Str, class: Str) -> (Str, Str)? {
  (owner, name) = match full_name.trim().cut_last('.') {
    (qualifier, some(simple_name)) => (qualifier, simple_name)
    (simple_name, none) => (class, simple_name)
  }

  if is_class_name(owner) and is_member_name(name) { (owner, name) } else { none }
}

fn parse_method(text: Str, class: Str, short_name: Str) -> MethodLine? {
  (head, some(rest)) = text.cut('(') else return none
  (parameters, some(original_lines)) = rest.cut(')') else return none
  (range_and_type, some(full_name)) = head.cut(' ') else return none
  (range, return_type) = try split_range(range_and_type)
  if not is_class_name(return_type) { return none }

  (owner, name) = try split_name(full_name, class)
  symbol = Symbol { class: owner, name, return_type, parameters: try parse_parameters(parameters) }
  call = Call { symbol: Frozen.of(symbol), rule: try parse_rule(original_lines, range) }
  MethodLine { short_name, range, call, has_original_lines: not original_lines.is_empty() }
}

// Splits `1:3:void` into its range and its type.
fn split_range(text: Str) -> (Range?, Str)? {
  match text.split(':').list() {
    [return_type] => (none, return_type)
    [first, last, return_type] => (try parse_range(first, last), return_type)
    else => none
  }
}

fn parse_parameters(text: Str) -> Text? {
  if text.is_blank() { return "" }
  types = text.split(',').map(each => each.trim())
  if types.all(is_class_name) { types.join(",") } else { none }
}

// Parses what follows a method's parameters, which is nothing, `:10` or `:10:12`. Tools write an
// original line of 0 where they don't know it.
fn parse_rule(text: Str, range: Range?) -> LineRule? {
  match text.split(':').list() {
    [""] => :shifted(0)
    ["", only] => {
      line = try parse_line_number(only)
      if line == 0 { :unknown } else { :fixed(line) }
    }
    ["", first, last] => rule_between(range, try parse_range(first, last))
    else => none
  }
}

// Returns none if counting up from the first original line would pass the highest line there is.
fn rule_between(short: Range?, original: Range) -> LineRule? {
  // Two ranges of one length are paired line by line, unless all they give is 0 for "not known".
  claim if short is some(range)
      and range.last - range.first == original.last - original.first
      and (original.last > 0 or range.first == 0) {
    result is some(rule) and every step in 0..=range.last - range.first {
      line_by(rule, range.first + step) == original.first + step
    }
  }

  // One original line stands for every line.
  claim if original.first == original.last and original.first > 0 and short != original {
    result == :fixed(original.first)
  }

  claim if result is some(rule) {
    rule.fits(short?.first else 0, short?.last else lines.max_line)
  }

  if short == original { return :shifted(0) }
  if original.last == 0 { return :unknown }
  if original.first == original.last { return :fixed(original.first) }

  range = short else return :unknown
  offset = original.first - range.first
  if Line.of(range.last + offset) is none { none } else { :shifted(offset) }
}
