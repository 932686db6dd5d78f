// The prefix that a log puts on each line of a trace, such as `10:00:00.123  812 E Shop:`.
part proofs/log_prefixes

import ./lists { is_suffix }

const digits = ascii_set("0123456789")
const capitals = ascii_set_where(c => c is 'A'..='Z')

const time_words: List<Text> = [
  "Jan", "Feb", "Mar", "Apr", "May", "Jun", "Jul", "Aug", "Sep", "Oct", "Nov", "Dec",
  "Mon", "Tue", "Wed", "Thu", "Fri", "Sat", "Sun", "AM", "PM",
]

// A prefix as a frame shows it, without the blanks that follow.
pub data Prefix { text: [u8], is_indented: Bool }

// Returns true if the line begins with this very prefix, and its frame is indented behind it. The
// class `a.d` doesn't begin with the prefix `a`.
pub fn Prefix.begins(self, line: [u8]) -> Bool {
  claim if @is_indented and @text.is_prefix_of(line) {
    result == (@text.has(':') or line.size == @text.size or line[@text.size].is_space())
  } else {
    not result
  }

  rest = line.strip_prefix(@text) else return false
  @is_indented and (@text.has(':') or rest.is_empty() or rest[0].is_space())
}

// Strips a number or a word of a time, since those differ from line to line.
fn strip_varying(text: [u8]) -> [u8]? {
  claim if result is some(rest) { is_suffix(rest, text) }

  first = try text.first()
  if digits.has(first) { return text.trim_start_chars(digits) }
  if not capitals.has(first) { return none }
  text.strip_prefix(try time_words.first_where(word => text.starts_with(word)))
}

spec fn begins_with_digit(text: [u8]) -> Bool { text.size > 0 and digits.has(text[0]) }

// Returns the rest of the line, unindented, if it begins with this prefix. The line may have
// another time and process number, and other blanks to pad them.
pub fn strip(line: [u8], prefix: [u8]) -> [u8]? {
  claim if result is some(rest) { is_suffix(rest, line) }

  // A line that has this very prefix loses just that, unless it goes on with a number.
  spec own = line.strip_prefix(prefix)
  claim if own is some(tail) and not begins_with_digit(tail) { result == tail.trim_start() }

  var rest = line.trim_start(), wanted = prefix.trim_start()
  while not wanted.is_empty() {
    invariant if own is some(tail) and not begins_with_digit(tail) {
      rest == (wanted + tail).trim_start() and wanted == wanted.trim_start()
    }

    proof if own is some(tail) and not begins_with_digit(tail) { strips_alike(wanted, tail, rest) }

    (line_after, prefix_after) = match (strip_varying(rest), strip_varying(wanted)) {
      (some(ours), some(theirs)) => (ours, theirs)
      else => (try rest.strip_prefix(wanted[..1]), wanted[1..])
    }

    rest = line_after.trim_start()
    wanted = prefix_after.trim_start()
  }

  rest
}

// Returns true if the line begins with words in the prefix's columns, and has any punctuation that
// the prefix ends in.
fn has_shape_of(line: [u8], prefix: [u8]) -> Bool {
  if line.get(prefix.size)?.is_space() != true { return false }
  for at, byte in prefix {
    if line[at].is_space() != byte.is_space() { return false }
  }

  last = prefix.last() else return true
  last.is_letter() or last.is_digit() or line[prefix.size - 1] == last
}

// Returns how much of the line is a prefix like this one.
pub fn margin_like(line: [u8], prefix: [u8]) -> Size? {
  if has_shape_of(line, prefix) { return prefix.size }

  rest = try strip(line, prefix)
  line[..line.size - rest.size].trim_end().size
}

fn extends(prefix: [u8], shorter: [u8]) -> Bool {
  prefix != shorter and strip(prefix, shorter) is some(rest) and not rest.is_empty()
}

// Adds a frame's prefix to those of the frames above it, and keeps only the ones that it extends. A
// message that quotes a frame looks like a frame with a longer prefix, and mustn't hide the log's.
pub fn remember(edit prefixes: List<Prefix>, prefix: Prefix) {
  from prefix
  claim prefixes.last() == prefix and prefixes[..prefixes.size - 1].is_prefix_of(old prefixes)

  while prefixes.last() is some(last) and not extends(prefix.text, last.text) { _ = prefixes.pop() }
  prefixes.push(prefix)
}
