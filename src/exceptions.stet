// Finds the exception that a line of a trace names, and restores its class.
import ./frames { knows_class, restore_class }
import ./log_prefixes { Prefix }
import ./mapping { Mapping }
import ./neighbors { Neighbors }
import ./rewriting { is_mapped, names_null_pointer, shows_exception }
import ./trace_lines { ExceptionName, FrameLine, names_exception }

const null_pointer = "java.lang.NullPointerException"

fn find_cause(line: [u8], prefixes: [Prefix]) -> ExceptionName? {
  claim if result is some(found) { names_exception(line, found.name, found.start) }

  claim if prefixes.first() is some(prefix)
      and trace_lines.parse_cause(line, prefix.text) is some(cause) {
    result == cause
  }

  for prefix in prefixes {
    if trace_lines.parse_cause(line, prefix.text) is some(cause) { return cause }
  }

  none
}

// A short name with no package, such as `a`, is an ordinary word too, so it takes a label or a
// frame right below to make it an exception.
fn exception_at(text: [u8], margin: Size, around: Neighbors) -> ExceptionName? {
  found = try trace_lines.parse_exception(text, margin)
  if found.is_labeled or found.name.has('.') or around.is_above_frame() { found } else { none }
}

// Tries each place where an exception may stand, and returns the first that has a wanted name.
fn first_wanted(text: [u8], around: Neighbors, is_wanted: fn(Str) -> Bool) -> ExceptionName? {
  claim if result is some(found) {
    is_wanted(found.name) and names_exception(text, found.name, found.start)
  }

  // Behind the prefix of the frames above, a cause is the one that it would be with no prefix.
  claim every name: Text {
    if around.above.first() is some(prefix)
        and text.strip_prefix(prefix.text) is some(rest)
        and trace_lines.cause_in(rest) == name.bytes {
      if is_wanted(name) { result is some(found) and found.name == name } else { result is none }
    }
  }

  // The rest of a cause's line is its message, whatever comes below.
  if find_cause(text, around.above) is some(cause) {
    return if is_wanted(cause.name) { cause } else { none }
  }

  margin = log_prefixes.margin_like(text, around.below?.prefix.text else "") else 0
  if exception_at(text, margin, around) is some(found) and is_wanted(found.name) { return found }
  found = try exception_at(text, 0, around)
  if is_wanted(found.name) { found } else { none }
}

// A log's only frame shows its own prefix, if that's just the name and a colon.
fn is_own_prefix(found: ExceptionName, around: Neighbors) -> Bool {
  found.start == 0 and around.own is some(own) and own.is_indented and own.text == "{found.name}:"
}

// Searches `text`, which is the line or the start of it. A name in the log's prefix is no
// exception, though a class may have that name.
fn search(line: [u8], text: [u8], around: Neighbors, is_wanted: fn(Str) -> Bool) -> ExceptionName? {
  found = try first_wanted(text, around, is_wanted)
  if around.is_in_prefix(line, found.start) or is_own_prefix(found, around) { none } else { found }
}

// Finds the line's exception, if one of the maps has its class.
pub fn find_exception(maps: [Mapping], line: [u8], around: Neighbors) -> ExceptionName? {
  claim if result is some(found) {
    is_mapped(maps, found.name) and names_exception(line, found.name, found.start)
  }

  // A cause right after the prefix of the frames above is found, unless a longer prefix hides it.
  claim every name: Text {
    if around.above.first() is some(prefix)
        and line.strip_prefix(prefix.text) is some(rest)
        and trace_lines.cause_in(rest) == name.bytes {
      if is_mapped(maps, name) {
        (result is some(found) and found.name == name)
          or around.is_in_prefix(line, prefix.text.size)
      } else {
        result is none
      }
    }
  }

  search(line, line, around, name => knows_class(maps, name))
}

// Finds the exception whose message quotes the line's frame, if one of the maps has its class.
// Before an indented frame, a name with no label is just a log's tag.
pub fn find_quoter(
  maps: [Mapping],
  line: [u8],
  parsed: FrameLine,
  around: Neighbors,
) -> ExceptionName? {
  claim if result is some(found) {
    is_mapped(maps, found.name) and names_exception(parsed.before, found.name, found.start)
  }

  found = try search(line, parsed.before, around, name => knows_class(maps, name))
  has_message = parsed.before[found.start..].has(':')
  if has_message and (found.is_labeled or not parsed.is_indented) { found } else { none }
}

pub fn is_null_pointer(line: [u8], around: Neighbors) -> Bool {
  claim if result { names_null_pointer(line) }

  search(line, line, around, name => name == null_pointer) is not none
}

pub fn restore_exception(maps: [Mapping], line: [u8], found: ExceptionName) -> List<u8> {
  proved require is_mapped(maps, found.name), names_exception(line, found.name, found.start)
  claim shows_exception(maps, line, result) and line[..found.start].is_prefix_of(result)

  original = restore_class(maps, found.name)
  concat([line[..found.start], original, line[found.start + found.name.size..]])
}
