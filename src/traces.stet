// Rewrites a trace. Only names and locations that a map knows are changed.
part proofs/traces

import ./encoding { without_byte_order_mark }
import ./frames { Frame, Stack }
import ./lists { same_members }
import ./log_prefixes { Prefix }
import ./mapping { Mapping, Step }
import ./meanings {
  are_files_of, class_in_turn, file_in_turn, has_files_of, has_frames_of, has_names_of,
  is_listed_in_turn,
}
import ./neighbors { Neighbors, frames_below, prefix_of_frame }
import ./noted_frames { Context, Cue }
import ./noted_meanings { has_steps_of, noted_steps }
import ./rewriting {
  are_rewritten, leaves_cues, meanings_in, names_null_pointer, call_line, ending_of, frame_lines,
  is_known, is_mapped, is_rewritten, location_text, byte_order_mark_size, shows_exception,
  shows_frame, shows_line,
}
import ./source_files { guess_source_file, is_kotlin, listed_files }
import ./trace_lines { ExceptionName, FrameLine, names_exception }

const line_breaks = ascii_set("\r\n")

const null_pointer = "java.lang.NullPointerException"

fn knows_class(maps: [Mapping], short_name: Str) -> Bool {
  claim result == is_mapped(maps, short_name)

  maps.any(map => map.classes.has(short_name))
}

// A garbled method can't be taken to have kept its name and its lines.
fn knows_frame(maps: [Mapping], frame: Frame) -> Bool {
  claim result == is_known(maps, frame)

  knows_class(maps, frame.class)
    and (not trace_lines.looks_garbled(frame.method) or frames.is_listed(maps, frame))
}

// For a call whose file no map gives. A Kotlin file may hold any class, whatever its name, but it's
// only the frame's own class that the trace gives a file for.
fn unlisted_file(maps: [Mapping], line: FrameLine, class: Str) -> Text {
  if is_kotlin(line.source) and class == frames.restore_class(maps, line.frame.class) {
    line.source
  } else {
    guess_source_file(class, line.source)
  }
}

fn location(maps: [Mapping], files: Map<Text, Text>, line: FrameLine, call: Frame) -> Text {
  claim if are_files_of(files, maps) { result == location_text(maps, line, call) }

  if line.source == "Native Method" { return line.source }
  file: Text = files.get(call.class) else unlisted_file(maps, line, call.class)
  if call.line is some(number) { "{file}:{number}" } else { file }
}

fn write_call(
  maps: [Mapping],
  files: Map<Text, Text>,
  line: FrameLine,
  frame: Frame,
  label: Str,
) -> List<u8> {
  claim if are_files_of(files, maps) { result == call_line(maps, line, frame) + label }
  claim line.before.is_prefix_of(result)

  call = "{frame.class}.{frame.method}"
  concat([line.before, call, line.gap, "({location(maps, files, line, frame)})", line.after, label])
}

fn candidates(maps: [Mapping], context: Context, frame: Frame) -> List<Stack> {
  claim same_members(result, meanings_in(maps, context, frame))
    and result.all_distinct(stack => stack)
  claim result.size > 0 and every stack in result { stack.size > 0 }

  if context.steps.is_empty() { return frames.restore(maps, frame) }
  noted_frames.restore(context.steps, frame, context.cues).stacks
}

// Returns a line for each call of each candidate.
fn restore_frame(
  maps: [Mapping],
  files: Map<Text, Text>,
  context: Context,
  line: FrameLine,
) -> List<List<u8>> {
  claim if are_files_of(files, maps) {
    result.size > 0
      and shows_frame(maps, context, line, result)
      and result == frame_lines(
        maps,
        line,
        candidates(maps, context, line.frame),
        candidates(maps, context, line.frame).size,
      )
  }

  claim every each in result { line.before.is_prefix_of(each) }

  stacks = candidates(maps, context, line.frame)
  var restored = List<List<u8>>()
  for index, stack in stacks {
    invariant if are_files_of(files, maps) { restored == frame_lines(maps, line, stacks, index) }

    label = if stacks.size > 1 { " [candidate {index + 1} of {stacks.size}]" } else { "" }
    restored.append(stack.map(frame => write_call(maps, files, line, frame, label)))
  }

  restored
}

fn find_cause(line: [u8], prefixes: [Prefix]) -> ExceptionName? {
  claim if result is some(found) { names_exception(line, found.name, found.start) }

  claim if prefixes.first() is some(prefix)
      and trace_lines.parse_cause(line, prefix.text) is some(cause) {
    result == cause
  }

  for prefix in prefixes {
    if trace_lines.parse_cause(line, prefix.text) is some(cause) { return cause }
  }

  none
}

// A short name with no package, such as `a`, is an ordinary word too, so it takes a label or a
// frame right below to make it an exception.
fn exception_at(maps: [Mapping], line: [u8], margin: Size, is_above_frame: Bool) -> ExceptionName? {
  found = try trace_lines.parse_exception(line, margin)
  is_certain = found.is_labeled or found.name.has('.') or is_above_frame
  if is_certain and knows_class(maps, found.name) { found } else { none }
}

fn find_exception(maps: [Mapping], line: [u8], around: Neighbors) -> ExceptionName? {
  claim if result is some(found) {
    is_mapped(maps, found.name) and names_exception(line, found.name, found.start)
  }

  // Behind the prefix of the frames above, a cause is the one that it would be with no prefix.
  claim every name: Text {
    if around.above.first() is some(prefix)
        and line.strip_prefix(prefix.text) is some(rest)
        and trace_lines.cause_in(rest) == name.bytes {
      if is_mapped(maps, name) {
        result is some(found) and found.name == name
      } else {
        result is none
      }
    }
  }

  // The rest of a cause's line is its message, whatever comes below.
  if find_cause(line, around.above) is some(cause) {
    return if knows_class(maps, cause.name) { cause } else { none }
  }

  is_above_frame = around.is_above_frame()
  margin = log_prefixes.margin_like(line, around.below?.prefix.text else "") else 0
  exception_at(maps, line, margin, is_above_frame) else exception_at(maps, line, 0, is_above_frame)
}

// A name in the log's prefix is no exception, though a class may have that name.
fn is_in_prefix(found: ExceptionName, line: [u8], around: Neighbors) -> Bool {
  if around.is_in_prefix(line, found.start) { return true }

  // A log's only frame shows its own prefix, if that's just the name and a colon.
  found.start == 0 and around.own is some(own) and own.is_indented and own.text == "{found.name}:"
}

fn restore_exception(maps: [Mapping], line: [u8], found: ExceptionName) -> List<u8> {
  proved require is_mapped(maps, found.name), names_exception(line, found.name, found.start)
  claim shows_exception(maps, line, result) and line[..found.start].is_prefix_of(result)

  original = frames.restore_class(maps, found.name)
  concat([line[..found.start], original, line[found.start + found.name.size..]])
}

// Finds the exception whose message quotes this frame, if there is one. Before an indented frame, a
// name with no label is just a log's tag.
fn find_quoter(maps: [Mapping], line: FrameLine, around: Neighbors) -> ExceptionName? {
  claim if result is some(found) {
    is_mapped(maps, found.name) and names_exception(line.before, found.name, found.start)
  }

  found = try find_exception(maps, line.before, around)
  has_message = line.before[found.start..].has(':')
  if has_message and (found.is_labeled or not line.is_indented) { found } else { none }
}

// Each of the lines has any prefix that this one does, if a frame above or below shows it. But a
// frame of the line's own is restored, even if it's inside that prefix.
spec fn keeps_prefixes(line: [u8], shown: [[u8]], around: Neighbors) -> Bool {
  (every prefix in around.above { keeps_prefix(line, shown, prefix) })
    and if around.below is some(next) { keeps_prefix(line, shown, next.prefix) }
}

spec fn keeps_prefix(line: [u8], shown: [[u8]], prefix: Prefix) -> Bool {
  if not prefix.begins(line) { return true }
  if trace_lines.parse_frame(line) is some(parsed) and parsed.before.size < prefix.text.size {
    return true
  }

  every each in shown { prefix.text.is_prefix_of(each) }
}

// Returns the lines that replace this one, or none if it isn't recognized.
fn restore_line(
  maps: [Mapping],
  files: Map<Text, Text>,
  context: Context,
  line: [u8],
  around: Neighbors,
) -> List<List<u8>>? {
  claim if are_files_of(files, maps) {
    match result {
      some(shown) => shown.size > 0 and shows_line(maps, context, line, shown)
      none => shows_line(maps, context, line, [line])
    }
  }

  claim if result is some(shown) { keeps_prefixes(line, shown, around) }

  if trace_lines.parse_frame(line) is some(parsed) and knows_frame(maps, parsed.frame) {
    if find_quoter(maps, parsed, around) is some(quoter)
        and not is_in_prefix(quoter, line, around) {
      before = restore_exception(maps, parsed.before, quoter)
      return restore_frame(maps, files, context, FrameLine { ..parsed, before })
    }

    return restore_frame(maps, files, context, parsed)
  }

  found = try find_exception(maps, line, around)
  if is_in_prefix(found, line, around) { return none }
  [restore_exception(maps, line, found)]
}

// Takes a line with its ending and any byte-order mark, which are kept.
fn rewrite(
  maps: [Mapping],
  files: Map<Text, Text>,
  context: Context,
  line: [u8],
  around: Neighbors,
) -> List<u8> {
  claim if are_files_of(files, maps) { is_rewritten(maps, context, line, result) }
  claim if maps.all(map => map.classes.is_empty()) { result == line }

  content = line.trim_end_chars(line_breaks)
  body = without_byte_order_mark(content)
  restored = restore_line(maps, files, context, body, around) else return copy line
  ending = line[content.size..]
  between = concat([ending.strip_suffix("\n") else ending, "\n"])
  concat([content[..content.size - body.size], restored.join(between), ending])
}

// Looks for the exception where `find_exception` does, though no map has this one.
fn find_null_pointer(line: [u8], around: Neighbors) -> ExceptionName? {
  if find_cause(line, around.above) is some(cause) {
    return if cause.name == null_pointer { cause } else { none }
  }

  for margin in [log_prefixes.margin_like(line, around.below?.prefix.text else "") else 0, 0] {
    found = trace_lines.parse_exception(line, margin) else continue
    if found.name == null_pointer { return found }
  }

  none
}

fn is_null_pointer(line: [u8], around: Neighbors) -> Bool {
  claim if result { names_null_pointer(line) }

  found = find_null_pointer(line, around) else return false
  not is_in_prefix(found, line, around)
}

// Returns what a line is to a frame right below it, for each step.
fn cues_below(context: Context, line: [u8], around: Neighbors) -> List<Cue> {
  claim result.size == context.steps.size and leaves_cues(context, line, result)

  if context.steps.is_empty() { return [] }
  if around.is_above_frame() and is_null_pointer(line, around) {
    return List.filled(context.steps.size, :null_pointer)
  }

  parsed = trace_lines.parse_frame(line) else return List.filled(context.steps.size, :other)
  noted_frames.restore(context.steps, parsed.frame, context.cues).below
}

pub fn restore_trace(maps: [Mapping], text: [u8], ignores_notes: Bool = false) -> List<u8> {
  // The output is what each line became, in order.
  spec used = if ignores_notes { [] } else { noted_steps(maps) }
  claim any last_cues: List<Cue> {
    are_rewritten(maps, used, text.split_inclusive('\n'), result, last_cues)
  }

  var output = List<u8>()
  lines = text.split_inclusive('\n')
  prefixes = lines.map(line => prefix_of_frame(without_byte_order_mark(line)))
  below = frames_below(prefixes)
  steps = if ignores_notes { List<Step>() } else { mapping.steps_of(maps) }
  files = listed_files(maps)
  var above = List<Prefix>(), cues = List.filled(steps.size, Cue.other)
  for at, line in lines {
    // The output has each line so far, and nothing else.
    invariant cues.size == steps.size and are_rewritten(maps, steps, lines[..at], output, cues)

    context = Context { steps, cues }
    around = Neighbors { above, own: prefixes[at], below: below[at] }
    rewritten = rewrite(maps, files, context, line, around)
    next_cues = cues_below(context, without_byte_order_mark(line), around)
    proof one_more_line(maps, steps, lines[..at + 1], output, rewritten, cues, next_cues)
    output.append(rewritten)
    cues = next_cues
    if prefixes[at] is some(prefix) { log_prefixes.remember(edit above, prefix) }
  }

  output
}
