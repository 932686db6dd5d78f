// Rewrites a trace. Only names and locations that a map knows are changed.
part proofs/traces

import ./encoding { without_byte_order_mark }
import ./exceptions { find_exception, find_quoter, is_null_pointer, restore_exception }
import ./frames { Frame, Stack }
import ./lists { same_members }
import ./log_prefixes { Prefix }
import ./mapping { Mapping, Step }
import ./meanings {
  are_files_of, class_in_turn, has_files_of, has_frames_of, has_names_of, is_listed_in_turn,
}
import ./neighbors { Neighbors, frames_below, prefix_of_frame }
import ./noted_frames { Context, Cue }
import ./noted_meanings { has_steps_of, noted_steps }
import ./rewriting {
  are_rewritten, byte_order_mark_size, call_line, ending_of, frame_lines, is_known, is_mapped,
  is_rewritten, leaves_cues, location_text, meanings_in, shows_frame, shows_line,
}
import ./source_files { guess_source_file, is_kotlin, listed_files }
import ./trace_lines { FrameLine }

const line_breaks = ascii_set("\r\n")

// A garbled method can't be taken to have kept its name and its lines.
fn knows_frame(maps: [Mapping], frame: Frame) -> Bool {
  claim result == is_known(maps, frame)

  frames.knows_class(maps, frame.class)
    and (not trace_lines.looks_garbled(frame.method) or frames.is_listed(maps, frame))
}

// For a call whose file no map gives. A Kotlin file may hold any class, whatever its name, but it's
// only the frame's own class that the trace gives a file for.
fn unlisted_file(maps: [Mapping], line: FrameLine, class: Str) -> Text {
  if is_kotlin(line.source) and class == frames.restore_class(maps, line.frame.class) {
    line.source
  } else {
    guess_source_file(class, line.source)
  }
}

fn location(maps: [Mapping], files: Map<Text, Text>, line: FrameLine, call: Frame) -> Text {
  claim if are_files_of(files, maps) { result == location_text(maps, line, call) }

  if line.source == "Native Method" { return line.source }
  file: Text = files.get(call.class) else unlisted_file(maps, line, call.class)
  if call.line is some(number) { "{file}:{number}" } else { file }
}

fn write_call(
  maps: [Mapping],
  files: Map<Text, Text>,
  line: FrameLine,
  frame: Frame,
  label: Str,
) -> List<u8> {
  claim if are_files_of(files, maps) { result == call_line(maps, line, frame) + label }
  claim line.before.is_prefix_of(result)

  call = "{frame.class}.{frame.method}"
  concat([line.before, call, line.gap, "({location(maps, files, line, frame)})", line.after, label])
}

fn candidates(maps: [Mapping], context: Context, frame: Frame) -> List<Stack> {
  claim same_members(result, meanings_in(maps, context, frame))
    and result.all_distinct(stack => stack)
  claim result.size > 0 and every stack in result { stack.size > 0 }

  if context.steps.is_empty() { return frames.restore(maps, frame) }
  noted_frames.restore(context.steps, frame, context.cues).stacks
}

// Returns a line for each call of each candidate.
fn restore_frame(
  maps: [Mapping],
  files: Map<Text, Text>,
  context: Context,
  line: FrameLine,
) -> List<List<u8>> {
  claim if are_files_of(files, maps) {
    result.size > 0
      and shows_frame(maps, context, line, result)
      and result == frame_lines(
        maps,
        line,
        candidates(maps, context, line.frame),
        candidates(maps, context, line.frame).size,
      )
  }

  claim every each in result { line.before.is_prefix_of(each) }

  stacks = candidates(maps, context, line.frame)
  var restored = List<List<u8>>()
  for index, stack in stacks {
    invariant if are_files_of(files, maps) { restored == frame_lines(maps, line, stacks, index) }

    label = if stacks.size > 1 { " [candidate {index + 1} of {stacks.size}]" } else { "" }
    restored.append(stack.map(frame => write_call(maps, files, line, frame, label)))
  }

  restored
}

// Each of the lines has any prefix that this one does, if a frame above or below shows it. But a
// frame of the line's own is restored, even if it's inside that prefix.
spec fn keeps_prefixes(line: [u8], shown: [[u8]], around: Neighbors) -> Bool {
  (every prefix in around.above { keeps_prefix(line, shown, prefix) })
    and if around.below is some(next) { keeps_prefix(line, shown, next.prefix) }
}

spec fn keeps_prefix(line: [u8], shown: [[u8]], prefix: Prefix) -> Bool {
  if not prefix.begins(line) { return true }
  if trace_lines.parse_frame(line) is some(parsed) and parsed.before.size < prefix.text.size {
    return true
  }

  every each in shown { prefix.text.is_prefix_of(each) }
}

// Returns the lines that replace this one, or none if it isn't recognized.
fn restore_line(
  maps: [Mapping],
  files: Map<Text, Text>,
  context: Context,
  line: [u8],
  around: Neighbors,
) -> List<List<u8>>? {
  claim if are_files_of(files, maps) {
    match result {
      some(shown) => shown.size > 0 and shows_line(maps, context, line, shown)
      none => shows_line(maps, context, line, [line])
    }
  }

  claim if result is some(shown) { keeps_prefixes(line, shown, around) }

  if trace_lines.parse_frame(line) is some(parsed) and knows_frame(maps, parsed.frame) {
    if find_quoter(maps, line, parsed, around) is some(quoter) {
      before = restore_exception(maps, parsed.before, quoter)
      return restore_frame(maps, files, context, FrameLine { ..parsed, before })
    }

    return restore_frame(maps, files, context, parsed)
  }

  [restore_exception(maps, line, try find_exception(maps, line, around))]
}

// Takes a line with its ending and any byte-order mark, which are kept.
fn rewrite(
  maps: [Mapping],
  files: Map<Text, Text>,
  context: Context,
  line: [u8],
  around: Neighbors,
) -> List<u8> {
  claim if are_files_of(files, maps) { is_rewritten(maps, context, line, result) }
  claim if maps.all(map => map.classes.is_empty()) { result == line }

  content = line.trim_end_chars(line_breaks)
  body = without_byte_order_mark(content)
  restored = restore_line(maps, files, context, body, around) else return copy line
  ending = line[content.size..]
  between = concat([ending.strip_suffix("\n") else ending, "\n"])
  concat([content[..content.size - body.size], restored.join(between), ending])
}

// Returns what a line is to a frame right below it, for each step.
fn cues_below(context: Context, line: [u8], around: Neighbors) -> List<Cue> {
  claim result.size == context.steps.size and leaves_cues(context, line, result)

  if context.steps.is_empty() { return [] }
  if around.is_above_frame() and is_null_pointer(line, around) {
    return List.filled(context.steps.size, :null_pointer)
  }

  parsed = trace_lines.parse_frame(line) else return List.filled(context.steps.size, :other)
  noted_frames.restore(context.steps, parsed.frame, context.cues).below
}

pub fn restore_trace(maps: [Mapping], text: [u8], ignores_notes: Bool = false) -> List<u8> {
  // The output is what each line became, in order.
  spec used = if ignores_notes { [] } else { noted_steps(maps) }
  claim any last_cues: List<Cue> {
    are_rewritten(maps, used, text.split_inclusive('\n'), result, last_cues)
  }

  var output = List<u8>()
  lines = text.split_inclusive('\n')
  prefixes = lines.map(line => prefix_of_frame(without_byte_order_mark(line)))
  below = frames_below(prefixes)
  steps = if ignores_notes { List<Step>() } else { mapping.steps_of(maps) }
  files = listed_files(maps)
  var above = List<Prefix>(), cues = List.filled(steps.size, Cue.other)
  for at, line in lines {
    // The output has each line so far, and nothing else.
    invariant cues.size == steps.size and are_rewritten(maps, steps, lines[..at], output, cues)

    context = Context { steps, cues }
    around = Neighbors { above, own: prefixes[at], below: below[at] }
    rewritten = rewrite(maps, files, context, line, around)
    next_cues = cues_below(context, without_byte_order_mark(line), around)
    proof one_more_line(maps, steps, lines[..at + 1], output, rewritten, cues, next_cues)
    output.append(rewritten)
    cues = next_cues
    if prefixes[at] is some(prefix) { log_prefixes.remember(edit above, prefix) }
  }

  output
}
