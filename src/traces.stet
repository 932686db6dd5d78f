// Walks a trace, and replaces each line that's a known frame or names a known exception.
part proofs/traces

import ./encoding { without_byte_order_mark }
import ./exceptions { find_exception, find_quoter, is_null_pointer, restore_exception }
import ./frame_writer { candidates, restore_frame }
import ./frames { Frame, Stack }
import ./log_prefixes { Prefix }
import ./mapping { Mapping, Step }
import ./meanings { class_in_turn, has_files_of, has_frames_of, has_names_of, is_listed_in_turn }
import ./neighbors { Neighbors, frames_below, prefix_of_frame }
import ./noted_frames { Context, Cue }
import ./noted_meanings { has_steps_of, noted_steps }
import ./rewriting {
  are_rewritten, byte_order_mark_size, ending_of, frame_lines, is_known, is_mapped, is_rewritten,
  leaves_cues, shows_line,
}
import ./source_files { AppliedMaps }
import ./trace_lines { FrameLine }

const line_breaks = ascii_set("\r\n")

// A garbled method can't be taken to have kept its name and its lines.
fn knows_frame(maps: [Mapping], frame: Frame) -> Bool {
  claim result == is_known(maps, frame)

  frames.knows_class(maps, frame.class)
    and (not trace_lines.looks_garbled(frame.method) or frames.is_listed(maps, frame))
}

// Each of the lines has any prefix that this one does, if a frame above or below shows it. But a
// frame of the line's own is restored, even if it's inside that prefix.
spec fn keeps_prefixes(line: [u8], shown: [[u8]], around: Neighbors) -> Bool {
  (every prefix in around.above { keeps_prefix(line, shown, prefix) })
    and if around.below is some(next) { keeps_prefix(line, shown, next.prefix) }
}

spec fn keeps_prefix(line: [u8], shown: [[u8]], prefix: Prefix) -> Bool {
  if not prefix.begins(line) { return true }
  if trace_lines.parse_frame(line) is some(parsed) and parsed.before.size < prefix.text.size {
    return true
  }

  every each in shown { prefix.text.is_prefix_of(each) }
}

// Returns the lines that replace this one, or none if it isn't recognized.
fn restore_line(
  applied: AppliedMaps,
  context: Context,
  line: [u8],
  around: Neighbors,
) -> List<List<u8>>? {
  claim match result {
    some(shown) => shown.size > 0 and shows_line(applied.maps, context, line, shown)
    none => shows_line(applied.maps, context, line, [line])
  }

  claim if result is some(shown) { keeps_prefixes(line, shown, around) }

  maps = applied.maps
  if trace_lines.parse_frame(line) is some(parsed) and knows_frame(maps, parsed.frame) {
    if find_quoter(maps, line, parsed, around) is some(quoter) {
      before = restore_exception(maps, parsed.before, quoter)
      return restore_frame(applied, context, FrameLine { ..parsed, before })
    }

    return restore_frame(applied, context, parsed)
  }

  [restore_exception(maps, line, try find_exception(maps, line, around))]
}

// Takes a line with its ending and any byte-order mark, which are kept.
fn rewrite(applied: AppliedMaps, context: Context, line: [u8], around: Neighbors) -> List<u8> {
  claim is_rewritten(applied.maps, context, line, result)
  claim if applied.maps.all(map => map.classes.is_empty()) { result == line }

  content = line.trim_end_chars(line_breaks)
  body = without_byte_order_mark(content)
  restored = restore_line(applied, context, body, around) else return copy line
  ending = line[content.size..]
  between = concat([ending.strip_suffix("\n") else ending, "\n"])
  concat([content[..content.size - body.size], restored.join(between), ending])
}

// Returns what a line is to a frame right below it, for each step.
fn cues_below(context: Context, line: [u8], around: Neighbors) -> List<Cue> {
  claim result.size == context.steps.size and leaves_cues(context, line, result)

  if context.steps.is_empty() { return [] }
  if around.is_above_frame() and is_null_pointer(line, around) {
    return List.filled(context.steps.size, :null_pointer)
  }

  parsed = trace_lines.parse_frame(line) else return List.filled(context.steps.size, :other)
  noted_frames.restore(context.steps, parsed.frame, context.cues).below
}

pub fn restore_trace(maps: [Mapping], text: [u8], ignores_notes: Bool = false) -> List<u8> {
  // The output is what each line became, in order.
  spec used = if ignores_notes { [] } else { noted_steps(maps) }
  claim any last_cues: List<Cue> {
    are_rewritten(maps, used, text.split_inclusive('\n'), result, last_cues)
  }

  var output = List<u8>()
  lines = text.split_inclusive('\n')
  prefixes = lines.map(line => prefix_of_frame(without_byte_order_mark(line)))
  below = frames_below(prefixes)
  steps = if ignores_notes { List<Step>() } else { mapping.steps_of(maps) }
  applied = AppliedMaps(maps)
  var above = List<Prefix>(), cues = List.filled(steps.size, Cue.other)
  for at, line in lines {
    // The output has each line so far, and nothing else.
    invariant cues.size == steps.size and are_rewritten(maps, steps, lines[..at], output, cues)

    context = Context { steps, cues }
    around = Neighbors { above, own: prefixes[at], below: below[at] }
    rewritten = rewrite(applied, context, line, around)
    next_cues = cues_below(context, without_byte_order_mark(line), around)
    proof one_more_line(maps, steps, lines[..at + 1], output, rewritten, cues, next_cues)
    output.append(rewritten)
    cues = next_cues
    if prefixes[at] is some(prefix) { log_prefixes.remember(edit above, prefix) }
  }

  output
}
