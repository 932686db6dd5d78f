// Writes the lines that replace one frame of a trace.
import ./frames { Frame, Stack }
import ./lists { same_members }
import ./mapping { Mapping }
import ./noted_frames { Context }
import ./rewriting { call_line, frame_lines, location_text, meanings_in, shows_frame }
import ./source_files { AppliedMaps }
import ./trace_lines { FrameLine }

fn location(applied: AppliedMaps, line: FrameLine, call: Frame) -> Text {
  claim result == location_text(applied.maps, line, call)

  if line.source == "Native Method" { return line.source }
  file = applied.file_of(call.class, line)
  if call.line is some(number) { "{file}:{number}" } else { file }
}

fn write_call(applied: AppliedMaps, line: FrameLine, frame: Frame, label: Str) -> List<u8> {
  claim result == call_line(applied.maps, line, frame) + label
  claim line.before.is_prefix_of(result)

  call = "{frame.class}.{frame.method}"
  concat([line.before, call, line.gap, "({location(applied, line, frame)})", line.after, label])
}

pub fn candidates(maps: [Mapping], context: Context, frame: Frame) -> List<Stack> {
  claim same_members(result, meanings_in(maps, context, frame))
    and result.all_distinct(stack => stack)
  claim result.size > 0 and every stack in result { stack.size > 0 }

  if context.steps.is_empty() { return frames.restore(maps, frame) }
  noted_frames.restore(context.steps, frame, context.cues).stacks
}

// Returns a line for each call of each candidate.
pub fn restore_frame(applied: AppliedMaps, context: Context, line: FrameLine) -> List<List<u8>> {
  claim result.size > 0 and shows_frame(applied.maps, context, line, result)
  claim result == frame_lines(
    applied.maps,
    line,
    candidates(applied.maps, context, line.frame),
    candidates(applied.maps, context, line.frame).size,
  )

  claim every each in result { line.before.is_prefix_of(each) }

  stacks = candidates(applied.maps, context, line.frame)
  var restored = List<List<u8>>()
  for index, stack in stacks {
    invariant restored == frame_lines(applied.maps, line, stacks, index)

    label = if stacks.size > 1 { " [candidate {index + 1} of {stacks.size}]" } else { "" }
    restored.append(stack.map(frame => write_call(applied, line, frame, label)))
  }

  restored
}
