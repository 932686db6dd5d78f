// What may become of a trace's lines. The claims on restoring a trace are in these terms, and none
// of this runs.
import ./frames { Frame, Stack }
import ./lists { same_members }
import ./mapping { Mapping, Step }
import ./meanings { class_in_turn, file_in_turn, in_turn, is_listed_in_turn }
import ./noted_frames { Context, Cue }
import ./noted_meanings { are_cues_below, noted_in_turn }
import ./source_files { guessed_file }
import ./trace_lines { FrameLine, looks_garbled, names_exception, parse_frame }

pub spec fn is_mapped(maps: [Mapping], class: Text) -> Bool {
  any map in maps { map.classes.has(class) }
}

// A method that isn't listed kept its name, unless that looks garbled.
pub spec fn is_known(maps: [Mapping], frame: Frame) -> Bool {
  is_mapped(maps, frame.class)
    and (not looks_garbled(frame.method) or is_listed_in_turn(maps, frame.class, frame.method))
}

// A map's file comes first, then the trace's Kotlin file for the frame's own class, then a guess.
pub spec fn file_text(maps: [Mapping], line: FrameLine, class: Text) -> [u8] {
  if file_in_turn(maps, class) is some(listed) {
    listed.bytes
  } else if line.source.ends_with(".kt") and class == class_in_turn(maps, line.frame.class) {
    line.source.bytes
  } else {
    guessed_file(class, line.source)
  }
}

pub spec fn location_text(maps: [Mapping], line: FrameLine, call: Frame) -> [u8] {
  if line.source == "Native Method" { return line.source }
  file = file_text(maps, line, call.class)
  if call.line is some(number) { file + ":" + signed_decimal(number) } else { file }
}

// The frame's line with this call in its place.
pub spec fn call_line(maps: [Mapping], line: FrameLine, call: Frame) -> [u8] {
  line.before
    + call.class
    + "."
    + call.method
    + line.gap
    + "("
    + location_text(maps, line, call)
    + ")"
    + line.after
}

pub spec fn label_text(index: Int, count: Int) -> [u8] {
  if count > 1 {
    " [candidate " + signed_decimal(index + 1) + " of " + signed_decimal(count) + "]"
  } else {
    ""
  }
}

// A line for each call of each of the first `count` candidates, in order.
pub spec fn frame_lines(maps: [Mapping], line: FrameLine, stacks: [Stack], count: Int) -> [[u8]] {
  if count <= 0 or count > stacks.size { return [] }
  frame_lines(maps, line, stacks, count - 1) + stacks[count - 1].map(
    call => call_line(maps, line, call) + label_text(count - 1, stacks.size)
  )
}

// There are no steps if the maps have no notes, or if those are ignored.
pub spec fn meanings_in(maps: [Mapping], context: Context, frame: Frame) -> [Stack] {
  if context.steps.size == 0 { return in_turn(maps, frame) }
  noted_in_turn(context.steps, frame, context.cues, 0)
}

// The lines show every meaning of the frame once, and nothing else.
pub spec fn shows_frame(maps: [Mapping], context: Context, line: FrameLine, shown: [[u8]]) -> Bool {
  any stacks: List<Stack> {
    same_members(stacks, meanings_in(maps, context, line.frame))
      and stacks.all_distinct(stack => stack)
      and shown == frame_lines(maps, line, stacks, stacks.size)
  }
}

// An exception's short name is replaced by its original, and every other byte is kept.
pub spec fn shows_exception(maps: [Mapping], line: [u8], shown: [u8]) -> Bool {
  any name: Text {
    is_mapped(maps, name) and any start in 0..=line.size {
      names_exception(line, name, start)
        and shown == line[..start] + class_in_turn(maps, name) + line[start + name.size..]
    }
  }
}

// `line` has no ending.
pub spec fn shows_line(maps: [Mapping], context: Context, line: [u8], shown: [[u8]]) -> Bool {
  opaque
  if parse_frame(line) is some(parsed) and is_known(maps, parsed.frame) {
    // The frame may be quoted in an exception's message.
    shows_frame(maps, context, parsed, shown) or any before: List<u8> {
      shows_exception(maps, parsed.before, before)
        and shows_frame(maps, context, FrameLine { ..parsed, before }, shown)
    }
  } else {
    shown.size == 1 and (shown[0] == line or shows_exception(maps, line, shown[0]))
  }
}

const breaks = ascii_set("\r\n")

// That's any carriage returns, and the line feed that only a last line lacks.
pub spec fn ending_of(line: [u8]) -> [u8] { line[line.trim_end_chars(breaks).size..] }

// How much of the line is a byte-order mark at its start.
pub spec fn byte_order_mark_size(line: [u8]) -> Int {
  if line.starts_with("\u{feff}") { 3 } else { 0 }
}

// A line becomes one or more, which each have its ending, and all but the last a line feed. Only
// the first has its byte-order mark.
pub spec fn is_rewritten(maps: [Mapping], context: Context, line: [u8], output: [u8]) -> Bool {
  opaque
  ending = ending_of(line)
  content = line[..line.size - ending.size]
  between = if ending.ends_with("\n") { ending } else { ending + "\n" }
  any shown: List<List<u8>> {
    shown.size > 0
      and shows_line(maps, context, content[byte_order_mark_size(content)..], shown)
      and output == content[..byte_order_mark_size(content)] + shown.join(between) + ending
  }
}

pub spec fn are_all(cues: [Cue], wanted: Cue) -> Bool {
  every cue in cues { cue == wanted }
}

// The line has that exception as a whole name, with nothing after it but a message.
pub spec fn names_null_pointer(line: [u8]) -> Bool {
  any start in 0..=line.size {
    names_exception(line, "java.lang.NullPointerException", start)
  }
}

// `below` is what this line is to the next. Only a null pointer or an outline's frame is anything.
pub spec fn leaves_cues(context: Context, line: [u8], below: [Cue]) -> Bool {
  opaque
  if names_null_pointer(line) and are_all(below, :null_pointer) { return true }
  parsed = parse_frame(line) else return are_all(below, :other)
  are_cues_below(below, context.steps, parsed.frame, context.cues)
}

// The output is each of the lines rewritten, in order, and nothing else. Each has the cues that the
// line above left, and the last leaves `below`.
pub spec fn are_rewritten(
  maps: [Mapping],
  steps: [Step],
  lines: [[u8]],
  output: [u8],
  below: [Cue],
) -> Bool {
  last = lines.last() else return output.size == 0 and are_all(below, :other)
  any cut in 0..=output.size {
    any cues: List<Cue> {
      cues.size == steps.size
        and are_rewritten(maps, steps, lines[..lines.size - 1], output[..cut], cues)
        and is_rewritten(maps, Context { steps, cues }, last, output[cut..])
        and leaves_cues(Context { steps, cues }, last[byte_order_mark_size(last)..], below)
    }
  }
}
