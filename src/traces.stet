// Rewrites a trace. Only names and locations that a map knows are changed.
import ./encoding { without_byte_order_mark }
import ./frames { Frame }
import ./log_prefixes
import ./mapping { Mapping }
import ./trace_lines { ExceptionName, FrameLine }

// The next frame below a line. It shows where the log's prefix ends.
data FrameBelow { margin: Size, is_adjacent: Bool }

fn knows_class(maps: [Mapping], short_name: Str) -> Bool {
  maps.any(map => map.classes.has(short_name))
}

// Returns `Main` for `com.example.Main$Listener`.
fn outermost_name(class: Str) -> Str {
  simple_name = class.cut_last('.').1 else class
  outer = simple_name.cut('$').0
  if outer.is_empty() { simple_name } else { outer }
}

// Without a file from the map, the trace's own is kept if it suits the class. Kotlin compiles the
// functions of Main.kt into MainKt.
fn guess_source_file(class: Str, in_trace: Str) -> Text {
  outer = outermost_name(class)
  suits = in_trace.cut_last('.') is (stem, some(_)) and (outer == stem or outer == "{stem}Kt")
  if suits { in_trace } else { "{outer}.java" }
}

fn location(maps: [Mapping], frame: Frame, in_trace: Str) -> Text {
  if in_trace == "Native Method" { return in_trace }
  file: Text = frames.source_file(maps, frame.class) else guess_source_file(frame.class, in_trace)
  if frame.line is some(line) { "{file}:{line}" } else { file }
}

// Returns a line for each call of each candidate.
fn restore_frame(maps: [Mapping], line: FrameLine) -> List<List<u8>> {
  stacks = frames.restore(maps, line.frame)
  var restored = List<List<u8>>()
  for index, stack in stacks {
    label = if stacks.size > 1 { " [candidate {index + 1} of {stacks.size}]" } else { "" }
    for frame in stack {
      call = "{frame.class}.{frame.method}{line.gap}({location(maps, frame, line.source)})"
      restored.push(concat([line.before, call, line.after, label]))
    }
  }

  restored
}

// `above` has the log's prefixes, as the frames above show them, shortest first.
fn find_exception(
  maps: [Mapping],
  line: [u8],
  above: [[u8]],
  below: FrameBelow?,
) -> ExceptionName? {
  // The rest of a cause's line is its message, whatever comes below.
  for prefix in above {
    cause = trace_lines.parse_cause(line, prefix) else continue
    return if knows_class(maps, cause.name) { cause } else { none }
  }

  // A short name with no package, such as `a`, is an ordinary word too, so it takes a label or a
  // frame right below to make it an exception.
  is_above_frame = below?.is_adjacent == true
  for margin in [below?.margin else 0, 0] {
    found = trace_lines.parse_exception(line, margin) else continue
    is_certain = found.is_labeled or found.name.has('.') or is_above_frame
    if is_certain and knows_class(maps, found.name) { return found }
  }

  none
}

// Returns the lines that replace this one, or none if it isn't recognized.
fn restore_line(maps: [Mapping], line: [u8], above: [[u8]], below: FrameBelow?) -> List<List<u8>>? {
  if trace_lines.parse_frame(line) is some(parsed) and knows_class(maps, parsed.frame.class) {
    return restore_frame(maps, parsed)
  }

  found = try find_exception(maps, line, above, below)
  original = frames.restore_class(maps, found.name)
  [concat([line[..found.start], original, line[found.start + found.name.size..]])]
}

// Takes a line with its ending, which is kept.
fn rewrite(maps: [Mapping], line: [u8], above: [[u8]], below: FrameBelow?) -> List<u8> {
  claim if maps.all(map => map.classes.is_empty()) { result == line }

  // A line is only changed if it has a short class name in it.
  tested claim result == line or maps.any(map => map.classes.any((name, _) => line.contains(name)))

  content = line.strip_suffix("\r\n") else line.strip_suffix("\n") else line
  restored = restore_line(maps, content, above, below) else return copy line
  ending = line[content.size..]
  concat([restored.join(if ending.is_empty() { "\n" } else { ending }), ending])
}

// Takes the margin of each line that's a frame.
fn frames_below(margins: [Size?]) -> List<FrameBelow?> {
  var found = List<FrameBelow?>(), next: FrameBelow? = none
  for line_margin in reverse margins {
    found.push(next)
    next = match line_margin {
      some(margin) => FrameBelow { margin, is_adjacent: true }
      none => next.map(below => FrameBelow { ..below, is_adjacent: false })
    }
  }

  found.reversed()
}

pub fn restore_trace(maps: [Mapping], text: [u8]) -> List<u8> {
  body = without_byte_order_mark(text)
  var output = copy text[..text.size - body.size]
  lines = body.split_inclusive('\n')
  margins = lines.map(line => trace_lines.parse_frame(line)?.margin)
  below = frames_below(margins)
  var above = List<[u8]>()
  for at, line in lines {
    output.append(rewrite(maps, line, above, below[at]))
    if margins[at] is some(margin) { log_prefixes.remember(edit above, line[..margin]) }
  }

  output
}
