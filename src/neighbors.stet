// What the frames around a line show of the log's prefix, since only a frame shows where that ends.
import ./log_prefixes { Prefix }
import ./trace_lines

// The next frame below a line.
pub data FrameBelow { prefix: Prefix, is_adjacent: Bool }

pub data Neighbors {
  above: [Prefix],  // those of the frames above, shortest first
  own: Prefix?,     // if the line is itself a frame
  below: FrameBelow?,
}

pub fn Neighbors.is_above_frame(self) -> Bool { @below?.is_adjacent == true }

// Returns true if this place in the line is inside a prefix that a frame above or below shows.
pub fn Neighbors.is_in_prefix(self, line: [u8], at: Size) -> Bool {
  @above.any(prefix => prefix.begins(line) and at < prefix.text.size)
    or @below is some(next) and next.prefix.begins(line) and at < next.prefix.text.size
}

pub fn prefix_of_frame(line: [u8]) -> Prefix? {
  parsed = try trace_lines.parse_frame(line)
  Prefix { text: line[..parsed.margin], is_indented: parsed.is_indented }
}

// Takes the log's prefix of each line that's a frame.
pub fn frames_below(prefixes: [Prefix?]) -> List<FrameBelow?> {
  var found = List<FrameBelow?>(), next: FrameBelow? = none
  for line_prefix in reverse prefixes {
    found.push(next)
    next = match line_prefix {
      some(prefix) => FrameBelow { prefix, is_adjacent: true }
      none => next.map(below => FrameBelow { ..below, is_adjacent: false })
    }
  }

  found.reversed()
}
