// Decides whether a map's text is all there, or was cut short while it was being copied.
import ./annotations { parse_own }
import ./encoding { without_byte_order_mark }

pub table CutShort | message: Str {
  empty            | "it's empty"
  no_line_feed     | "it doesn't end in a line feed"
  no_end_mark      | "it has a begin mark with no end mark below it"
}

// Among the first `count` lines, each begin mark has an end mark below it.
spec fn is_each_ended(lines: [[u8]], count: Int) -> Bool {
  require 0 <= count <= lines.size

  every at in 0..count {
    if parse_own(lines[at]) is some(:begin) {
      any below in at + 1..count { parse_own(lines[below]) is some(:end) }
    }
  }
}

pub spec fn is_whole(text: [u8]) -> Bool {
  lines = without_byte_order_mark(text).parts('\n')
  text.last() == '\n' and is_each_ended(lines, lines.size)
}

pub fn check_whole(text: [u8]) {
  claim succeeds == is_whole(text)

  last = text.last() else fail CutShort.empty
  if last != '\n' { fail CutShort.no_line_feed }

  spec lines = without_byte_order_mark(text).parts('\n')
  spec var count = 0
  var awaits_end = false
  for line in without_byte_order_mark(text).split('\n') {
    invariant 0 <= count <= lines.size and _rest.remaining() == lines[count..]
    invariant awaits_end == not is_each_ended(lines, count)

    match parse_own(line) {
      some(:begin) => awaits_end = true
      some(:end) => awaits_end = false
      else => {}
    }

    spec count += 1
  }

  if awaits_end { fail CutShort.no_end_mark }
}
