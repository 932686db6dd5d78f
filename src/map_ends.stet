// Decides whether a map's text is all there, or was cut short while it was being copied.
import ./annotations { Annotation }
import ./encoding { without_byte_order_mark }

// Returns what a line says, if it's one of the comments that only a combined map has.
fn own_annotation(line: [u8]) -> Annotation? {
  comment = try line.trim_start().strip_prefix("#")

  // R8 writes a great many comments, which would be slow to decode both here and in the reader.
  if not comment.contains("namemap.") { return none }
  annotations.parse(try comment.utf8())
}

// The text ends in a line feed, and each begin mark has an end mark below it.
pub spec fn is_whole(text: [u8]) -> Bool {
  lines = without_byte_order_mark(text).parts('\n')
  text.last() == '\n' and every at, line in lines {
    if own_annotation(line) is some(:begin) {
      any below in at + 1..lines.size { own_annotation(lines[below]) is some(:end) }
    }
  }
}
