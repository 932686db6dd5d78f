// The comments in a map that mean something. Any other is ignored.
import json { Json }
import ./notes { Note, Positions }

pub type Annotation =
  | build(Text)
  | map_id(Text)
  | source_file(Text)  // of the class whose header is above
  | note(Note)         // on the method line above

  // The rest are our own, for what a combined map has no other way to say.
  | source_file_of(class: Text, file: Text)  // of a class that was folded away and has no header
  | kotlin_file_of(class: Text, file: Text)  // which a later tool gave, after another kind of file
  | renamed(class: Text)  // by one of the map's tools, so no later map can start from it
  | alternative  // the next line is another candidate, and not the caller of the line above
  | step  // the comments below, each after `step_prefix`, are the lines of one tool's map
  | begin  // the first line, which promises the last
  | end

const step_id = "namemap.step"
pub const step_prefix = "#| "

// An id is one word. Any blank but a space is a control character.
pub fn is_id(text: Str) -> Bool {
  not text.is_empty() and not text.has(' ') and not text.has_controls()
}

data Kind { id: Text }
data Metadata { id: Text, class: Text? = none, file_name: Text? = none }

Kind is Json
Metadata is Json { casing = :camel }

// Parses what follows a comment's `#`.
pub fn parse(comment: Str) -> Annotation? {
  text = comment.trim()
  if text.strip_prefix("build_id:") is some(id) { return :build(id.trim()) }
  if text.strip_prefix("pg_map_id:") is some(id) { return :map_id(id.trim()) }

  // R8's comments may have keys of any type, which would fail as metadata.
  kind = try json.try_decode<Kind>(text)
  if kind.id.starts_with(notes.id_prefix) { return :note(try notes.parse(kind.id, text)) }

  metadata = try json.try_decode<Metadata>(text)
  match metadata.id {
    "sourceFile" => :source_file(try metadata.file_name)
    "namemap.sourceFile" => :source_file_of(try metadata.class, try metadata.file_name)
    "namemap.kotlinFile" => :kotlin_file_of(try metadata.class, try metadata.file_name)
    "namemap.renamed" => :renamed(try metadata.class)
    "namemap.alternative" => :alternative
    annotations.step_id => :step
    "namemap.begin" => :begin
    "namemap.end" => :end
    else => none
  }
}

// Takes a whole line, and returns what it says if it may be one of our own comments.
pub fn parse_own(line: [u8]) -> Annotation? {
  comment = try line.trim_start().strip_prefix("#")

  // R8 writes a great many comments, which would be slow to decode a second time.
  if not comment.contains("namemap.") { return none }
  parse(try comment.utf8())
}

// Takes a map's whole text. Most have no steps, which is quick to see.
pub fn may_have_steps(text: [u8]) -> Bool { text.contains(step_id) }

// Returns the whole line.
pub fn Annotation.comment(self) -> Text {
  metadata = match self {
    :build(id) => return "# build_id: {id}"
    :map_id(id) => return "# pg_map_id: {id}"
    :note(note) => return "# {note.json()}"
    :source_file(file) => Metadata { id: "sourceFile", file_name: file }
    :source_file_of(class, file) => Metadata { id: "namemap.sourceFile", class, file_name: file }
    :kotlin_file_of(class, file) => Metadata { id: "namemap.kotlinFile", class, file_name: file }
    :renamed(class) => Metadata { id: "namemap.renamed", class }
    :alternative => Metadata { id: "namemap.alternative" }
    :step => Metadata { id: step_id }
    :begin => Metadata { id: "namemap.begin" }
    :end => Metadata { id: "namemap.end" }
  }

  "# {json.encode(metadata)}"
}

test "an annotation reads back" (class: Text, file: Text, calls: Size, positions: Positions) {
  annotation: Annotation = each(
    :build("4.2-rc1"),
    :map_id("9f3c01a"),
    :source_file(file),
    :note(each(:synthesized, :outline, :null_check(calls), :outline_call(positions))),
    :source_file_of(class, file),
    :kotlin_file_of(class, file),
    :renamed(class),
    :alternative,
    :step,
    :begin,
    :end,
  )

  expect parse(annotation.comment()[1..]) == annotation
}

expect parse(` {"id":"sourceFile","fileName":"Main.kt"}`) == :source_file("Main.kt")
expect parse(` {"id":"com.android.tools.r8.synthesized"}`) == :note(:synthesized)
expect parse(" compiler: R8") is none
