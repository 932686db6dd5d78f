// The comments in a map that mean something. Any other is ignored.
import json { Json }

pub type Annotation =
  | source_file(Text)  // of the class whose header is above

  // The last two are our own, for what a combined map has no other way to say.
  | source_file_of(class: Text, file: Text)  // of a class that was folded away and has no header
  | alternative  // the next line is another candidate, and not the caller of the line above

data Metadata { id: Text, class: Text? = none, file_name: Text? = none }

Metadata is Json { casing = :camel }

// Parses what follows a comment's `#`.
pub fn parse(comment: Str) -> Annotation? {
  metadata = try json.try_decode<Metadata>(comment.trim())
  match metadata.id {
    "sourceFile" => :source_file(try metadata.file_name)
    "namemap.sourceFile" => :source_file_of(try metadata.class, try metadata.file_name)
    "namemap.alternative" => :alternative
    else => none
  }
}

// Returns the whole line.
pub fn Annotation.comment(self) -> Text {
  metadata = match self {
    :source_file(file) => Metadata { id: "sourceFile", file_name: file }
    :source_file_of(class, file) => Metadata { id: "namemap.sourceFile", class, file_name: file }
    :alternative => Metadata { id: "namemap.alternative" }
  }

  "# {json.encode(metadata)}"
}

test "an annotation reads back" (annotation: Annotation) {
  expect parse(annotation.comment()[1..]) == annotation
}

expect parse(` {"id":"sourceFile","fileName":"Main.kt"}`) == :source_file("Main.kt")
expect parse(` {"id":"com.android.tools.r8.synthesized"}`) is none
expect parse(" compiler: R8") is none
