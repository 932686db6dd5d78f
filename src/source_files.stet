// Decides which source file a call is shown with: one that the maps give, the trace's, or a guess.
import ./frames { restore_class }
import ./mapping { Mapping }
import ./meanings { are_files_of, file_among, file_in_turn }
import ./rewriting { file_text }
import ./trace_lines { FrameLine }

// The files that one map gives, by their classes' original names. A combined map writes each kind
// in the order that it found them, so the two can't share one table.
pub data SourceFiles {
  first: Map<Text, Text> = Map(),

  // A later tool's Kotlin file, for a class whose first file is another kind. It takes that one's
  // place if this map is put behind one that renamed the class.
  kotlin: Map<Text, Text> = Map(),
}

fn is_kotlin(file: Str) -> Bool { file.ends_with(".kt") }

// Takes a class and its first file.
fn SourceFiles.kotlin_file(self, class: Str, first: Str) -> Str? {
  if is_kotlin(first) { first } else { try @kotlin.get(class) }
}

// Returns the files of the maps in turn. Once a class is renamed, a later tool may only have seen a
// stand-in such as `SourceFile`, so just its Kotlin files count.
pub fn combined_files(maps: [Mapping]) -> SourceFiles {
  claim are_files_of(result.first, maps)

  var first = Map<Text, Text>(), kotlin = Map<Text, Text>()
  for at, map in maps {
    invariant are_files_of(first, maps[..at])

    given = map.files
    for index in 0..given.first.size {
      invariant every class: Text {
        first.get(class)
          == (file_in_turn(maps[..at], class) else file_among(maps[..at], map, class, index))
      }

      (name, own) = (given.first.key_at(index), given.first.value_at(index))
      own_kotlin = given.kotlin_file(name, own)
      class = restore_class(maps[..at], name)
      counted: Str = if class == name { own } else { own_kotlin else continue }
      kept = first.get_or_insert(class, counted)
      if own_kotlin is some(file) and not is_kotlin(kept) { _ = kotlin.get_or_insert(class, file) }
    }
  }

  // A `kotlin` file that was written by hand needn't end in `.kt`, and may have become the first.
  kotlin.retain((class, file) => first.get(class) != file)
  SourceFiles { first, kotlin }
}

// Returns `Main` for `com.example.Main$Listener`.
fn outermost_name(class: Str) -> Str {
  simple_name = class.cut_last('.').1 else class
  outer = simple_name.cut('$').0
  if outer.is_empty() { simple_name } else { outer }
}

// Kotlin compiles the functions of Main.kt into MainKt.
fn is_named_after(file: Str, class: Str) -> Bool {
  (stem, some(_)) = file.cut_last('.') else return false
  outermost_name(class).strip_prefix(stem) is some("" | "Kt")
}

pub spec fn guessed_file(class: Str, in_trace: Str) -> [u8] {
  if is_named_after(in_trace, class) { in_trace } else { outermost_name(class) + ".java" }
}

// The trace's own file is kept if it suits the class.
fn guess_source_file(class: Str, in_trace: Str) -> Text {
  claim result == guessed_file(class, in_trace)

  if is_named_after(in_trace, class) { in_trace } else { "{outermost_name(class)}.java" }
}

// The maps that a trace is restored with, and the files that they give, which are worked out once.
pub type AppliedMaps { pub readonly maps: [Mapping], files: SourceFiles }
  claim are_files_of(@files.first, @maps)

pub fn AppliedMaps.new(maps: [Mapping]) -> AppliedMaps {
  claim identical(result.maps, maps)

  AppliedMaps { maps, files: combined_files(maps) }
}

// Returns the file to show for one of a frame's calls, which is of this original class.
pub fn AppliedMaps.file_of(self, class: Text, line: FrameLine) -> Text {
  claim result == file_text(@maps, line, class)

  if @files.first.get(class) is some(listed) { return listed }

  // A Kotlin file may hold any class, whatever its name, but it's only the frame's own class that
  // the trace gives a file for.
  if is_kotlin(line.source) and class == restore_class(@maps, line.frame.class) {
    line.source
  } else {
    guess_source_file(class, line.source)
  }
}
