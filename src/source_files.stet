// Finds a class's source file in the maps, and guesses it if none of them gives one.
import ./frames { restore_class }
import ./mapping { Mapping }
import ./meanings { are_files_of, file_among, file_in_turn }
import ./rewriting { file_text }
import ./trace_lines { FrameLine }

fn is_kotlin(file: Str) -> Bool { file.ends_with(".kt") }

fn kotlin_file(map: Mapping, name: Str) -> Str? {
  file = try map.source_files.get(name)
  if is_kotlin(file) { file } else { try map.kotlin_files.get(name) }
}

// Returns the file of each original class that the maps give one for. Once a class is renamed, a
// later tool may only have seen a stand-in such as `SourceFile`, so just its Kotlin files count.
pub fn listed_files(maps: [Mapping]) -> Map<Text, Text> {
  claim are_files_of(result, maps)

  var files = Map<Text, Text>()
  for at, map in maps {
    invariant are_files_of(files, maps[..at])

    for index in 0..map.source_files.size {
      invariant every class: Text {
        files.get(class)
          == (file_in_turn(maps[..at], class) else file_among(maps[..at], map, class, index))
      }

      (name, own) = (map.source_files.key_at(index), map.source_files.value_at(index))
      class = restore_class(maps[..at], name)
      file: Str = if class == name { own } else { kotlin_file(map, name) else continue }
      if not files.has(class) { files[class] = file }
    }
  }

  files
}

// Returns the first file that the maps give each original class, of those that are Kotlin's.
pub fn kotlin_files(maps: [Mapping]) -> Map<Text, Text> {
  var files = Map<Text, Text>()
  for at, map in maps {
    for name, _ in map.source_files {
      file = kotlin_file(map, name) else continue
      class = restore_class(maps[..at], name)
      if not files.has(class) { files[class] = file }
    }
  }

  files
}

// Returns `Main` for `com.example.Main$Listener`.
fn outermost_name(class: Str) -> Str {
  simple_name = class.cut_last('.').1 else class
  outer = simple_name.cut('$').0
  if outer.is_empty() { simple_name } else { outer }
}

// Kotlin compiles the functions of Main.kt into MainKt.
fn is_named_after(file: Str, class: Str) -> Bool {
  (stem, some(_)) = file.cut_last('.') else return false
  outermost_name(class).strip_prefix(stem) is some("" | "Kt")
}

pub spec fn guessed_file(class: Str, in_trace: Str) -> [u8] {
  if is_named_after(in_trace, class) { in_trace } else { outermost_name(class) + ".java" }
}

// The trace's own file is kept if it suits the class.
fn guess_source_file(class: Str, in_trace: Str) -> Text {
  claim result == guessed_file(class, in_trace)

  if is_named_after(in_trace, class) { in_trace } else { "{outermost_name(class)}.java" }
}

// The maps that a trace is restored with, and the files that they give, which are worked out once.
pub type AppliedMaps { pub readonly maps: [Mapping], files: Map<Text, Text> }
  claim are_files_of(@files, @maps)

pub fn AppliedMaps.new(maps: [Mapping]) -> AppliedMaps {
  claim identical(result.maps, maps)

  AppliedMaps { maps, files: listed_files(maps) }
}

// Returns the file to show for one of a frame's calls, which is of this original class.
pub fn AppliedMaps.file_of(self, class: Text, line: FrameLine) -> Text {
  claim result == file_text(@maps, line, class)

  if @files.get(class) is some(listed) { return listed }

  // A Kotlin file may hold any class, whatever its name, but it's only the frame's own class that
  // the trace gives a file for.
  if is_kotlin(line.source) and class == restore_class(@maps, line.frame.class) {
    line.source
  } else {
    guess_source_file(class, line.source)
  }
}
