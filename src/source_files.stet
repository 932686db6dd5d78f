// Guesses the source file of a class that no map gives one for.

// Returns `Main` for `com.example.Main$Listener`.
fn outermost_name(class: Str) -> Str {
  simple_name = class.cut_last('.').1 else class
  outer = simple_name.cut('$').0
  if outer.is_empty() { simple_name } else { outer }
}

// Kotlin compiles the functions of Main.kt into MainKt.
fn is_named_after(file: Str, class: Str) -> Bool {
  (stem, some(_)) = file.cut_last('.') else return false
  outermost_name(class).strip_prefix(stem) is some("" | "Kt")
}

pub spec fn guessed_file(class: Str, in_trace: Str) -> [u8] {
  if is_named_after(in_trace, class) { in_trace } else { outermost_name(class) + ".java" }
}

// The trace's own file is kept if it suits the class.
pub fn guess_source_file(class: Str, in_trace: Str) -> Text {
  claim result == guessed_file(class, in_trace)

  if is_named_after(in_trace, class) { in_trace } else { "{outermost_name(class)}.java" }
}
