// Follows each of an app's classes through its tools, and checks which file it's given.
import random
import ./helpers { saved }
import ./map_reader { read_map }
import ./mapping { Mapping }
import ./traces { restore_trace }

const originals: List<Text> = ["Cart", "Item", "Main"]

// `file` is the one that the class should be shown with, going by the tools so far.
data Followed { original: Text, name: Text, file: Text? = none }

// Returns the tool's map. Tools reuse each other's short names, and may leave a class's name alone.
fn run_tool(edit classes: List<Followed>, edit rng: random.Rng, tool: Int) -> Mapping {
  var short_names: List<Text> = ["a", "b", "c", "d"], text = ""
  rng.shuffle(edit short_names)
  for at, edit class in classes {
    has_own_name = class.name == class.original
    short_name = if has_own_name and rng.below(3) == 0 { class.name } else { short_names[at] }
    text.add("{class.name} -> {short_name}:\n")
    class.name = short_name

    files: List<Text> = ["", "", "SourceFile", "T{tool}.kt.java", "T{tool}{at}.kt"]
    file = files[rng.below(files.size)]
    if file != "" {
      text.add("# \{\"id\":\"sourceFile\",\"fileName\":\"{file}\"}\n")
      if class.file is none and (has_own_name or file.ends_with(".kt")) { class.file = file }
    }

    // The first tool folds each class into Cart.
    if tool == 0 and at == 0 {
      for folded in reverse originals { text.add("  1:1:void {folded}.run():7 -> m\n") }
    }
  }

  read_map(text)
}

test "a class has its tools' first file that counts, whichever maps are combined" (seed: u64) {
  var rng = random.new(seed)
  var classes = originals.map(original => Followed { original, name: original })
  maps = List.filled_by(4, tool => run_tool(edit classes, edit rng, tool))
  crash = "at {classes[0].name}.m(SourceFile:1)\n"
  expected = classes.reversed().map(class => {
    "at {class.original}.run({class.file else "{class.original}.java"}:7)\n"
  })

  for first in 0..maps.size {
    for end in first + 1..=maps.size {
      grouped = maps[..first] + [saved(maps[first..end])] + maps[end..]
      expect restore_trace(grouped, crash).utf8_lossy() == expected.join("")
      expect restore_trace([saved(grouped)], crash).utf8_lossy() == expected.join("")
    }
  }

  nested = [maps[0], saved([maps[1], saved(maps[2..])])]
  expect restore_trace(nested, crash).utf8_lossy() == expected.join("")
}
