// Tests which file a call is shown with: one that a map gives, the trace's own, or a guess.
import random
import server/scenarios { CommandResult, run_command, write_file }
import ./compose { compose }
import ./helpers { read_maps, restored_by_both, saved }
import ./main { restore_with, with_tool, write_two_tools_maps }
import ./map_reader { read_map }
import ./mapping { Mapping }
import ./model
import ./random_maps { MapCount, every_frame, random_models, trace_line }
import ./samples { first_map, map_text, pay_map, second_map, stand_in_map }
import ./traces { restore_trace }

test "the source file" {
  expect restored_by_both("at y.hashCode(Native Method)")
    == "at com.shop.Item.hashCode(Native Method)"
  expect restored_by_both("at y.m(Item.kt:1)") == "at com.shop.Item.price(Item.kt:12)"
  expect guess_source_file("app.MainKt$run$1", "Main.kt") == "Main.kt"
  expect guess_source_file("app.Main$1", each("a.java", "Main", "")) == "Main.java"
  expect guess_source_file("app.$Proxy", "") == "$Proxy.java"
}

test "classes and their files" {
  maps = [read_map(first_map), read_map(second_map)]
  expect restore_class(maps, "z") == "com.shop.OutOfStock"
  expect combined_files(maps).first.get("com.shop.Cart") == "Cart.kt"
  expect combined_files(maps).first.get("com.shop.Item") is none
}

test "a trace's Kotlin file is kept for the frame's own class" with scenarios {
  with_tool(() => {
    map = """
      com.shop.Cart -> a.b:
          1:3:void pay():20:22 -> a
          4:4:void com.shop.Item.check():7:7 -> a
          4:4:void pay():23 -> a
      com.shop.Till -> a.e:
      # \{"id":"sourceFile","fileName":"Tills.kt"}

      """
    input = """
      \tat a.b.a(Models.kt:2)
      \tat a.b.a(Models.kt:4)
      \tat a.b.a(b.java:1)
      \tat a.e.run(Models.kt:9)

      """
    stdout = """
      \tat com.shop.Cart.pay(Models.kt:21)
      \tat com.shop.Item.check(Item.java:7)
      \tat com.shop.Cart.pay(Models.kt:23)
      \tat com.shop.Cart.pay(Cart.java:20)
      \tat com.shop.Till.run(Tills.kt:9)

      """

    expect restore_with(map, input) == CommandResult { stdout }
  })
}

test "a Kotlin file stays on the calls of the frame's own class, and on no others" (
  seed: u64,
  count: MapCount,
) {
  models = random_models(seed, count)

  // A blank file is none, so these maps give no class a file.
  maps = models.map(each => read_map(each.map_text("")))
  combined = [saved(maps)]
  for frame in every_frame() {
    text = trace_line(frame).replace("SourceFile", "Models.kt")
    restored = restore_trace(maps, text)
    expect restore_trace(combined, text) == restored

    own_class = model.original_class(models, frame.class)
    for line in restored.utf8_lossy().lines()[1..] {
      expect line.contains("(Models.kt") == line.starts_with("\tat {own_class}.")
    }
  }
}

test "a later map's source file counts if it's Kotlin's, or if the class wasn't renamed" {
  name = each("Late.kt", "Late.java", "Late.kts", "Late.KT", "SourceFile")
  file = "# \{\"id\":\"sourceFile\",\"fileName\":\"{name}\"}"
  combined = compose([read_map("A -> a:"), read_map("a -> x:\n{file}\nB -> y:\n{file}")])
  expect combined.files.first.keys().join(" ") == if name == "Late.kt" { "A B" } else { "B" }
}

test "a later map's Kotlin file counts for a class that the first tool renamed" with scenarios {
  with_tool(() => {
    write_two_tools_maps()
    expect run_command("compose first second -o both") == CommandResult {}
    input = """
      \tat x.m(SourceFile:12)
      \tat x.m(SourceFile:14)
      \tat z.run(SourceFile:9)
      \tat w.run(SourceFile:3)

      """
    stdout = """
      \tat com.shop.Cart.pay(Models.kt:21)
      \tat com.shop.Item.check(Stock.kt:7)
      \tat com.shop.Cart.pay(Models.kt:23)
      \tat com.shop.Till.run(Tills.kt:9)
      \tat com.shop.Main.run(Main.java:3)

      """

    expect run_command("restore {each("-m first -m second", "-m both")}", input: input)
      == CommandResult { stdout }
  })
}

test "a true third map passes after the combined map, which keeps those files" with scenarios {
  with_tool(() => {
    write_two_tools_maps()
    write_file("third", "x -> r:\n    1:7:void m():11:17 -> k\n")
    expect run_command("compose first second -o both") == CommandResult {}
    input = "\tat r.k(SourceFile:4)\n\tat r.k(SourceFile:6)\n\tat w.run(SourceFile:3)\n"
    stdout = """
      \tat com.shop.Item.check(Stock.kt:7)
      \tat com.shop.Cart.pay(Models.kt:23)
      \tat com.shop.Cart.add(Models.kt:31)
      \tat com.shop.Main.run(Main.java:3)

      """

    expect run_command("restore -m both -m third", input: input) == CommandResult { stdout }
  })
}

test "a combined map keeps a Kotlin file that a stand-in hides, for an earlier map" with scenarios {
  with_tool(() => {
    write_file("first", pay_map)
    write_file("second", stand_in_map)
    write_file("third", map_text([
      "x -> r:",
      `# {"id":"sourceFile","fileName":"Models.kt"}`,
      "1:3:void m():11:13 -> k",
    ]))

    later = """
      # \{"id":"namemap.begin"}
      # \{"id":"namemap.renamed","class":"x"}
      # \{"id":"namemap.kotlinFile","class":"a.b","fileName":"Models.kt"}
      a.b -> r:
      # \{"id":"sourceFile","fileName":"SourceFile"}
          1:3:void a():1:3 -> k
          11:13:void a():1:3 -> m
      a.b -> x:
      # \{"id":"sourceFile","fileName":"SourceFile"}
          11:13:void a():1:3 -> m
      # \{"id":"namemap.end"}

      """
    expect run_command("compose second third") == CommandResult { stdout: later }

    write_file("later", later)
    expect run_command("restore -m first -m later", input: "\tat r.k(SourceFile:2)\n")
      == CommandResult { stdout: "\tat com.shop.Cart.pay(Models.kt:21)\n" }
  })
}

fn header_with_file(original: Str, short_name: Str, file: Str) -> Text {
  "{original} -> {short_name}:\n# \{\"id\":\"sourceFile\",\"fileName\":\"{file}\"}\n"
}

test "a combined map has first files and Kotlin files each in the order that they were found" {
  earlier = header_with_file("A", "a", "SourceFile") + header_with_file("B", "b", "SourceFile")
  later = header_with_file("b", "y", "B.kt") + header_with_file("a", "x", "A.kt")
  files = combined_files(read_maps([earlier, later]))
  expect files.first.keys() == ["A", "B"] and files.kotlin.keys() == ["B", "A"]
}

test "a Kotlin file that's written by hand counts whatever it's called, and is kept once" {
  by_hand = `# {"id":"namemap.kotlinFile","class":"a","fileName":"A.java"}` + "\n"
  second = by_hand + header_with_file("a", "x", "SourceFile")
  files = combined_files(read_maps(["A -> a:", second, header_with_file("x", "y", "A.kt")]))
  expect files.first.get("A") == "A.java" and files.kotlin.is_empty()
}

// The test below follows each of these classes through its tools.
const originals: List<Text> = ["Cart", "Item", "Main"]

// `file` is the one that the class should be shown with, going by the tools so far.
data Followed { original: Text, name: Text, file: Text? = none }

// Returns the tool's map. Tools reuse each other's short names, and may leave a class's name alone.
fn run_tool(edit classes: List<Followed>, edit rng: random.Rng, tool: Int) -> Mapping {
  var short_names: List<Text> = ["a", "b", "c", "d"], text = ""
  rng.shuffle(edit short_names)
  for at, edit class in classes {
    has_own_name = class.name == class.original
    short_name = if has_own_name and rng.below(3) == 0 { class.name } else { short_names[at] }
    text.add("{class.name} -> {short_name}:\n")
    class.name = short_name

    files: List<Text> = ["", "", "SourceFile", "T{tool}.kt.java", "T{tool}{at}.kt"]
    file = files[rng.below(files.size)]
    if file != "" {
      text.add("# \{\"id\":\"sourceFile\",\"fileName\":\"{file}\"}\n")
      if class.file is none and (has_own_name or file.ends_with(".kt")) { class.file = file }
    }

    // The first tool folds each class into Cart.
    if tool == 0 and at == 0 {
      for folded in reverse originals { text.add("  1:1:void {folded}.run():7 -> m\n") }
    }
  }

  read_map(text)
}

test "a class has its tools' first file that counts, whichever maps are combined" (seed: u64) {
  var rng = random.new(seed)
  var classes = originals.map(original => Followed { original, name: original })
  maps = List.filled_by(4, tool => run_tool(edit classes, edit rng, tool))
  crash = "at {classes[0].name}.m(SourceFile:1)\n"
  expected = classes.reversed().map(class => {
    "at {class.original}.run({class.file else "{class.original}.java"}:7)\n"
  })

  for first in 0..maps.size {
    for end in first + 1..=maps.size {
      grouped = maps[..first] + [saved(maps[first..end])] + maps[end..]
      expect restore_trace(grouped, crash).utf8_lossy() == expected.join("")
      expect restore_trace([saved(grouped)], crash).utf8_lossy() == expected.join("")
    }
  }

  nested = [maps[0], saved([maps[1], saved(maps[2..])])]
  expect restore_trace(nested, crash).utf8_lossy() == expected.join("")
}
