import server/scenarios { CommandResult }
import ./compose { compose }
import ./helpers { combined_text, read_maps, saved }
import ./main { restore_with, with_tool }
import ./map_reader { Malformed, read_map }
import ./samples {
  begin_mark, end_mark, first_map, later_noted_map, map_text, noted_map, second_map, synthesized,
}
import ./traces { restore_trace }

test "a map is written as it was read" {
  text = each(first_map, second_map)
  expect write_map(read_map(text)) == "{begin_mark}{text}{end_mark}"
}

test "a combined map" {
  earlier = """
    app.Log -> a:
    # \{"id":"sourceFile","fileName":"Log.kt"}
        1:2:void write():7:8 -> a
    app.Main -> b:
        void run() -> a
        void stop(int) -> a
    """
  later = """
    b -> a:
        5:6:void a.a():1:2 -> a
        5:6:void a():30 -> a
    """

  expect combined_text(read_maps([earlier, later])) == """
    # \{"id":"namemap.begin"}
    # \{"id":"namemap.renamed","class":"app.Log"}
    # \{"id":"namemap.renamed","class":"b"}
    # \{"id":"namemap.sourceFile","class":"app.Log","fileName":"Log.kt"}
    app.Main -> a:
        5:6:void app.Log.write():7:8 -> a
        5:6:void run():30 -> a
        # \{"id":"namemap.alternative"}
        5:6:void app.Log.write():7:8 -> a
        5:6:void stop(int):30 -> a
    app.Main -> b:
        void run() -> a
        void stop(int) -> a
    # \{"id":"namemap.end"}

    """
}

test "a space in a member's type is written as an underscore" {
  combined = compose([read_map("A b -> a:"), read_map("B -> b:\n a[] all -> c\n a like(a) -> d")])
  expect write_map(combined).contains("    A_b[] all -> c\n    A_b like(A b) -> d\n")
}

test "a combined map keeps the build's id, and the last map id" {
  combined = compose([read_map("# build_id: 41\n# pg_map_id: aa"), read_map("# pg_map_id: bb")])
  expect write_map(combined) == "{begin_mark}# build_id: 41\n# pg_map_id: bb\n{end_mark}"
  expect write_map(compose([combined, read_map("")])) == write_map(combined)
  expect write_map(compose([read_map(""), combined])) == write_map(combined)
}

// Parts of names that mean something in a map's text.
pub table NamePart | text: Str {
  letter           | "a"
  digit            | "1"
  dot              | "."
  space            | " "
  tab              | "\t"
  arrow            | "-> "
  bracket          | "[]"
  quote            | "\""
  accent           | "é"
  byte_order_mark  | "\u{feff}"
}

pub type Name = List<NamePart> where it.size <= 3

pub fn spelled(name: Name) -> Text { name.map(part => part.text).join("") }

// The combined map is proved right as it stands in memory, so saving it mustn't change it.
test "a map with odd names reads back as it was written" (name: Name) {
  odd = spelled(name)
  text = each(
    "# R8\n{odd} -> a:",
    "A -> {odd}:",
    "A -> a:\n void {odd}() -> a",
    "A -> a:\n void {odd}.run() -> a",
    "A -> a:\n 1:2:{odd} run({odd}):7 -> a",
    "A -> a:\n void run() -> {odd}a",
    "A -> a:\n {odd} count -> a",
    "A -> a:\n int {odd} -> a",
    "A -> a:\n int count -> {odd}a",
    "# build_id: {odd}",
  )

  map = read_map(text) catch _ { return }
  expect read_map(write_map(map)) == map
}

test "a class's odd name changes no member whose type it is, once the combined map is saved" (
  name: Name,
) {
  earlier = read_map("A{spelled(name)}1 -> a:") catch _ { return }
  later = read_map("B -> b:\n a[] count -> c\n a make(a) -> m\n 1:2:a a.find():7 -> n")
  class = saved([earlier, later]).classes["b"]
  original = earlier.original_class("a")
  expect class.fields["c"].map(field => "{field.class}.{field.name}") == ["B.count"]

  (make, find) = (class.methods["m"].owners[0].symbol, class.methods["n"].owners[0].symbol)
  expect make.class == "B" and make.name == "make" and make.parameters == original
  expect find.class == original and find.name == "find"
}

fn lambda_map() -> Text {
  map_text([
    "A -> a:",
    "int count -> c",
    "1:1:void log():7:7 -> b",
    "1:1:void run():9 -> b",
    synthesized,
  ])
}

test "a combined map with notes keeps each map's methods in its comments" {
  expect combined_text(read_maps([lambda_map(), "a -> x:"])) == """
    # \{"id":"namemap.begin"}
    # \{"id":"namemap.renamed","class":"a"}
    A -> x:
        int count -> c
        1:1:void log():7:7 -> b
        1:1:void run():9 -> b
    A -> a:
        int count -> c
        1:1:void log():7:7 -> b
        1:1:void run():9 -> b
    # \{"id":"namemap.step"}
    #| A -> a:
    #|     1:1:void log():7:7 -> b
    #|     1:1:void run():9 -> b
    #|     # \{"id":"com.android.tools.r8.synthesized"}
    # \{"id":"namemap.step"}
    #| a -> x:
    # \{"id":"namemap.end"}

    """
}

test "a combined map's notes are read after it's saved on Windows, or has lines added around it" {
  text =
    combined_text(read_maps([noted_map(), later_noted_map()])).replace("\n", each("\n", "\r\n"))
  added =
    each(lambda_map(), combined_text(read_maps([lambda_map(), "a -> q:"]))) + "#| no step's line\n"
  map = read_map(each(added + text, text + added))
  expect restore_trace([map], "at z.run(:3)\nat a.b(:1)")
    == "at com.shop.Main.lambda$show$0(Main.java:54)\nat A.log(A.java:7)".bytes
}

test "a class that's added to a combined map isn't mistaken for one of its steps' classes" {
  text = combined_text(read_maps([lambda_map(), "a -> x:"])) + "x -> A:\n    void stop() -> log\n"
  map = read_map(
    each(text, combined_text(read_maps([text])), combined_text(read_maps([text, "y -> y:"])))
  )
  expect restore_trace([map], "at x.b(:1)\nat A.log(:1)")
    == "at A.log(A.java:7)\nat x.stop(x.java:1)".bytes
}

test "the command restores a class that's added below a combined map, and its steps'"
    with scenarios {
  with_tool(() => {
    map = """
      # \{"id":"namemap.begin"}
      # \{"id":"namemap.renamed","class":"a"}
      A -> x:
          1:1:void log():7:7 -> b
          1:1:void run():9 -> b
      A -> a:
          1:1:void log():7:7 -> b
          1:1:void run():9 -> b
      # \{"id":"namemap.step"}
      #| A -> a:
      #|     1:1:void log():7:7 -> b
      #|     1:1:void run():9 -> b
      #|     # \{"id":"com.android.tools.r8.synthesized"}
      # \{"id":"namemap.step"}
      #| a -> x:
      # \{"id":"namemap.end"}
      x -> A:
          void stop() -> log

      """

    expect restore_with(map, "\tat x.b(S:1)\n\tat A.log(S:1)\n")
      == CommandResult { stdout: "\tat A.log(A.java:7)\n\tat x.stop(x.java:1)\n" }
  })
}

test "a combined map whose step can't be read is refused, with the line" {
  text = combined_text(read_maps([lambda_map(), "a -> x:"])).replace("#| a -> x:", "#| a -> x")
  expect read_map(text) fails Malformed { line_number: 17, problem: :bad_header }
}
