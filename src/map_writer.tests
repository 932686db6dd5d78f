import ./compose { compose }
import ./helpers { combined_text, read_maps, saved }
import ./map_reader { read_map }
import ./samples { begin_mark, end_mark, first_map, second_map }

test "a map is written as it was read" {
  text = each(first_map, second_map)
  expect write_map(read_map(text)) == "{begin_mark}{text}{end_mark}"
}

test "a combined map" {
  earlier = """
    app.Log -> a:
    # \{"id":"sourceFile","fileName":"Log.kt"}
        1:2:void write():7:8 -> a
    app.Main -> b:
        void run() -> a
        void stop(int) -> a
    """
  later = """
    b -> a:
        5:6:void a.a():1:2 -> a
        5:6:void a():30 -> a
    """

  expect combined_text(read_maps([earlier, later])) == """
    # \{"id":"namemap.begin"}
    # \{"id":"namemap.renamed","class":"app.Log"}
    # \{"id":"namemap.renamed","class":"b"}
    # \{"id":"namemap.sourceFile","class":"app.Log","fileName":"Log.kt"}
    app.Main -> a:
        5:6:void app.Log.write():7:8 -> a
        5:6:void run():30 -> a
        # \{"id":"namemap.alternative"}
        5:6:void app.Log.write():7:8 -> a
        5:6:void stop(int):30 -> a
    app.Main -> b:
        void run() -> a
        void stop(int) -> a
    # \{"id":"namemap.end"}

    """
}

test "a space in a member's type is written as an underscore" {
  combined = compose([read_map("A b -> a:"), read_map("B -> b:\n a[] all -> c\n a like(a) -> d")])
  expect write_map(combined).contains("    A_b[] all -> c\n    A_b like(A b) -> d\n")
}

test "a combined map keeps the build's id, and the last map id" {
  combined = compose([read_map("# build_id: 41\n# pg_map_id: aa"), read_map("# pg_map_id: bb")])
  expect write_map(combined) == "{begin_mark}# build_id: 41\n# pg_map_id: bb\n{end_mark}"
  expect write_map(compose([combined, read_map("")])) == write_map(combined)
  expect write_map(compose([read_map(""), combined])) == write_map(combined)
}

// Parts of names that mean something in a map's text.
pub table NamePart | text: Str {
  letter           | "a"
  digit            | "1"
  dot              | "."
  space            | " "
  tab              | "\t"
  arrow            | "-> "
  bracket          | "[]"
  quote            | "\""
  accent           | "é"
  byte_order_mark  | "\u{feff}"
}

pub type Name = List<NamePart> where it.size <= 3

pub fn spelled(name: Name) -> Text { name.map(part => part.text).join("") }

// The combined map is proved right as it stands in memory, so saving it mustn't change it.
test "a map with odd names reads back as it was written" (name: Name) {
  odd = spelled(name)
  text = each(
    "# R8\n{odd} -> a:",
    "A -> {odd}:",
    "A -> a:\n void {odd}() -> a",
    "A -> a:\n void {odd}.run() -> a",
    "A -> a:\n 1:2:{odd} run({odd}):7 -> a",
    "A -> a:\n void run() -> {odd}a",
    "A -> a:\n {odd} count -> a",
    "A -> a:\n int {odd} -> a",
    "A -> a:\n int count -> {odd}a",
    "# build_id: {odd}",
  )

  map = read_map(text) catch _ { return }
  expect read_map(write_map(map)) == map
}

test "a class's odd name changes no member whose type it is, once the combined map is saved" (
  name: Name,
) {
  earlier = read_map("A{spelled(name)}1 -> a:") catch _ { return }
  later = read_map("B -> b:\n a[] count -> c\n a make(a) -> m\n 1:2:a a.find():7 -> n")
  class = saved([earlier, later]).classes["b"]
  original = earlier.original_class("a")
  expect class.fields["c"].map(field => "{field.class}.{field.name}") == ["B.count"]

  (make, find) = (class.methods["m"].owners[0].symbol, class.methods["n"].owners[0].symbol)
  expect make.class == "B" and make.name == "make" and make.parameters == original
  expect find.class == original and find.name == "find"
}
