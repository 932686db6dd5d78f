import ./map_reader { read_map }
import ./map_writer { write_map }
import ./samples { begin_mark, end_mark, map_text, null_check, outline, outline_call, synthesized }

// Returns the notes on each entry of `a.b`, in a map with these lines below that class's header.
fn notes_on(lines: [Text]) -> List<List<Note>> {
  map = read_map("A -> a:\n" + map_text(lines))
  map.classes["a"].methods["b"].ranged.map(
    entry => entry.notes.map(each => each.value.list()) else []
  )
}

const folded = "1:1:void log():7 -> b"
const caller = "1:1:void run():20 -> b"
const alternative = `# {"id":"namemap.alternative"}`

test "a note on a method covers that method's ranges under that header and short name, and no others" {
  expect notes_on([
    "1:1:void run():5 -> b",
    "2:2:void run():6 -> b",
    synthesized,
    "3:3:void run(int):7 -> b",
    "4:4:void B.run():8 -> b",
    "5:5:void run():9 -> b",
    "5:5:void stop():10 -> b",
    "6:6:void log():11 -> b",
    "6:6:void run():12 -> b",
    "7:7:void stop():13 -> c",
    outline,
    "A -> d:",
    "7:7:void stop():13 -> b",
    outline,
  ]) == [[:synthesized], [:synthesized], [], [], [], [:synthesized]]
}

test "a method gets its note from a line that's folded in, or has no range" {
  expect notes_on([folded, outline, caller, "2:2:void log():8 -> b"]) == [[], [:outline]]
  expect notes_on([caller, "void run() -> b", outline]) == [[:outline]]
}

test "a note belongs to the entry of the line above, whichever of its calls that is" {
  other = "2:2:void run():21 -> b"
  between: Text = each("", "# why", synthesized.replace("r8.", ""))
  expect notes_on([folded, between, null_check(1), caller, other]) == [[:null_check(1)], []]
  expect notes_on([folded, caller, between, null_check(1), other]) == [[:null_check(1)], []]
  expect notes_on([folded, caller, alternative, null_check(1), caller]) == [[:null_check(1)], []]
}

test "a note is ignored below a header or a field, or if it has no entry or would leave no call" {
  note: Text = each(synthesized, outline, null_check(1), outline_call([(1, 2)]))
  ignored: List<Text> = each(
    ["int count -> b", note],
    ["A -> c:", note],
    ["void run() -> b", each(null_check(1), outline_call([(1, 2)]))],
    [null_check(each(0, 2, 3))],
  )

  text = map_text([note, "A -> a:", note, folded, caller] + ignored)
  expect read_map(text) == read_map(text.lines().filter(line => not line.has('#')).join("\n"))
}

test "several notes of one kind on an entry" {
  checks = [null_check(1), null_check(2), null_check(3), null_check(1)]
  expect notes_on([folded, folded, caller] + checks) == [[:null_check(2)]]
  expect notes_on([caller, outline_call([(1, 6)]), outline_call([(1, 8), (2, 7)])])
    == [[:outline_call(Map.of_pairs([(1, 6), (2, 7)]))]]
}

test "an entry that's split at an unknown line keeps its notes in both parts" {
  expect notes_on(["1:2:void log():0:1 -> b", "1:2:void run():9 -> b", null_check(1)])
    == [[:null_check(1)], [:null_check(1)]]
}

test "a map's notes are written as they were read" {
  notes: List<Text> = [synthesized, outline, null_check(1), outline_call([(2, 7), (1, 6)])]
  text = map_text(["A -> a:", "1:1:void log():7:7 -> b", caller] + notes)
  expect write_map(read_map(text)) == "{begin_mark}{text}{end_mark}"
}
