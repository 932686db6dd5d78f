import ./map_reader { read_map }
import ./mapping { steps_of }
import ./samples { map_text, null_check, outline, outline_call, synthesized }

fn stack_text(stack: Stack) -> Text {
  stack.map(call => call.method + (call.line.map(line => ":{line}") else "")).join(" in ")
}

// Takes the members of class `a` in each map, and restores frames of it that follow one another.
// Returns the candidates of the last.
fn below(members: [List<Text>], top: Cue, trace: [(Str, Line?)]) -> List<Text> {
  maps = members.map(lines => read_map("a -> a:\n" + map_text(lines)))
  steps = steps_of(maps)
  var restored = Restored { stacks: [], below: List.filled(steps.size, top) }
  for (method, line) in trace {
    restored = restore(steps, Frame { class: "a", method, line }, restored.below)
  }

  restored.stacks.map(stack_text)
}

const three_calls: List<Text> = [
  "1:1:void get():7 -> a",
  "1:1:void pay():20 -> a",
  "1:1:void bridge():30 -> a",
]

test "a null check leaves out the innermost calls, just below a null pointer" {
  map = three_calls + [null_check(1)]
  expect below([map], :null_pointer, [("a", 1)]) == ["pay:20 in bridge:30"]
  expect below([map], each(:other, :outline(1)), [("a", 1)]) == ["get:7 in pay:20 in bridge:30"]
  expect below([map], :null_pointer, [(each("a", "b"), 1), ("a", 1)])
    == ["get:7 in pay:20 in bridge:30"]
}

test "a generated caller is left out after that, unless it's alone" {
  map = three_calls + [synthesized]
  expect below([map], :other, [("a", 1)]) == ["get:7 in pay:20"]
  expect below([map + [null_check(1)]], :null_pointer, [("a", 1)]) == ["pay:20"]
  expect below([map + [null_check(2)]], :null_pointer, [("a", 1)]) == ["bridge:30"]
}

test "only the outermost call is left out for being generated" {
  map = three_calls.flat_map(line => [line, synthesized])
  expect below([map], :other, [("a", 1)]) == ["get:7 in pay:20"]
}

test "notes change nothing with no line, or one that no entry has" {
  map = three_calls + [synthesized, null_check(1), outline_call([(1, 1)])]
  cue: Cue = each(:other, :null_pointer, :outline(1))
  expect below([map], cue, [("a", each(none, 2))]) == ["bridge"]
}

test "candidates that become alike are shown once, in the order of what's shown" {
  map: List<Text> = [
    "1:1:void add():7 -> a",
    "1:1:void pay():20 -> a",
    null_check(1),
    "1:2:void pay(int):20 -> a",
    "1:3:void close():40 -> a",
  ]

  expect below([map], :other, [("a", 1)]) == ["add:7 in pay:20", "close:40", "pay:20"]
  expect below([map], :null_pointer, [("a", 1)]) == ["close:40", "pay:20"]
}

fn outlined() -> List<Text> {
  [
    "1:4:void shared():11:14 -> o",
    outline,
    "5:5:void pay():0 -> a",
    outline_call([(1, 6), (2, 7), (3, 99), (9, 6)]),
    "6:6:void pay():30 -> a",
    outline_call([(1, 7), (6, 7)]),
    "7:7:void get():12 -> a",
    "7:7:void add():31 -> a",
    "7:7:void bridge():0 -> a",
    synthesized,
    null_check(1),
  ]
}

test "an outline's line picks its caller's, with no further positions or null check" {
  top: Cue = each(:other, :null_pointer)
  expect below([outlined()], top, [("o", 1)]) == ["shared:11"]
  expect below([outlined()], top, [("o", 1), ("a", 5)]) == ["pay:30"]
  expect below([outlined()], top, [("o", 2), ("a", 5)]) == ["get:12 in add:31"]
  expect below([outlined()], top, [("o", 3), ("a", 5)]) == ["bridge", "pay"]
}

test "positions are only used right below one outline, at a line that they list" {
  (method, line): (Str, Line?) = each(("o", 4), ("o", 9), ("o", none), ("b", 1))
  expect below([outlined()], :other, [("o", 1), (method, line), ("a", 5)]) == ["pay"]

  other: Text = each("1:2:void other():1 -> o", "1:2:void shared(int):11 -> o")
  expect below([outlined() + [other]], :other, [("o", 1), ("a", 5)]) == ["pay"]
  expect below([outlined() + ["1:2:void shared():1 -> o"]], :other, [("o", 1), ("a", 5)]) == ["pay"]
}

test "outlines that would be shown as one candidate count as one" {
  map = outlined() + ["1:2:void shared(int):11 -> o", outline]
  expect below([map], :other, [("o", 1), ("a", 5)]) == ["pay:30"]
}

test "an outline that calls another is at its own line, before that's restored" {
  map = outlined()
    + ["8:8:void inner():0 -> o", outline, outline_call([(1, 2)])]
    + ["9:9:void pay():0 -> a", outline_call([(2, 7), (8, 6)])]
  expect below([map], :other, [("o", 1), ("o", 8)]) == ["shared:12"]
  expect below([map], :other, [("o", 1), ("o", 8), ("a", 9)]) == ["pay:30"]
}

test "a later tool may rename an outline, move its lines, or fold it into its caller" {
  later: List<Text> = [
    "11:14:void o():1:4 -> p",
    "15:15:void a():5 -> b",
    "21:22:void o():1:2 -> b",
    "21:22:void a():5 -> b",
  ]

  expect below([outlined(), later], :other, [("p", 11), ("b", 15)]) == ["pay:30"]
  expect below([outlined(), later], :other, [("b", 22)]) == ["shared:12 in get:12 in add:31"]
}

test "a frame that a later map gave several candidates is no outline's" {
  later: List<Text> = ["1:1:void o():1 -> p", "1:2:void o():2 -> p"]
  expect below([outlined(), later], :other, [("p", 1), ("a", 5)]) == ["pay"]
  expect below([outlined(), later], :other, [("p", 2), ("a", 5)]) == ["get:12 in add:31"]
}

test "an earlier map's null check only applies to the first call that the later one left" {
  later: List<Text> = ["1:1:void log():9 -> b", "1:1:void a():7 -> b"]
  expect below([outlined(), later], :null_pointer, [("b", 1)]) == ["log:9 in get:12 in add:31"]
  expect below([outlined(), later + [null_check(1)]], :null_pointer, [("b", 1)]) == ["add:31"]
}
