// Tests what R8's notes do to a whole trace. Those of one frame are in noted_frames.tests, and
// those of reading a note are in notes.tests and placed_notes.tests.
import random
import server/scenarios { CommandResult, run_command, write_file }
import ./helpers { saved, without_file_names }
import ./main { restore_with, with_tool }
import ./map_reader { read_map }
import ./mapping { Mapping }
import ./model { Model, TraceLine }
import ./random_maps { MapCount, every_frame, maps_of, place_of, random_models }
import ./samples { later_noted_map, map_text, noted_crash, noted_map, null_check, synthesized }
import ./traces { restore_trace }

test "a lambda's generated caller is left out" with scenarios {
  with_tool(() => {
    input = """
      \tat a.l.run(SourceFile:2)
      \tat a.l.run(SourceFile:3)
      \tat a.l.run(SourceFile:4)
      \tat a.l.run(Unknown Source)

      """
    stdout = """
      \tat com.shop.Main.lambda$show$0(Main.java:52)
      \tat com.shop.Main.lambda$show$0(Main.java:54)
      \tat com.shop.Main$$Lambda0.run(R8$$SyntheticClass)
      \tat com.shop.Main$$Lambda0.run(R8$$SyntheticClass)

      """

    expect restore_with(noted_map(), input) == CommandResult { stdout }
  })
}

test "a null pointer isn't blamed on a call that never began" with scenarios {
  with_tool(() => {
    input = """
      E Shop: java.lang.NullPointerException: no item
      E Shop: \tat a.b.a(SourceFile:4)
      E Shop: \tat a.b.a(SourceFile:4)
      E Shop: Caused by: java.lang.RuntimeException: java.lang.NullPointerException
      E Shop: \tat a.b.a(SourceFile:4)
      E Shop: Caused by: java.lang.NullPointerException
      E Shop: \tat a.b.a(SourceFile:4)

      """
    stdout = """
      E Shop: java.lang.NullPointerException: no item
      E Shop: \tat com.shop.Cart.pay(Cart.kt:23)
      E Shop: \tat com.shop.Item.price(Item.java:7)
      E Shop: \tat com.shop.Cart.pay(Cart.kt:23)
      E Shop: Caused by: java.lang.RuntimeException: java.lang.NullPointerException
      E Shop: \tat com.shop.Item.price(Item.java:7)
      E Shop: \tat com.shop.Cart.pay(Cart.kt:23)
      E Shop: Caused by: java.lang.NullPointerException
      E Shop: \tat com.shop.Cart.pay(Cart.kt:23)

      """

    expect restore_with(noted_map(), input) == CommandResult { stdout }
  })
}

// Returns true if the frame below these lines loses the call that its null check is for.
fn is_null_checked(lines_above: Str, prefix: Str) -> Bool {
  crash = "{lines_above}{prefix}\tat a.b.a(SourceFile:4)"
  not restore_trace([read_map(noted_map())], crash).contains("Item.price")
}

test "a null pointer may follow a label or a log's prefix" {
  (early, late) = each(("", ""), ("E Shop: ", "E Shop: "), ("9:59:59 Shop: ", "10:00:00 Shop: "))
  label = each("", "Caused by: ", "\tSuppressed: ", `Exception in thread "main" `)
  message = each("", ": no item", ": a.b", ": at a.o.a(SourceFile:1)") + each("\n", "\r\n")
  expect is_null_checked("{early}{label}java.lang.NullPointerException{message}", late)
}

test "a null pointer may begin the trace after a byte-order mark, or have another prefix" {
  expect is_null_checked("\u{feff}java.lang.NullPointerException\n", each("", "E Shop: "))
  expect is_null_checked(
    "W: \tat b.c(D)\nW: Caused by: java.lang.NullPointerException\n",
    "E Shop: ",
  )
}

test "a null pointer doesn't count in a message, further up, or as part of a name" {
  log = each("", "E Shop: ")
  line = each(
    "java.lang.Error: %",
    "Caused by: a.b: %",
    "Caused by: java.lang.Error: Caused by: %",
    "caught %",
    "% was caught",
    "%s",
    "kotlin.%",
    "%\n",
    "%: two\n{log}lines",
    "%\n{log}\tat os.Looper.loop(Looper.java:7)",
  )

  expect not is_null_checked("{log}{line}\n".replace("%", "java.lang.NullPointerException"), log)
}

test "a crash in an outline has its caller's line" with scenarios {
  with_tool(() => {
    input = """
      \tat a.o.a(SourceFile:1)
      \tat a.b.a(SourceFile:5)
      \tat a.o.a(SourceFile:2)
      \tat a.b.a(SourceFile:5)
      \tat a.o.a(SourceFile:3)
      \tat a.b.a(SourceFile:5)
      \tat a.b.a(SourceFile:1)
      \tat a.b.a(SourceFile:5)
      \tat a.o.a(SourceFile:1)
      Caused by: java.lang.Error
      \tat a.b.a(SourceFile:5)

      """
    stdout = """
      \tat com.shop.Cart$$Outline0.m(R8$$SyntheticClass)
      \tat com.shop.Cart.pay(Cart.kt:30)
      \tat com.shop.Cart$$Outline0.m(R8$$SyntheticClass:1)
      \tat com.shop.Item.label(Item.java:12)
      \tat com.shop.Cart.pay(Cart.kt:31)
      \tat com.shop.Cart$$Outline0.m(R8$$SyntheticClass:2)
      \tat com.shop.Cart.pay(Cart.kt)
      \tat com.shop.Cart.pay(Cart.kt:20)
      \tat com.shop.Cart.pay(Cart.kt)
      \tat com.shop.Cart$$Outline0.m(R8$$SyntheticClass)
      Caused by: java.lang.Error
      \tat com.shop.Cart.pay(Cart.kt)

      """

    expect restore_with(noted_map(), input) == CommandResult { stdout }
  })
}

test "an outline's line is only used by the very next line" {
  log = each("", "E Shop: ")
  between = each("", "\n", "{log}\t... 1 more\n", "{log}\tat os.Looper.loop(Looper.java:1)\n")
  crash = "{log}\tat a.o.a (SourceFile:1)\r\n{between}{log}\tat a.b.a(SourceFile:5)"
  expect restore_trace([read_map(noted_map())], crash)
    .ends_with(if between == "" { "pay(Cart.kt:30)" } else { "pay(Cart.kt)" })
}

test "notes that can't be used are ignored, and the others apply in order" with scenarios {
  with_tool(() => {
    map = map_text([
      "com.shop.Cart -> a.b:",
      `# {"id":"sourceFile","fileName":"Cart.kt"}`,
      "1:1:int com.shop.Item.price():7:7 -> a",
      "1:1:void pay():21 -> a",
      null_check(2),
      "2:2:int com.shop.Item.price():7:7 -> a",
      "2:2:void pay():22 -> a",
      null_check(1).replace("(1)", "(x)"),
      "3:3:int com.shop.Item.price():7:7 -> a",
      "3:3:void pay():23 -> a",
      null_check(1).replace("NullPointerException", "Error"),
      "4:4:int com.shop.Item.price():7:7 -> a",
      "4:4:void pay():24 -> a",
      null_check(1),
      "4:5:void pay(int):24:25 -> a",
      "6:6:int com.shop.Item.price():7:7 -> a",
      "6:6:void pay():26 -> a",
      "6:6:void bridge():0 -> a",
      synthesized,
      null_check(2),
    ])

    input = """
      java.lang.NullPointerException
      \tat a.b.a(SourceFile:1)
      java.lang.NullPointerException
      \tat a.b.a(SourceFile:2)
      java.lang.Error
      \tat a.b.a(SourceFile:3)
      java.lang.NullPointerException
      \tat a.b.a(SourceFile:4)
      java.lang.NullPointerException
      \tat a.b.a(SourceFile:6)

      """
    stdout = """
      java.lang.NullPointerException
      \tat com.shop.Item.price(Item.java:7)
      \tat com.shop.Cart.pay(Cart.kt:21)
      java.lang.NullPointerException
      \tat com.shop.Item.price(Item.java:7)
      \tat com.shop.Cart.pay(Cart.kt:22)
      java.lang.Error
      \tat com.shop.Item.price(Item.java:7)
      \tat com.shop.Cart.pay(Cart.kt:23)
      java.lang.NullPointerException
      \tat com.shop.Cart.pay(Cart.kt:24)
      java.lang.NullPointerException
      \tat com.shop.Cart.bridge(Cart.kt)

      """

    expect restore_with(map, input) == CommandResult { stdout }
  })
}

const restored_with_notes = """
  java.lang.NullPointerException
  \tat com.shop.Cart.pay(Cart.kt:23)
  \tat com.shop.Main.lambda$show$0(Main.java:54)
  java.lang.Error
  \tat com.shop.Cart$$Outline0.m(R8$$SyntheticClass)
  \tat com.shop.Cart.pay(Cart.kt:30)
  java.lang.Error
  \tat com.shop.Cart$$Outline0.m(R8$$SyntheticClass:1)
  \tat com.shop.Item.label(Item.java:12)
  \tat com.shop.Cart.pay(Cart.kt:31)
  java.lang.Error
  \tat a.b$$Outline1.m(b.java)
  \tat com.shop.Cart.pay(Cart.kt:21)

  """

const restored_without_notes = """
  java.lang.NullPointerException
  \tat lib.Log.note(Log.java:9)
  \tat com.shop.Item.price(Item.java:7)
  \tat com.shop.Cart.pay(Cart.kt:23)
  \tat com.shop.Main.lambda$show$0(Main.java:54)
  \tat com.shop.Main$$Lambda0.run(R8$$SyntheticClass)
  java.lang.Error
  \tat com.shop.Cart$$Outline0.m(R8$$SyntheticClass)
  \tat com.shop.Cart.pay(Cart.kt)
  java.lang.Error
  \tat com.shop.Cart$$Outline0.m(R8$$SyntheticClass:1)
  \tat com.shop.Cart.pay(Cart.kt)
  java.lang.Error
  \tat a.b$$Outline1.m(b.java)
  \tat com.shop.Cart.pay(Cart.kt)

  """

test "both tools' notes are used or ignored, also through a combined map" with scenarios {
  with_tool(() => {
    write_file("first", noted_map())
    write_file("second", later_noted_map())
    expect run_command("compose first second -o both") == CommandResult {}
    expect run_command("compose both -o again") == CommandResult {}
    maps = each("-m first -m second", "-m both", "-m again")
    expect run_command("restore {maps}", input: noted_crash)
      == CommandResult { stdout: restored_with_notes }
    expect run_command("restore --ignore-notes {maps}", input: noted_crash)
      == CommandResult { stdout: restored_without_notes }
  })
}

// Any of the tools may have notes.
fn noted_models(seed: u64, count: MapCount) -> List<Model> {
  var rng = random.new(seed +% 1), models = random_models(seed, count)
  for edit each in models {
    if rng.below(4) > 0 { each.add_notes(edit rng) }
  }

  models
}

// Most frames are of methods that the last map lists, so that outlines often meet their callers.
fn random_trace(seed: u64, last_map: Mapping) -> List<TraceLine> {
  var rng = random.new(seed +% 2)
  all = every_frame()
  likely = all + all.flat_map(frame => {
    is_covered = frame.line is some(line)
      and last_map.method(frame.class, frame.method)?.covering(line).is_empty() == false
    List.filled(if is_covered { 10 } else { 0 }, frame)
  })

  List.filled_by(100, _ => match rng.below(10) {
    0 | 1 => TraceLine.null_pointer
    2 => TraceLine.other
    else => TraceLine.frame(Set.of([[place_of(likely[rng.below(likely.size)])]]))
  })
}

fn trace_text(trace: [TraceLine]) -> Text {
  var text = ""
  for line in trace {
    match line {
      :null_pointer => text.add("java.lang.NullPointerException\n")
      :other => text.add("java.lang.Error\n")
      :frame(candidates) => {
        sorted = candidates.keys().sorted_by(stack => {
          stack.map(call => (call.class, call.method, call.line else -1))
        })

        for at, stack in sorted {
          label = if sorted.size > 1 { " [candidate {at + 1} of {sorted.size}]" } else { "" }
          for call in stack {
            number = call.line.map(each => ":{each}") else ""
            text.add("\tat {call.class}.{call.method}(SourceFile{number}){label}\n")
          }
        }
      }
    }
  }

  text
}

test "notes do what the model says" (seed: u64, count: MapCount) {
  models = noted_models(seed, count)
  maps = maps_of(models)
  trace = random_trace(seed, maps[count - 1])
  expect without_file_names(restore_trace(maps, trace_text(trace)))
    == without_file_names(trace_text(model.trace_in_turn(models, trace)))
}

test "with notes or without, any neighbors may be combined, and combined again" (seed: u64) {
  maps = maps_of(noted_models(seed, 3))
  text = trace_text(random_trace(seed, maps[2]))
  earlier = [saved(maps[..2]), maps[2]]
  later = [maps[0], saved(maps[1..])]
  (earlier_again, later_again) = ([saved(earlier)], [saved(later)])
  for ignores_notes in [false, true] {
    expected = restore_trace(maps, text, ignores_notes)
    expect restore_trace(earlier, text, ignores_notes) == expected
    expect restore_trace(earlier_again, text, ignores_notes) == expected

    // If the later two go first, a class that was renamed and then renamed back can lose its file.
    restored = restore_trace(later, text, ignores_notes)
    expect without_file_names(restored) == without_file_names(expected)
    expect restore_trace(later_again, text, ignores_notes) == restored
  }
}

test "to ignore the notes is to delete them" (seed: u64, count: MapCount) {
  texts = noted_models(seed, count).map(each => each.map_text("Main.kt"))
  maps = texts.map(text => read_map(text))
  plain =
    texts.map(text => read_map(text.lines().filter(line => not line.contains(".r8.")).join("\n")))
  crash = trace_text(random_trace(seed, maps[count - 1]))
  expected = restore_trace(plain, crash)
  expect restore_trace(maps, crash, ignores_notes: true) == expected
  expect restore_trace([saved(maps)], crash, ignores_notes: true) == expected
}
