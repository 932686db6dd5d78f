// Runs the real main on a simulated machine. The tests here are of its arguments, input and output.
// Those of a rule are with that rule's other tests, and import the helpers below.
import server/scenarios {
  CommandResult, check_all_or_nothing, read_file, run_command, start_command, write_file,
}
import ./samples {
  build_41_map, crash, noted_crash, pay_map, restored_crash, first_map, later_noted_map, map_text,
  noted_map, null_check, second_map, synthesized,
}

// The machine starts with the files `first`, `second` and `crash`.
pub fn with_tool(scene: fn()) {
  files = [("first", first_map), ("second", second_map), ("crash", crash)]
  scenarios.run(main, autostart: false, files: files.map(x => (x.0, x.1.bytes)), scene)
}

pub fn refusal(exit_code: u8, message: Str) -> CommandResult {
  CommandResult { exit_code, stderr: "namemap: {message}\n" }
}

pub fn restore_with(map: Str, input: Str) -> CommandResult {
  write_file("m", map)
  run_command("restore -m m", input: input)
}

// Replaces `first` and `second` with maps of which the second gives files for renamed classes.
pub fn write_two_tools_maps() {
  write_file("first", map_text([
    "com.shop.Cart -> a.b:",
    "1:3:void pay():20:22 -> a",
    "4:4:void com.shop.Item.check():7:7 -> a",
    "4:4:void pay():23 -> a",
    "5:7:void add():30:32 -> a",
    "com.shop.Item -> a.c:",
    "com.shop.Till -> a.e:",
    `# {"id":"sourceFile","fileName":"Tills.kt"}`,
    "com.shop.Main -> a.f:",
  ]))
  write_file("second", map_text([
    "a.b -> x:",
    `# {"id":"sourceFile","fileName":"Models.kt"}`,
    "11:17:void a():1:7 -> m",
    "a.c -> y:",
    `# {"id":"sourceFile","fileName":"Stock.kt"}`,
    "a.e -> z:",
    `# {"id":"sourceFile","fileName":"Other.kt"}`,
    "a.f -> w:",
    `# {"id":"sourceFile","fileName":"SourceFile"}`,
  ]))
}

const example_files: [(Str, [u8])] = embed "../examples/"

test "the README's example" with scenarios {
  with_tool(() => {
    for (name, contents) in example_files { write_file("./{name}", contents) }
    expect run_command("compose first.map second.map -o both.map") == CommandResult {}
    expect run_command("restore -m both.map crash.txt").stdout == """
      Build-Id: shop-41
      com.shop.OutOfStock: the last one was sold
          at com.shop.Item.check(Item.java:7)
          at com.shop.Cart.add(Cart.kt:23)
          at com.shop.Main.onClick(Main.java:51)
          at android.view.View.performClick(View.java:7448)
          at com.shop.Main.onClick(Main.java) [candidate 1 of 2]
          at com.shop.Main.onKey(Main.java) [candidate 2 of 2]

      """
  })
}

test "the README's example of notes" with scenarios {
  with_tool(() => {
    for (name, contents) in example_files { write_file("./{name}", contents) }
    expect run_command("restore -m noted.map noted.txt").stdout == """
      java.lang.NullPointerException
          at com.shop.Cart.pay(Cart.java:23)
          at com.shop.Main.lambda$show$0(Main.java:51)
      Caused by: java.lang.Error
          at com.shop.Cart$$Outline0.m(Cart.java)
          at com.shop.Cart.pay(Cart.java:30)

      """
  })
}

test "restore reads a file or standard input" with scenarios {
  with_tool(() => {
    restored = CommandResult { stdout: restored_crash }
    expect run_command("restore -m first -m second crash") == restored
    expect run_command("restore -m first -m second", input: crash) == restored
    expect run_command("restore -m first -m second -", input: crash) == restored
  })
}

test "a combined map restores what its maps do" with scenarios {
  with_tool(() => {
    expect run_command("compose first second -o both") == CommandResult {}
    expect run_command("restore -m both crash") == CommandResult { stdout: restored_crash }
    expect read_file("both") == run_command("compose first second").stdout
  })
}

test "a map is never overwritten" with scenarios {
  with_tool(() => {
    expect run_command("compose first second -o ./second")
      == refusal(2, "./second is one of the maps to combine")
    expect read_file("second") == second_map
  })
}

test "a map that's refused leaves an earlier combined map as it was" with scenarios {
  with_tool(() => {
    write_file("both", "# last week's\n")
    write_file("cut", "{second_map}    1:2:void ru")
    write_file("bad", "{second_map}    1:2:void ru\n")
    (maps, exit_code) =
      each(("first cut", 2), ("first bad", 2), ("first gone", 2), ("second first", 1))
    result = run_command("compose {maps} -o both")
    expect result.exit_code == exit_code and result.stdout == ""
    expect read_file("both") == "# last week's\n"
  })
}

test "whatever fails, the combined map is saved whole or not at all" with scenarios {
  with_tool(() => check_all_or_nothing("compose first second -o both"))
}

test "output that can't be saved exits with 3" with scenarios {
  with_tool(() => {
    expect run_command("compose first -o gone/both")
      == refusal(3, "gone/both: no such file or folder")
  })
}

test "input that can't be used exits with 2" with scenarios {
  with_tool(() => {
    write_file("bad", "A -> a:\n    1:2:void ru\n")
    expect run_command("restore -m bad crash")
      == refusal(2, "bad:2: expected a member, such as `1:3:void run():10:12 -> a`")
    expect run_command("restore -m gone crash") == refusal(2, "gone: no such file or folder")
    expect run_command("restore -m first gone") == refusal(2, "gone: no such file or folder")
    expect run_command("restore crash").exit_code == 2
  })
}

test "a reader that goes away ends the tool with 141" with scenarios {
  with_tool(() => {
    process = start_command("restore -m first crash")
    process.close_output()
    expect process.wait_for_exit(1m) == 141
  })
}

test "a map with a Kotlin lambda's spaced name is read" with scenarios {
  with_tool(() => {
    map = "com.shop.CartTest$adds up$1 -> a.c:\n    1:3:void run():20:22 -> a\n"
    expect restore_with(map, "\tat a.c.a(SourceFile:2)\n")
      == CommandResult { stdout: "\tat com.shop.CartTest$adds up$1.run(CartTest.java:21)\n" }
  })
}

test "spaced names and a blank source file, in a combined map with its own marks" with scenarios {
  with_tool(() => {
    map = """
      # \{"id":"namemap.begin"}
      # build_id: 4.2(41)
      com.shop.CartTest$adds up$1 -> a.c:
      # \{"id":"sourceFile","fileName":""}
          1:3:void run():20:22 -> a
      com.shop.CartTest$pays twice$1 -> com.shop.CartTest$pays twice$1:
          1:1:void com.shop.CartTest$adds up$1.run():22:22 -> b
          1:1:void go(com.shop.CartTest$adds up$1):50 -> b
      # \{"id":"namemap.end"}

      """
    input = """
      Build-Id: 4.2(41), phone 3 (Build-Id:4.2(41))
      \tat a.c.a(SourceFile:2)
      \tat com.shop.CartTest$pays twice$1.b(SourceFile:1)

      """
    stdout = """
      Build-Id: 4.2(41), phone 3 (Build-Id:4.2(41))
      \tat com.shop.CartTest$adds up$1.run(CartTest.java:21)
      \tat com.shop.CartTest$adds up$1.run(CartTest.java:22)
      \tat com.shop.CartTest$pays twice$1.go(CartTest.java:50)

      """

    expect restore_with(map, input) == CommandResult { stdout }
  })
}

test "a script's stack stays as it is" with scenarios {
  with_tool(() => {
    script = "    at t.value (app.js:12:345)\n    at t.a(index.android.bundle:1:2)\n"
    map = "com.shop.Cart -> t:\n    1:3:void pay():20:22 -> a\n"
    expect restore_with(map, "{script}\tat t.a(com.shop:cart@@18.0.1:2)\n")
      == CommandResult { stdout: "{script}\tat com.shop.Cart.pay(Cart.java:21)\n" }
  })
}

test "a folded call is shown with a caller whose lines weren't changed" with scenarios {
  with_tool(() => {
    members = "    4:4:void com.shop.Item.check():7:7 -> a\n    4:4:void pay() -> a\n"
    stdout = "\tat com.shop.Item.check(Item.java:7)\n\tat com.shop.Cart.pay(Cart.java:4)\n"
    expect restore_with("com.shop.Cart -> a.b:\n{members}", "\tat a.b.a(SourceFile:4)\n")
      == CommandResult { stdout }
  })
}

test "joined traces are each restored, and keep their byte-order marks" with scenarios {
  with_tool(() => {
    input = """
      \u{feff}Build-Id: 41
      \tat a.b.a(S:2)
      \u{feff}a.d: sold out
      \tat a.b.a(S:3)
      \u{feff}\tat a.b.a(S:4)
      \u{feff}Build-Id: 41

      """
    stdout = """
      \u{feff}Build-Id: 41
      \tat com.shop.Cart.pay(Cart.java:21)
      \u{feff}com.shop.OutOfStock: sold out
      \tat com.shop.Cart.pay(Cart.java:22)
      \u{feff}\tat com.shop.Item.check(Item.java:7)
      \tat com.shop.Cart.pay(Cart.java:23)
      \u{feff}Build-Id: 41

      """

    expect restore_with(build_41_map, input) == CommandResult { stdout }
  })
}

test "a frame stays as it is if its method is garbled, unless the map lists it" with scenarios {
  with_tool(() => {
    input = """
      \tat a.b.&lt;init&gt;(S:2)
      \tat a.b.<init>(S:2)
      \tat a.b.a + 2(S:2)
      \tat a.b.a + 2 (S:2)
      \tat a.b.adds 1 + 2(S:2)
      \tat a.b.toString(S:9)

      """
    stdout = """
      \tat a.b.&lt;init&gt;(S:2)
      \tat com.shop.Cart.<init>(Cart.java:11)
      \tat a.b.a + 2(S:2)
      \tat a.b.a + 2 (S:2)
      \tat com.shop.Cart.adds 1 + 2(Cart.java:41)
      \tat com.shop.Cart.toString(Cart.java:9)

      """

    expect restore_with(build_41_map, input) == CommandResult { stdout }
  })
}
