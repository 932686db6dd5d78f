// These tests run the real main on a simulated machine.
import shlex
import server/scenarios {
  CommandResult, check_all_or_nothing, read_file, run_command, start_command, write_file,
}
import ./samples {
  begin_mark, end_mark, first_map, later_noted_map, map_text, noted_map, null_check, second_map,
  synthesized,
}

const crash = "z: sold\n\tat x.m(SourceFile:1)\n"

const restored_crash = "com.shop.OutOfStock: sold\n"
  + "\tat com.shop.Item.check(Item.java:7)\n"
  + "\tat com.shop.Cart.add(Cart.kt:23)\n"

fn with_tool(scene: fn()) {
  files = [("first", first_map), ("second", second_map), ("crash", crash)]
  scenarios.run(main, autostart: false, files: files.map(x => (x.0, x.1.bytes)), scene)
}

fn refusal(exit_code: u8, message: Str) -> CommandResult {
  CommandResult { exit_code, stderr: "namemap: {message}\n" }
}

const example_files: [(Str, [u8])] = embed "../examples/"

test "the README's example" with scenarios {
  with_tool(() => {
    for (name, contents) in example_files { write_file("./{name}", contents) }
    expect run_command("compose first.map second.map -o both.map") == CommandResult {}
    expect run_command("restore -m both.map crash.txt").stdout == """
      Build-Id: shop-41
      com.shop.OutOfStock: the last one was sold
          at com.shop.Item.check(Item.java:7)
          at com.shop.Cart.add(Cart.kt:23)
          at com.shop.Main.onClick(Main.java:51)
          at android.view.View.performClick(View.java:7448)
          at com.shop.Main.onClick(Main.java) [candidate 1 of 2]
          at com.shop.Main.onKey(Main.java) [candidate 2 of 2]

      """
  })
}

test "the README's example of notes" with scenarios {
  with_tool(() => {
    for (name, contents) in example_files { write_file("./{name}", contents) }
    expect run_command("restore -m noted.map noted.txt").stdout == """
      java.lang.NullPointerException
          at com.shop.Cart.pay(Cart.java:23)
          at com.shop.Main.lambda$show$0(Main.java:51)
      Caused by: java.lang.Error
          at com.shop.Cart$$Outline0.m(Cart.java)
          at com.shop.Cart.pay(Cart.java:30)

      """
  })
}

test "restore reads a file or standard input" with scenarios {
  with_tool(() => {
    restored = CommandResult { stdout: restored_crash }
    expect run_command("restore -m first -m second crash") == restored
    expect run_command("restore -m first -m second", input: crash) == restored
    expect run_command("restore -m first -m second -", input: crash) == restored
  })
}

test "a combined map restores what its maps do" with scenarios {
  with_tool(() => {
    expect run_command("compose first second -o both") == CommandResult {}
    expect run_command("restore -m both crash") == CommandResult { stdout: restored_crash }
    expect read_file("both") == run_command("compose first second").stdout
  })
}

test "a map from another build is refused, and nothing is written" with scenarios {
  with_tool(() => {
    write_file("old", "# build_id: 41\n{first_map}")
    write_file("new", "# build_id: 42\n{second_map}")
    expect run_command(each("compose old new -o both", "restore -m old -m new crash"))
      == refusal(1, "new: this map is from build 42, not 41")
    expect read_file("both") is none
    expect run_command(each("compose old --build 42", "restore -m old --build 42 crash"))
      == refusal(1, "old: this map is from build 41, not 42")
    expect run_command("restore -m first -m new --build 42 crash").stdout == restored_crash
  })
}

test "a trace from another build is refused" with scenarios {
  with_tool(() => {
    write_file("new", "# build_id: 42\n{second_map}")
    expect run_command("compose first new -o both") == CommandResult {}
    command = each("restore -m both", "restore -m first -m new")
    expect run_command(command, input: "{crash}Build-Id: 41\n")
      == refusal(1, "the trace is from build 41, not 42")
    expect run_command(command, input: "{crash}Build-Id: 42\n")
      == CommandResult { stdout: "{restored_crash}Build-Id: 42\n" }
  })
}

test "a frame from another R8 map is refused" with scenarios {
  with_tool(() => {
    write_file("new", "# pg_map_id: 9f3c\n{second_map}")
    expect run_command("compose first new -o both") == CommandResult {}
    command = each("restore -m both", "restore -m first -m new")
    expect run_command(command, input: "{crash}\tat os.Looper.loop(r8-map-id-9f3:1)\n")
      == refusal(1, "the trace is from R8 map 9f3, not 9f3c")
    expect run_command(command, input: crash.replace("SourceFile", "r8-map-id-9f3c01"))
      == CommandResult { stdout: restored_crash }
  })
}

test "a mark that can't be checked gets a warning" with scenarios {
  with_tool(() => {
    expect run_command("restore -m first", input: "Build-Id: 41\n") == CommandResult {
      stdout: "Build-Id: 41\n",
      stderr: "namemap: warning: the trace is from build 41, but no map has an id to compare with\n",
    }
  })
}

test "a map is never overwritten" with scenarios {
  with_tool(() => {
    expect run_command("compose first second -o ./second")
      == refusal(2, "./second is one of the maps to combine")
    expect read_file("second") == second_map
  })
}

test "a map that's refused leaves an earlier combined map as it was" with scenarios {
  with_tool(() => {
    write_file("both", "# last week's\n")
    write_file("cut", "{second_map}    1:2:void ru")
    write_file("bad", "{second_map}    1:2:void ru\n")
    (maps, exit_code) =
      each(("first cut", 2), ("first bad", 2), ("first gone", 2), ("second first", 1))
    result = run_command("compose {maps} -o both")
    expect result.exit_code == exit_code and result.stdout == ""
    expect read_file("both") == "# last week's\n"
  })
}

test "whatever fails, the combined map is saved whole or not at all" with scenarios {
  with_tool(() => check_all_or_nothing("compose first second -o both"))
}

test "output that can't be saved exits with 3" with scenarios {
  with_tool(() => {
    expect run_command("compose first -o gone/both")
      == refusal(3, "gone/both: no such file or folder")
  })
}

test "input that can't be used exits with 2" with scenarios {
  with_tool(() => {
    write_file("bad", "A -> a:\n    1:2:void ru\n")
    expect run_command("restore -m bad crash")
      == refusal(2, "bad:2: expected a member, such as `1:3:void run():10:12 -> a`")
    expect run_command("restore -m gone crash") == refusal(2, "gone: no such file or folder")
    expect run_command("restore -m first gone") == refusal(2, "gone: no such file or folder")
    expect run_command("restore crash").exit_code == 2
  })
}

test "a reader that goes away ends the tool with 141" with scenarios {
  with_tool(() => {
    process = start_command("restore -m first crash")
    process.close_output()
    expect process.wait_for_exit(1m) == 141
  })
}

fn restore_with(map: Str, input: Str) -> CommandResult {
  write_file("m", map)
  run_command("restore -m m", input: input)
}

const pay_map = "com.shop.Cart -> a.b:\n    1:3:void pay():20:22 -> a\n"

test "another build's mark in brackets refuses the trace" with scenarios {
  with_tool(() => {
    input = "Shop crashed [Build-Id: 41]\n\tat a.b.a(SourceFile:2)\n"
    expect restore_with("# build_id: 42\n{pay_map}", input)
      == refusal(1, "the trace is from build 41, not 42")
  })
}

test "the maps' own mark is accepted before a comma" with scenarios {
  with_tool(() => {
    mark = "Build-Id: 42, phone 3\n"
    expect restore_with("# build_id: 42\n{pay_map}", "{mark}\tat a.b.a(SourceFile:2)\n")
      == CommandResult { stdout: "{mark}\tat com.shop.Cart.pay(Cart.java:21)\n" }
  })
}

test "a map that's cut between a folded call and its caller is refused" with scenarios {
  with_tool(() => {
    map = "{begin_mark}com.shop.Cart -> a.b:\n    4:4:void com.shop.Item.check():7:7 -> a\n"
    expect restore_with(map, "\tat a.b.a(SourceFile:4)\n")
      == refusal(2, "m: this map was cut short: it has a begin mark with no end mark below it")
  })
}

test "a map that's empty, or lacks its last line feed, is refused" with scenarios {
  with_tool(() => {
    (map, reason) =
      each(("", "it's empty"), (second_map.trim_end(), "it doesn't end in a line feed"))

    write_file("cut", map)
    command =
      each("compose first cut", "compose first cut -o both", "restore -m first -m cut crash")
    expect run_command(command) == refusal(2, "cut: this map was cut short: {reason}")
    expect read_file("both") is none
  })
}

test "a combined map that's cut at any byte is refused" with scenarios {
  with_tool(() => {
    write_file("new", "# build_id: 4é\n{second_map}")
    if each(false, true) {
      write_file("first", first_map.replace("):23 -> a", "):23 -> a\n{synthesized}"))
    }

    whole = run_command("compose first new").stdout
    for size in 0..whole.size {
      write_file("cut", whole.bytes[..size])
      for command in ["compose cut", "restore -m cut crash"] {
        result = run_command(command)
        expect result.exit_code == 2 and result.stdout == ""
        expect result.stderr.starts_with("namemap: cut: this map was cut short")
      }
    }
  })
}

test "a map with a Kotlin lambda's spaced name is read" with scenarios {
  with_tool(() => {
    map = "com.shop.CartTest$adds up$1 -> a.c:\n    1:3:void run():20:22 -> a\n"
    expect restore_with(map, "\tat a.c.a(SourceFile:2)\n")
      == CommandResult { stdout: "\tat com.shop.CartTest$adds up$1.run(CartTest.java:21)\n" }
  })
}

test "spaced names and a blank source file, in a combined map with its own marks" with scenarios {
  with_tool(() => {
    map = """
      # \{"id":"namemap.begin"}
      # build_id: 4.2(41)
      com.shop.CartTest$adds up$1 -> a.c:
      # \{"id":"sourceFile","fileName":""}
          1:3:void run():20:22 -> a
      com.shop.CartTest$pays twice$1 -> com.shop.CartTest$pays twice$1:
          1:1:void com.shop.CartTest$adds up$1.run():22:22 -> b
          1:1:void go(com.shop.CartTest$adds up$1):50 -> b
      # \{"id":"namemap.end"}

      """
    input = """
      Build-Id: 4.2(41), phone 3 (Build-Id:4.2(41))
      \tat a.c.a(SourceFile:2)
      \tat com.shop.CartTest$pays twice$1.b(SourceFile:1)

      """
    stdout = """
      Build-Id: 4.2(41), phone 3 (Build-Id:4.2(41))
      \tat com.shop.CartTest$adds up$1.run(CartTest.java:21)
      \tat com.shop.CartTest$adds up$1.run(CartTest.java:22)
      \tat com.shop.CartTest$pays twice$1.go(CartTest.java:50)

      """

    expect restore_with(map, input) == CommandResult { stdout }
  })
}

test "a script's stack stays as it is" with scenarios {
  with_tool(() => {
    script = "    at t.value (app.js:12:345)\n    at t.a(index.android.bundle:1:2)\n"
    map = "com.shop.Cart -> t:\n    1:3:void pay():20:22 -> a\n"
    expect restore_with(map, "{script}\tat t.a(com.shop:cart@@18.0.1:2)\n")
      == CommandResult { stdout: "{script}\tat com.shop.Cart.pay(Cart.java:21)\n" }
  })
}

test "a trace's Kotlin file is kept for the frame's own class" with scenarios {
  with_tool(() => {
    map = """
      com.shop.Cart -> a.b:
          1:3:void pay():20:22 -> a
          4:4:void com.shop.Item.check():7:7 -> a
          4:4:void pay():23 -> a
      com.shop.Till -> a.e:
      # \{"id":"sourceFile","fileName":"Tills.kt"}

      """
    input = """
      \tat a.b.a(Models.kt:2)
      \tat a.b.a(Models.kt:4)
      \tat a.b.a(b.java:1)
      \tat a.e.run(Models.kt:9)

      """
    stdout = """
      \tat com.shop.Cart.pay(Models.kt:21)
      \tat com.shop.Item.check(Item.java:7)
      \tat com.shop.Cart.pay(Models.kt:23)
      \tat com.shop.Cart.pay(Cart.java:20)
      \tat com.shop.Till.run(Tills.kt:9)

      """

    expect restore_with(map, input) == CommandResult { stdout }
  })
}

test "a map with an id isn't combined with an unrelated one that has none" with scenarios {
  with_tool(() => {
    write_file("first", "# build_id: 42\ncom.shop.Cart -> a.b:\n")
    write_file("second", "org.Other -> x:\n")
    expect run_command("compose first second") == refusal(
      1,
      "second: this map doesn't follow the one before it: they have no class in common",
    )
  })
}

test "a folded call is shown with a caller whose lines weren't changed" with scenarios {
  with_tool(() => {
    members = "    4:4:void com.shop.Item.check():7:7 -> a\n    4:4:void pay() -> a\n"
    stdout = "\tat com.shop.Item.check(Item.java:7)\n\tat com.shop.Cart.pay(Cart.java:4)\n"
    expect restore_with("com.shop.Cart -> a.b:\n{members}", "\tat a.b.a(SourceFile:4)\n")
      == CommandResult { stdout }
  })
}

test "frames right after a bracketed time are restored through three maps" with scenarios {
  with_tool(() => {
    write_file("first", pay_map)
    write_file("second", "a.b -> x:\n")
    write_file("third", "x -> y:\n")
    input = "[10:00:01] at a.b.a(SourceFile:2)\n[10:00:01] at y.a(SourceFile:3)\n"
    stdout = "[10:00:01] at com.shop.Cart.pay(Cart.java:21)\n"
      + "[10:00:01] at com.shop.Cart.pay(Cart.java:22)\n"
    expect run_command("restore -m first -m second -m third", input: input)
      == CommandResult { stdout }
  })
}

test "a lambda's generated caller is left out" with scenarios {
  with_tool(() => {
    input = """
      \tat a.l.run(SourceFile:2)
      \tat a.l.run(SourceFile:3)
      \tat a.l.run(SourceFile:4)
      \tat a.l.run(Unknown Source)

      """
    stdout = """
      \tat com.shop.Main.lambda$show$0(Main.java:52)
      \tat com.shop.Main.lambda$show$0(Main.java:54)
      \tat com.shop.Main$$Lambda0.run(R8$$SyntheticClass)
      \tat com.shop.Main$$Lambda0.run(R8$$SyntheticClass)

      """

    expect restore_with(noted_map(), input) == CommandResult { stdout }
  })
}

test "a null pointer isn't blamed on a call that never began" with scenarios {
  with_tool(() => {
    input = """
      E Shop: java.lang.NullPointerException: no item
      E Shop: \tat a.b.a(SourceFile:4)
      E Shop: \tat a.b.a(SourceFile:4)
      E Shop: Caused by: java.lang.RuntimeException: java.lang.NullPointerException
      E Shop: \tat a.b.a(SourceFile:4)
      E Shop: Caused by: java.lang.NullPointerException
      E Shop: \tat a.b.a(SourceFile:4)

      """
    stdout = """
      E Shop: java.lang.NullPointerException: no item
      E Shop: \tat com.shop.Cart.pay(Cart.kt:23)
      E Shop: \tat com.shop.Item.price(Item.java:7)
      E Shop: \tat com.shop.Cart.pay(Cart.kt:23)
      E Shop: Caused by: java.lang.RuntimeException: java.lang.NullPointerException
      E Shop: \tat com.shop.Item.price(Item.java:7)
      E Shop: \tat com.shop.Cart.pay(Cart.kt:23)
      E Shop: Caused by: java.lang.NullPointerException
      E Shop: \tat com.shop.Cart.pay(Cart.kt:23)

      """

    expect restore_with(noted_map(), input) == CommandResult { stdout }
  })
}

test "a crash in an outline has its caller's line" with scenarios {
  with_tool(() => {
    input = """
      \tat a.o.a(SourceFile:1)
      \tat a.b.a(SourceFile:5)
      \tat a.o.a(SourceFile:2)
      \tat a.b.a(SourceFile:5)
      \tat a.o.a(SourceFile:3)
      \tat a.b.a(SourceFile:5)
      \tat a.b.a(SourceFile:1)
      \tat a.b.a(SourceFile:5)
      \tat a.o.a(SourceFile:1)
      Caused by: java.lang.Error
      \tat a.b.a(SourceFile:5)

      """
    stdout = """
      \tat com.shop.Cart$$Outline0.m(R8$$SyntheticClass)
      \tat com.shop.Cart.pay(Cart.kt:30)
      \tat com.shop.Cart$$Outline0.m(R8$$SyntheticClass:1)
      \tat com.shop.Item.label(Item.java:12)
      \tat com.shop.Cart.pay(Cart.kt:31)
      \tat com.shop.Cart$$Outline0.m(R8$$SyntheticClass:2)
      \tat com.shop.Cart.pay(Cart.kt)
      \tat com.shop.Cart.pay(Cart.kt:20)
      \tat com.shop.Cart.pay(Cart.kt)
      \tat com.shop.Cart$$Outline0.m(R8$$SyntheticClass)
      Caused by: java.lang.Error
      \tat com.shop.Cart.pay(Cart.kt)

      """

    expect restore_with(noted_map(), input) == CommandResult { stdout }
  })
}

test "notes that can't be used are ignored, and the others apply in order" with scenarios {
  with_tool(() => {
    map = map_text([
      "com.shop.Cart -> a.b:",
      `# {"id":"sourceFile","fileName":"Cart.kt"}`,
      "1:1:int com.shop.Item.price():7:7 -> a",
      "1:1:void pay():21 -> a",
      null_check(2),
      "2:2:int com.shop.Item.price():7:7 -> a",
      "2:2:void pay():22 -> a",
      null_check(1).replace("(1)", "(x)"),
      "3:3:int com.shop.Item.price():7:7 -> a",
      "3:3:void pay():23 -> a",
      null_check(1).replace("NullPointerException", "Error"),
      "4:4:int com.shop.Item.price():7:7 -> a",
      "4:4:void pay():24 -> a",
      null_check(1),
      "4:5:void pay(int):24:25 -> a",
      "6:6:int com.shop.Item.price():7:7 -> a",
      "6:6:void pay():26 -> a",
      "6:6:void bridge():0 -> a",
      synthesized,
      null_check(2),
    ])

    input = """
      java.lang.NullPointerException
      \tat a.b.a(SourceFile:1)
      java.lang.NullPointerException
      \tat a.b.a(SourceFile:2)
      java.lang.Error
      \tat a.b.a(SourceFile:3)
      java.lang.NullPointerException
      \tat a.b.a(SourceFile:4)
      java.lang.NullPointerException
      \tat a.b.a(SourceFile:6)

      """
    stdout = """
      java.lang.NullPointerException
      \tat com.shop.Item.price(Item.java:7)
      \tat com.shop.Cart.pay(Cart.kt:21)
      java.lang.NullPointerException
      \tat com.shop.Item.price(Item.java:7)
      \tat com.shop.Cart.pay(Cart.kt:22)
      java.lang.Error
      \tat com.shop.Item.price(Item.java:7)
      \tat com.shop.Cart.pay(Cart.kt:23)
      java.lang.NullPointerException
      \tat com.shop.Cart.pay(Cart.kt:24)
      java.lang.NullPointerException
      \tat com.shop.Cart.bridge(Cart.kt)

      """

    expect restore_with(map, input) == CommandResult { stdout }
  })
}

const noted_crash = """
  java.lang.NullPointerException
  \tat x.m(SourceFile:21)
  \tat z.run(SourceFile:3)
  java.lang.Error
  \tat y.n(SourceFile:31)
  \tat x.m(SourceFile:15)
  java.lang.Error
  \tat x.m(SourceFile:20)
  java.lang.Error
  \tat w.n(SourceFile:1)
  \tat x.m(SourceFile:22)

  """

const restored_with_notes = """
  java.lang.NullPointerException
  \tat com.shop.Cart.pay(Cart.kt:23)
  \tat com.shop.Main.lambda$show$0(Main.java:54)
  java.lang.Error
  \tat com.shop.Cart$$Outline0.m(R8$$SyntheticClass)
  \tat com.shop.Cart.pay(Cart.kt:30)
  java.lang.Error
  \tat com.shop.Cart$$Outline0.m(R8$$SyntheticClass:1)
  \tat com.shop.Item.label(Item.java:12)
  \tat com.shop.Cart.pay(Cart.kt:31)
  java.lang.Error
  \tat a.b$$Outline1.m(b.java)
  \tat com.shop.Cart.pay(Cart.kt:21)

  """

const restored_without_notes = """
  java.lang.NullPointerException
  \tat lib.Log.note(Log.java:9)
  \tat com.shop.Item.price(Item.java:7)
  \tat com.shop.Cart.pay(Cart.kt:23)
  \tat com.shop.Main.lambda$show$0(Main.java:54)
  \tat com.shop.Main$$Lambda0.run(R8$$SyntheticClass)
  java.lang.Error
  \tat com.shop.Cart$$Outline0.m(R8$$SyntheticClass)
  \tat com.shop.Cart.pay(Cart.kt)
  java.lang.Error
  \tat com.shop.Cart$$Outline0.m(R8$$SyntheticClass:1)
  \tat com.shop.Cart.pay(Cart.kt)
  java.lang.Error
  \tat a.b$$Outline1.m(b.java)
  \tat com.shop.Cart.pay(Cart.kt)

  """

test "both tools' notes are used or ignored, also through a combined map" with scenarios {
  with_tool(() => {
    write_file("first", noted_map())
    write_file("second", later_noted_map())
    expect run_command("compose first second -o both") == CommandResult {}
    expect run_command("compose both -o again") == CommandResult {}
    maps = each("-m first -m second", "-m both", "-m again")
    expect run_command("restore {maps}", input: noted_crash)
      == CommandResult { stdout: restored_with_notes }
    expect run_command("restore --ignore-notes {maps}", input: noted_crash)
      == CommandResult { stdout: restored_without_notes }
  })
}

const r8_comments = "# compiler: R8\n# pg_map_id: 5b46fdc\n"

test "a stamp goes right below the begin mark" with scenarios {
  with_tool(() => {
    write_file("only.map", r8_comments + pay_map)
    stdout = "{begin_mark}# build_id: shop-41\n# pg_map_id: 5b46fdc\n{pay_map}{end_mark}"
    expect run_command("compose only.map --stamp shop-41") == CommandResult { stdout }
  })
}

test "a stamp counts like an id that was written by hand" with scenarios {
  with_tool(() => {
    write_file(
      "first.map",
      r8_comments + map_text([
        "com.shop.Cart -> a.b:",
        `# {"id":"sourceFile","fileName":"Cart.kt"}`,
        "4:4:int com.shop.Item.price():7:7 -> a",
        "4:4:void pay():23 -> a",
        null_check(1),
      ]),
    )
    write_file("second.map", "a.b -> c:\n    9:9:void a():4:4 -> z\n")
    write_file("third.map", "c -> d:\n")
    expect run_command("compose first.map second.map --stamp '4.2(41)' -o both.map")
      == CommandResult {}
    expect run_command("compose both.map third.map --build '4.2(41)' -o all.map")
      == CommandResult {}

    input = "Build-Id: 4.2(41)\njava.lang.NullPointerException\n\tat c.z(SourceFile:9)\n"
    stdout = input.replace("c.z(SourceFile:9)", "com.shop.Cart.pay(Cart.kt:23)")
    map = each("both.map", "all.map")
    expect run_command("restore -m {map} --build '4.2(41)'", input: input)
      == CommandResult { stdout }
    expect run_command("restore -m {map}", input: input.replace("(41)", "(40)"))
      == refusal(1, "the trace is from build 4.2(40), not 4.2(41)")

    // The maps that went into it still have no id.
    expect run_command("restore -m first.map -m second.map --build '4.2(41)'", input: input)
      == refusal(
        1,
        "first.map: no map has a `# build_id:` line to show that it's from build 4.2(41)",
      )
  })
}

test "a stamp changes no other line, no map that's given and no restored trace" with scenarios {
  with_tool(() => {
    (first, second, trace) =
      each((first_map, second_map, crash), (noted_map(), later_noted_map(), noted_crash))
    write_file("first", first)
    write_file("second", second)
    expect run_command("compose first second -o both") == CommandResult {}
    maps = each("first", "first second", "both")
    plain = run_command("compose {maps}").stdout

    // The reader looks for some of these elsewhere in a map.
    id = each("41", "-4é", "namemap.step", `{"id":"namemap.end"}`, "#|", "build_id:41", "41,")
    command = "compose {maps} {shlex.join(["--stamp={id}"])}"
    stamped = "{begin_mark}# build_id: {id}\n{plain.trim_prefix(begin_mark)}"
    expect run_command(command) == CommandResult { stdout: stamped }
    expect run_command("{command} -o stamped") == CommandResult {}
    expect read_file("stamped") == stamped
    expect read_file("first") == first and read_file("second") == second

    input = "Build-Id: {id}\n{trace}"
    expect run_command("restore -m stamped", input: input)
      == CommandResult { stdout: restore_with(plain, input).stdout }
  })
}

test "a stamp that isn't one word is a wrong command line" with scenarios {
  with_tool(() => {
    id = each("shop 41", "", " ", " 41", "41 ", "4\t1", "41\n", "41\r", "41\nA->a:", "4\u{85}1")
    command = each("compose first second", "compose first second -o both", "compose gone")
    expect run_command("{command} --stamp {shlex.join([id])}")
      == refusal(2, "--stamp: has to be one word (see --help)")
    expect read_file("both") is none
  })
}

test "maps are checked as they're given, whatever the stamp" with scenarios {
  with_tool(() => {
    write_file("first", pay_map)
    write_file("second", "a.b -> c:\n    5:7:void a():1:3 -> a\n")
    expect run_command("compose first second --build 41 --stamp 41")
      == refusal(1, "first: no map has a `# build_id:` line to show that it's from build 41")

    write_file("other", "# build_id: 41\norg.Other -> x:\n")
    expect run_command("compose first other --stamp 41") == refusal(
      1,
      "other: this map doesn't follow the one before it: they have no class in common",
    )
  })
}

test "a stamp may repeat the maps' id, but never replaces it" with scenarios {
  with_tool(() => {
    write_file("old", "# build_id: 41\n{second_map}")
    expect run_command("compose first second --stamp 41 -o stamped") == CommandResult {}
    (maps, refused) = each(("old", "old"), ("first old", "old"), ("stamped", "stamped"))
    command = "compose {maps} {each("", "--build 41")}"
    expect run_command("{command} --stamp 41")
      == CommandResult { stdout: run_command(command).stdout }
    expect run_command("{command} --stamp 42 {each("", "-o both")}")
      == refusal(1, "{refused}: this map is from build 41, not 42")
    expect read_file("both") is none
  })
}

test "restore has no stamp" with scenarios {
  with_tool(() => {
    expect run_command("restore -m first --stamp 41 crash")
      == refusal(2, "unknown option --stamp (see --help)")
  })
}

fn write_two_tools_maps() {
  write_file("first", map_text([
    "com.shop.Cart -> a.b:",
    "1:3:void pay():20:22 -> a",
    "4:4:void com.shop.Item.check():7:7 -> a",
    "4:4:void pay():23 -> a",
    "5:7:void add():30:32 -> a",
    "com.shop.Item -> a.c:",
    "com.shop.Till -> a.e:",
    `# {"id":"sourceFile","fileName":"Tills.kt"}`,
    "com.shop.Main -> a.f:",
  ]))
  write_file("second", map_text([
    "a.b -> x:",
    `# {"id":"sourceFile","fileName":"Models.kt"}`,
    "11:17:void a():1:7 -> m",
    "a.c -> y:",
    `# {"id":"sourceFile","fileName":"Stock.kt"}`,
    "a.e -> z:",
    `# {"id":"sourceFile","fileName":"Other.kt"}`,
    "a.f -> w:",
    `# {"id":"sourceFile","fileName":"SourceFile"}`,
  ]))
}

test "another build's second map is refused after the combined map too" with scenarios {
  with_tool(() => {
    write_two_tools_maps()
    write_file("other", "a.b -> q:\n    1:3:void a():5:7 -> m\n")
    expect run_command("compose first second -o both") == CommandResult {}
    command = each(
      "restore -m first -m second -m other",
      "restore -m both -m other",
      "compose both other",
      "compose both other -o all",
    )

    expect run_command(command, input: "\tat q.m(SourceFile:2)\n") == refusal(
      1,
      "other: this map doesn't follow an earlier one, whose tool had already renamed a.b",
    )
    expect read_file("all") is none
  })
}

const build_41_map = """
  # build_id: 41
  com.shop.Cart -> a.b:
      1:3:void pay():20:22 -> a
      4:4:void com.shop.Item.check():7:7 -> a
      4:4:void pay():23 -> a
      1:3:void <init>():10:12 -> <init>
      1:2:void adds 1 + 2():40:41 -> adds 1 + 2
  com.shop.OutOfStock -> a.d:
  com.shop.Wallet -> E:

  """

test "another build's trace is refused when saved traces are joined" with scenarios {
  with_tool(() => {
    input = "\u{feff}Build-Id: 41\n\tat a.b.a(S:2)\n\u{feff}Build-Id: 42\n\tat a.b.a(S:2)\n"
    expect restore_with(build_41_map, input) == refusal(1, "the trace is from build 42, not 41")
  })
}

test "joined traces are each restored, and keep their byte-order marks" with scenarios {
  with_tool(() => {
    input = """
      \u{feff}Build-Id: 41
      \tat a.b.a(S:2)
      \u{feff}a.d: sold out
      \tat a.b.a(S:3)
      \u{feff}\tat a.b.a(S:4)
      \u{feff}Build-Id: 41

      """
    stdout = """
      \u{feff}Build-Id: 41
      \tat com.shop.Cart.pay(Cart.java:21)
      \u{feff}com.shop.OutOfStock: sold out
      \tat com.shop.Cart.pay(Cart.java:22)
      \u{feff}\tat com.shop.Item.check(Item.java:7)
      \tat com.shop.Cart.pay(Cart.java:23)
      \u{feff}Build-Id: 41

      """

    expect restore_with(build_41_map, input) == CommandResult { stdout }
  })
}

test "a later map's Kotlin file counts for a class that the first tool renamed" with scenarios {
  with_tool(() => {
    write_two_tools_maps()
    expect run_command("compose first second -o both") == CommandResult {}
    input = """
      \tat x.m(SourceFile:12)
      \tat x.m(SourceFile:14)
      \tat z.run(SourceFile:9)
      \tat w.run(SourceFile:3)

      """
    stdout = """
      \tat com.shop.Cart.pay(Models.kt:21)
      \tat com.shop.Item.check(Stock.kt:7)
      \tat com.shop.Cart.pay(Models.kt:23)
      \tat com.shop.Till.run(Tills.kt:9)
      \tat com.shop.Main.run(Main.java:3)

      """

    expect run_command("restore {each("-m first -m second", "-m both")}", input: input)
      == CommandResult { stdout }
  })
}

test "a true third map passes after the combined map, which keeps those files" with scenarios {
  with_tool(() => {
    write_two_tools_maps()
    write_file("third", "x -> r:\n    1:7:void m():11:17 -> k\n")
    expect run_command("compose first second -o both") == CommandResult {}
    input = "\tat r.k(SourceFile:4)\n\tat r.k(SourceFile:6)\n\tat w.run(SourceFile:3)\n"
    stdout = """
      \tat com.shop.Item.check(Stock.kt:7)
      \tat com.shop.Cart.pay(Models.kt:23)
      \tat com.shop.Cart.add(Models.kt:31)
      \tat com.shop.Main.run(Main.java:3)

      """

    expect run_command("restore -m both -m third", input: input) == CommandResult { stdout }
  })
}

test "a log's prefix stays, though it's a class's short name" with scenarios {
  with_tool(() => {
    input = """
      E: java.lang.IllegalStateException: empty
      E: \tat a.b.a(S:2)
      E: Caused by: E: gone
      E: \t... 3 more
      a.b: starting
      a.b: a.d: sold out
      a.b: \tat a.b.a(S:3)
      a.b: \t... 3 more
      a.b: done
      E: no prefix
      \tat a.b.a(S:1)

      """
    stdout = """
      E: java.lang.IllegalStateException: empty
      E: \tat com.shop.Cart.pay(Cart.java:21)
      E: Caused by: com.shop.Wallet: gone
      E: \t... 3 more
      a.b: starting
      a.b: com.shop.OutOfStock: sold out
      a.b: \tat com.shop.Cart.pay(Cart.java:22)
      a.b: \t... 3 more
      a.b: done
      com.shop.Wallet: no prefix
      \tat com.shop.Cart.pay(Cart.java:20)

      """

    expect restore_with(build_41_map, input) == CommandResult { stdout }
  })
}

test "a frame stays as it is if its method is garbled, unless the map lists it" with scenarios {
  with_tool(() => {
    input = """
      \tat a.b.&lt;init&gt;(S:2)
      \tat a.b.<init>(S:2)
      \tat a.b.a + 2(S:2)
      \tat a.b.a + 2 (S:2)
      \tat a.b.adds 1 + 2(S:2)
      \tat a.b.toString(S:9)

      """
    stdout = """
      \tat a.b.&lt;init&gt;(S:2)
      \tat com.shop.Cart.<init>(Cart.java:11)
      \tat a.b.a + 2(S:2)
      \tat a.b.a + 2 (S:2)
      \tat com.shop.Cart.adds 1 + 2(Cart.java:41)
      \tat com.shop.Cart.toString(Cart.java:9)

      """

    expect restore_with(build_41_map, input) == CommandResult { stdout }
  })
}
