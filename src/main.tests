// Runs the real main on a simulated machine. The tests here are of its arguments, input and output.
// Those of a rule are with that rule's other tests, and import the helpers below.
import server/scenarios {
  CommandResult, check_all_or_nothing, read_file, run_command, start_command, write_file,
}
import ./samples { crash, first_map, map_text, pay_map, restored_crash, second_map, stand_in_map }

// The machine starts with the files `first`, `second` and `crash`.
pub fn with_tool(scene: fn()) {
  files = [("first", first_map), ("second", second_map), ("crash", crash)]
  scenarios.run(main, autostart: false, files: files.map(x => (x.0, x.1.bytes)), scene)
}

pub fn refusal(exit_code: u8, message: Str) -> CommandResult {
  CommandResult { exit_code, stderr: "namemap: {message}\n" }
}

pub fn restore_with(map: Str, input: Str) -> CommandResult {
  write_file("m", map)
  run_command("restore -m m", input: input)
}

// Replaces `first` and `second` with maps of which the second gives files for renamed classes.
pub fn write_two_tools_maps() {
  write_file("first", map_text([
    "com.shop.Cart -> a.b:",
    "1:3:void pay():20:22 -> a",
    "4:4:void com.shop.Item.check():7:7 -> a",
    "4:4:void pay():23 -> a",
    "5:7:void add():30:32 -> a",
    "com.shop.Item -> a.c:",
    "com.shop.Till -> a.e:",
    `# {"id":"sourceFile","fileName":"Tills.kt"}`,
    "com.shop.Main -> a.f:",
  ]))
  write_file("second", map_text([
    "a.b -> x:",
    `# {"id":"sourceFile","fileName":"Models.kt"}`,
    "11:17:void a():1:7 -> m",
    "a.c -> y:",
    `# {"id":"sourceFile","fileName":"Stock.kt"}`,
    "a.e -> z:",
    `# {"id":"sourceFile","fileName":"Other.kt"}`,
    "a.f -> w:",
    `# {"id":"sourceFile","fileName":"SourceFile"}`,
  ]))
}

const example_files: [(Str, [u8])] = embed "../examples/"

test "the README's example" with scenarios {
  with_tool(() => {
    for (name, contents) in example_files { write_file("./{name}", contents) }
    expect run_command("compose first.map second.map -o both.map") == CommandResult {}
    expect run_command("restore -m both.map crash.txt").stdout == """
      Build-Id: shop-41
      com.shop.OutOfStock: the last one was sold
          at com.shop.Item.check(Item.java:7)
          at com.shop.Cart.add(Cart.kt:23)
          at com.shop.Main.onClick(Main.java:51)
          at android.view.View.performClick(View.java:7448)
          at com.shop.Main.onClick(Main.java) [candidate 1 of 2]
          at com.shop.Main.onKey(Main.java) [candidate 2 of 2]

      """
  })
}

test "the README's example of notes" with scenarios {
  with_tool(() => {
    for (name, contents) in example_files { write_file("./{name}", contents) }
    expect run_command("restore -m noted.map noted.txt").stdout == """
      java.lang.NullPointerException
          at com.shop.Cart.pay(Cart.java:23)
          at com.shop.Main.lambda$show$0(Main.java:51)
      Caused by: java.lang.Error
          at com.shop.Cart$$Outline0.m(Cart.java)
          at com.shop.Cart.pay(Cart.java:30)

      """
  })
}

test "restore reads a file or standard input" with scenarios {
  with_tool(() => {
    restored = CommandResult { stdout: restored_crash }
    expect run_command("restore -m first -m second crash") == restored
    expect run_command("restore -m first -m second", input: crash) == restored
    expect run_command("restore -m first -m second -", input: crash) == restored
  })
}

test "a map is never overwritten" with scenarios {
  with_tool(() => {
    (first, second) = each((first_map, second_map), (pay_map, stand_in_map))
    write_file("first", first)
    write_file("second", second)
    expect run_command("compose first second -o ./second")
      == refusal(2, "./second is one of the maps to combine")
    expect read_file("second") == second
  })
}

test "a map that's refused leaves an earlier combined map as it was" with scenarios {
  with_tool(() => {
    write_file("both", "# last week's\n")
    write_file("cut", "{second_map}    1:2:void ru")
    write_file("bad", "{second_map}    1:2:void ru\n")
    (maps, exit_code) =
      each(("first cut", 2), ("first bad", 2), ("first gone", 2), ("second first", 1))
    result = run_command("compose {maps} -o both")
    expect result.exit_code == exit_code and result.stdout == ""
    expect read_file("both") == "# last week's\n"
  })
}

test "whatever fails, the combined map is saved whole or not at all" with scenarios {
  with_tool(() => check_all_or_nothing("compose first second -o both"))
}

test "output that can't be saved exits with 3" with scenarios {
  with_tool(() => {
    expect run_command("compose first -o gone/both")
      == refusal(3, "gone/both: no such file or folder")
  })
}

test "input that can't be used exits with 2" with scenarios {
  with_tool(() => {
    write_file("bad", "A -> a:\n    1:2:void ru\n")
    expect run_command("restore -m bad crash")
      == refusal(2, "bad:2: expected a member, such as `1:3:void run():10:12 -> a`")
    expect run_command("restore -m gone crash") == refusal(2, "gone: no such file or folder")
    expect run_command("restore -m first gone") == refusal(2, "gone: no such file or folder")
    expect run_command("restore crash").exit_code == 2
  })
}

test "a reader that goes away ends the tool with 141" with scenarios {
  with_tool(() => {
    process = start_command("restore -m first crash")
    process.close_output()
    expect process.wait_for_exit(1m) == 141
  })
}
