// Tests `compose --stamp`, which gives a combined map its build id.
import shlex
import server/scenarios { CommandResult, read_file, run_command, write_file }
import ./annotations
import ./main { refusal, restore_with, with_tool }
import ./map_reader { read_map }
import ./map_writer { Name, spelled, write_map }
import ./mapping { Mapping }
import ./samples {
  begin_mark, crash, end_mark, first_map, later_noted_map, map_text, noted_crash, noted_map,
  null_check, pay_map, second_map,
}

const r8_comments = "# compiler: R8\n# pg_map_id: 5b46fdc\n"

test "a stamp goes right below the begin mark" with scenarios {
  with_tool(() => {
    write_file("only.map", r8_comments + pay_map)
    stdout = "{begin_mark}# build_id: shop-41\n# pg_map_id: 5b46fdc\n{pay_map}{end_mark}"
    expect run_command("compose only.map --stamp shop-41") == CommandResult { stdout }
  })
}

test "a stamp counts like an id that was written by hand" with scenarios {
  with_tool(() => {
    write_file(
      "first.map",
      r8_comments + map_text([
        "com.shop.Cart -> a.b:",
        `# {"id":"sourceFile","fileName":"Cart.kt"}`,
        "4:4:int com.shop.Item.price():7:7 -> a",
        "4:4:void pay():23 -> a",
        null_check(1),
      ]),
    )
    write_file("second.map", "a.b -> c:\n    9:9:void a():4:4 -> z\n")
    write_file("third.map", "c -> d:\n")
    expect run_command("compose first.map second.map --stamp '4.2(41)' -o both.map")
      == CommandResult {}
    expect run_command("compose both.map third.map --build '4.2(41)' -o all.map")
      == CommandResult {}

    input = "Build-Id: 4.2(41)\njava.lang.NullPointerException\n\tat c.z(SourceFile:9)\n"
    stdout = input.replace("c.z(SourceFile:9)", "com.shop.Cart.pay(Cart.kt:23)")
    map = each("both.map", "all.map")
    expect run_command("restore -m {map} --build '4.2(41)'", input: input)
      == CommandResult { stdout }
    expect run_command("restore -m {map}", input: input.replace("(41)", "(40)"))
      == refusal(1, "the trace is from build 4.2(40), not 4.2(41)")

    // The maps that went into it still have no id.
    expect run_command("restore -m first.map -m second.map --build '4.2(41)'", input: input)
      == refusal(
        1,
        "first.map: no map has a `# build_id:` line to show that it's from build 4.2(41)",
      )
  })
}

test "a stamp changes no other line, no map that's given and no restored trace" with scenarios {
  with_tool(() => {
    (first, second, trace) =
      each((first_map, second_map, crash), (noted_map(), later_noted_map(), noted_crash))
    write_file("first", first)
    write_file("second", second)
    expect run_command("compose first second -o both") == CommandResult {}
    maps = each("first", "first second", "both")
    plain = run_command("compose {maps}").stdout

    // The reader looks for some of these elsewhere in a map.
    id = each("41", "-4é", "namemap.step", `{"id":"namemap.end"}`, "#|", "build_id:41", "41,")
    command = "compose {maps} {shlex.join(["--stamp={id}"])}"
    stamped = "{begin_mark}# build_id: {id}\n{plain.trim_prefix(begin_mark)}"
    expect run_command(command) == CommandResult { stdout: stamped }
    expect run_command("{command} -o stamped") == CommandResult {}
    expect read_file("stamped") == stamped
    expect read_file("first") == first and read_file("second") == second

    input = "Build-Id: {id}\n{trace}"
    expect run_command("restore -m stamped", input: input)
      == CommandResult { stdout: restore_with(plain, input).stdout }
  })
}

test "a stamp that isn't one word is a wrong command line" with scenarios {
  with_tool(() => {
    id = each("shop 41", "", " ", " 41", "41 ", "4\t1", "41\n", "41\r", "41\nA->a:", "4\u{85}1")
    command = each("compose first second", "compose first second -o both", "compose gone")
    expect run_command("{command} --stamp {shlex.join([id])}")
      == refusal(2, "--stamp: has to be one word (see --help)")
    expect read_file("both") is none
  })
}

test "a text is an id just if a map that's stamped with it reads back the same" (
  any_text: Text,
  name: Name,
) {
  id = each(any_text, spelled(name))
  map = Mapping { ..read_map(first_map), build: id }
  read_back = read_map(write_map(map)) catch _ { Mapping {} }
  expect annotations.is_id(id) == (read_back == map)
}

test "maps are checked as they're given, whatever the stamp" with scenarios {
  with_tool(() => {
    write_file("first", pay_map)
    write_file("second", "a.b -> c:\n    5:7:void a():1:3 -> a\n")
    expect run_command("compose first second --build 41 --stamp 41")
      == refusal(1, "first: no map has a `# build_id:` line to show that it's from build 41")

    write_file("other", "# build_id: 41\norg.Other -> x:\n")
    expect run_command("compose first other --stamp 41") == refusal(
      1,
      "other: this map doesn't follow the one before it: they have no class in common",
    )
  })
}

test "a stamp may repeat the maps' id, but never replaces it" with scenarios {
  with_tool(() => {
    write_file("old", "# build_id: 41\n{second_map}")
    expect run_command("compose first second --stamp 41 -o stamped") == CommandResult {}
    (maps, refused) = each(("old", "old"), ("first old", "old"), ("stamped", "stamped"))
    command = "compose {maps} {each("", "--build 41")}"
    expect run_command("{command} --stamp 41")
      == CommandResult { stdout: run_command(command).stdout }
    expect run_command("{command} --stamp 42 {each("", "-o both")}")
      == refusal(1, "{refused}: this map is from build 41, not 42")
    expect read_file("both") is none
  })
}

test "restore has no stamp" with scenarios {
  with_tool(() => {
    expect run_command("restore -m first --stamp 41 crash")
      == refusal(2, "unknown option --stamp (see --help)")
  })
}
