import server/scenarios { read_file, run_command, write_file }
import ./main { refusal, restore_with, with_tool }
import ./map_reader { read_map }
import ./map_writer { write_map }
import ./samples { begin_mark, end_mark, first_map, second_map, synthesized }

test "a map with neither mark is whole if it ends in a line feed" {
  check_whole(each(first_map, "\n", "A -> a:\r\n"))
  expect check_whole("") fails :empty
  expect check_whole(each("\u{feff}", "A -> a:", "A -> a:\r", "A -> a:\n ")) fails :no_line_feed
}

test "the marks count after an editor on Windows has saved the map" {
  start = "\u{feff}{begin_mark}{first_map}".replace("\n", "\r\n")
  check_whole(start + end_mark.replace("\n", "\r\n"))
  expect check_whole(start) fails :no_end_mark
}

test "each begin mark needs an end mark below it, whatever was added around them" {
  check_whole("# build_id: 41\n{begin_mark}{first_map}{end_mark}B -> b:\n")
  check_whole("{first_map}{end_mark}")

  above = each("# build_id: 41\n", end_mark, "{begin_mark}{end_mark}")
  expect check_whole("{above}{begin_mark}{first_map}") fails :no_end_mark
}

test "a map that's cut between a folded call and its caller is refused" with scenarios {
  with_tool(() => {
    map = "{begin_mark}com.shop.Cart -> a.b:\n    4:4:void com.shop.Item.check():7:7 -> a\n"
    expect restore_with(map, "\tat a.b.a(SourceFile:4)\n")
      == refusal(2, "m: this map was cut short: it has a begin mark with no end mark below it")
  })
}

test "a map that's empty, or lacks its last line feed, is refused" with scenarios {
  with_tool(() => {
    (map, reason) =
      each(("", "it's empty"), (second_map.trim_end(), "it doesn't end in a line feed"))

    write_file("cut", map)
    command =
      each("compose first cut", "compose first cut -o both", "restore -m first -m cut crash")
    expect run_command(command) == refusal(2, "cut: this map was cut short: {reason}")
    expect read_file("both") is none
  })
}

test "a combined map that's cut at any byte is refused" with scenarios {
  with_tool(() => {
    write_file("new", "# build_id: 4é\n{second_map}")
    if each(false, true) {
      write_file("first", first_map.replace("):23 -> a", "):23 -> a\n{synthesized}"))
    }

    whole = run_command("compose first new").stdout
    for size in 0..whole.size {
      write_file("cut", whole.bytes[..size])
      for command in ["compose cut", "restore -m cut crash"] {
        result = run_command(command)
        expect result.exit_code == 2 and result.stdout == ""
        expect result.stderr.starts_with("namemap: cut: this map was cut short")
      }
    }
  })
}

test "no id or file in a map can pass for its end mark" {
  mark = end_mark.trim()
  quoted = mark.replace(`"`, `\"`)
  map = each(
    "# build_id: {mark.replace(" ", "")}",
    "# pg_map_id: {mark.trim_prefix("# ")}",
    "A -> a:\n# \{\"id\":\"sourceFile\",\"fileName\":\"{quoted}\"}",
  )

  text = write_map(read_map(map))
  check_whole(text)
  for size in 0..text.size { expect check_whole(text.bytes[..size]) fails _ }
}
