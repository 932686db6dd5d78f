import server/scenarios { CommandResult, run_command, write_file }
import ./helpers { Blank, blank_text, read_maps }
import ./main { refusal, restore_with, with_tool }
import ./samples { build_41_map, crash, pay_map, restored_crash, second_map }

fn check_trace_text(map_texts: [Str], trace_text: Str) {
  check_build_marks(read_maps(map_texts), build_marks_in(trace_text))
}

test "marks are found behind a log's prefix, once each" {
  expect build_marks_in("I Lab: build-id: 41\r\n\tat a.b(r8-map-id-9f:1)\n\tat a.c(r8-map-id-9f)")
    == [BuildMark.build("41"), BuildMark.map_id("9f")]
  expect build_marks_in("\u{feff}Build-Id: 41") == [BuildMark.build("41")]
  expect build_marks_in("Build-Id:\n#00 pc 01 libc.so (BuildId: 7a)\n\tat a.b(SourceFile:1)")
    .is_empty()
}

test "a mark is found beside a frame, or beside another mark" {
  expect build_marks_in("Build-Id: 41 \tat a.b(SourceFile:1)") == [BuildMark.build("41")]
  expect build_marks_in("Build-Id: 42 Build-Id: 41")
    == [BuildMark.build("42"), BuildMark.build("41")]
  expect build_marks_in("\tat a.b(r8-map-id-9f:1) Build-Id: 41")
    == [BuildMark.map_id("9f"), BuildMark.build("41")]
}

test "every build that a trace names has to be the maps' own" {
  maps: List<Str> = ["", "# build_id: 41"]
  check_trace_text(maps, "Build-Id: 41")
  expect check_trace_text(maps, "Build-Id: 41\nBuild-Id: 412") fails ForeignBuildMark {
    mark: :build("412"),
    expected: "41",
  }
}

test "a frame's id has to be that of the last map that has one" {
  maps: List<Str> = ["# pg_map_id: aa", "# pg_map_id: bb", ""]
  check_trace_text(maps, "at a.b(r8-map-id-bb:1)\nat a.b(r8-map-id-bb07:1)")
  expect check_trace_text(maps, "at a.b(r8-map-id-aa:1)") fails ForeignBuildMark {
    mark: :map_id("aa"),
    expected: "bb",
  }
}

test "a build's id needs no blank before it" {
  expect build_marks_in("Build-Id:41\n\tat a.b(SourceFile:1)") == [BuildMark.build("41")]
  expect check_trace_text(["# build_id:42"], "I Lab: build-id:41") fails ForeignBuildMark {
    mark: :build("41"),
    expected: "42",
  }
}

test "a trace that's marked as a map would be is refused by every other build's map" (
  blanks: List<Blank>,
  own: u8,
  other: u8,
) {
  map = "# build_id:{blank_text(blanks)}{own}"
  start = each("", "I Lab: ") + each("Build-Id:", "build-id:", "BUILD-ID:") + blank_text(blanks)
  end = each("", "\r\n", " on phone 3")
  check_trace_text([map], "{start}{own}{end}")
  if other != own {
    expect check_trace_text([map], "{start}{other}{end}") fails ForeignBuildMark { .. }
  }
}

table IdPart | text: Str {
  four       | "4"
  two        | "2"
  dot        | "."
  dash       | "-"
  number     | "(41)"
  flavor     | "[beta]"
}

type Id = List<IdPart> where 1 <= it.size <= 3

fn id_text(id: Id) -> Text { id.map(part => part.text).join("") }

test "whatever punctuation is around a mark, just its own build's map accepts it" (
  own: Id,
  other: Id,
) {
  map = "# build_id: {id_text(own)}"
  start = "crashed" + each(" ", "(", "[", "\{", "\"", ",", ";") + each("Build-Id: ", "build-id:")
  end = each("", "\r\n", " on", ")", "]", "}", "\"", ",", ";") + each("", "\tphone 3")
  check_trace_text([map], "{start}{id_text(own)}{end}")
  if other != own {
    expect check_trace_text([map], "{start}{id_text(other)}{end}") fails ForeignBuildMark { .. }
  }
}

test "each of several marks in one word counts" (own: Id, other: Id) {
  map = "# build_id: {id_text(own)}"
  (ours, theirs) = ("Build-Id:{id_text(own)}", "Build-Id:{id_text(other)}")
  between = each(",", ";", ")(", "][", `","`, ",phone=3,")
  check_trace_text([map], [ours, ours, ours].join(between))
  if other != own {
    var all = [ours, ours, ours]
    all[each(0..3)] = theirs
    expect check_trace_text([map], all.join(between)) fails ForeignBuildMark { .. }
  }
}

test "no other character may stand before a label, or end an id" {
  byte = u8(each(33..127))
  next = Char(byte)
  expect build_marks_in("x{next}Build-Id: 41").is_empty() == not `([{",;`.has(byte)
  if not `)]}",;`.has(byte) {
    expect check_trace_text(["# build_id: 42"], "Build-Id: 42{next}") fails ForeignBuildMark { .. }
  }
}

test likely_id {
  "41],"      => "41"
  "4.2(41))," => "4.2(41)"
  `"41"`      => `"41"`
  "]"         => "]"
}

test "a trace from another build is refused" with scenarios {
  with_tool(() => {
    write_file("new", "# build_id: 42\n{second_map}")
    expect run_command("compose first new -o both") == CommandResult {}
    command = each("restore -m both", "restore -m first -m new")
    expect run_command(command, input: "{crash}Build-Id: 41\n")
      == refusal(1, "the trace is from build 41, not 42")
    expect run_command(command, input: "{crash}Build-Id: 42\n")
      == CommandResult { stdout: "{restored_crash}Build-Id: 42\n" }
  })
}

test "a frame from another R8 map is refused" with scenarios {
  with_tool(() => {
    write_file("new", "# pg_map_id: 9f3c\n{second_map}")
    expect run_command("compose first new -o both") == CommandResult {}
    command = each("restore -m both", "restore -m first -m new")
    expect run_command(command, input: "{crash}\tat os.Looper.loop(r8-map-id-9f3:1)\n")
      == refusal(1, "the trace is from R8 map 9f3, not 9f3c")
    expect run_command(command, input: crash.replace("SourceFile", "r8-map-id-9f3c01"))
      == CommandResult { stdout: restored_crash }
  })
}

test "a mark that can't be checked gets a warning" with scenarios {
  with_tool(() => {
    expect run_command("restore -m first", input: "Build-Id: 41\n") == CommandResult {
      stdout: "Build-Id: 41\n",
      stderr: "namemap: warning: the trace is from build 41, but no map has an id to compare with\n",
    }
  })
}

test "another build's mark in brackets refuses the trace" with scenarios {
  with_tool(() => {
    input = "Shop crashed [Build-Id: 41]\n\tat a.b.a(SourceFile:2)\n"
    expect restore_with("# build_id: 42\n{pay_map}", input)
      == refusal(1, "the trace is from build 41, not 42")
  })
}

test "the maps' own mark is accepted before a comma" with scenarios {
  with_tool(() => {
    mark = "Build-Id: 42, phone 3\n"
    expect restore_with("# build_id: 42\n{pay_map}", "{mark}\tat a.b.a(SourceFile:2)\n")
      == CommandResult { stdout: "{mark}\tat com.shop.Cart.pay(Cart.java:21)\n" }
  })
}

test "another build's trace is refused when saved traces are joined" with scenarios {
  with_tool(() => {
    input = "\u{feff}Build-Id: 41\n\tat a.b.a(S:2)\n\u{feff}Build-Id: 42\n\tat a.b.a(S:2)\n"
    expect restore_with(build_41_map, input) == refusal(1, "the trace is from build 42, not 41")
  })
}
