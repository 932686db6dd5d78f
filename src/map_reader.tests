import server/scenarios { CommandResult }
import ./lines { Line }
import ./main { restore_with, with_tool }

// Returns what `a.b` could mean at this line, in a map with these members of app.Main.
fn meanings(member_lines: [Str], line: Line) -> List<Text> {
  map = read_map("app.Main -> a:\n" + member_lines.map(each => "    {each}\n").join(""))
  method = map.method("a", "b") else return []
  method.candidates(line).map(chain => chain.map(call => call.symbol.name).join(" in "))
}

test "lines with one range are calls that were folded together" {
  expect meanings(["1:2:void log():7:8 -> b", "1:2:void run():20 -> b"], 1) == ["log in run"]
  expect meanings(["1:2:void log() -> b", "# why", "1:2:void run():20 -> b"], 1) == ["log in run"]
}

test "a caller needs no original line if the call that was folded into it has one" {
  call = "1:2:void log(){each(":7", ":7:7", ":7:8", ":0")} -> b"
  expect meanings([call, "1:2:void run() -> b"], 1) == ["log in run"]
}

test "a folded call is shown with a caller whose lines weren't changed" with scenarios {
  with_tool(() => {
    members = "    4:4:void com.shop.Item.check():7:7 -> a\n    4:4:void pay() -> a\n"
    stdout = "\tat com.shop.Item.check(Item.java:7)\n\tat com.shop.Cart.pay(Cart.java:4)\n"
    expect restore_with("com.shop.Cart -> a.b:\n{members}", "\tat a.b.a(SourceFile:4)\n")
      == CommandResult { stdout }
  })
}

test "overloads that share a range are separate candidates" {
  expect meanings(["1:2:void log() -> b", "1:2:void run() -> b"], 1) == ["log", "run"]
  expect meanings(["1:2:void log():7 -> b", "1:3:void run():20 -> b"], 1) == ["log", "run"]

  between = each(`# {"id":"namemap.alternative"}`, "1:2:void other():9 -> c", "int count -> b")
  expect meanings(["1:2:void log():7 -> b", between, "1:2:void run():20 -> b"], 1) == ["log", "run"]
}

test "classes, fields and source files, in a map that was saved on Windows" {
  map = read_map(
    [
      "\u{feff}# compiler: R8",
      `# {"id":"namemap.sourceFile","class":"app.Gone","fileName":"Gone.kt"}`,
      "app.Main -> a:",
      `# {"id":"sourceFile","fileName":"Main.kt"}`,
      "\tint count -> b",
      "",
      "app.Cart -> b:",
    ].join("\r\n")
  )

  expect map.original_class("a") == "app.Main"
  expect map.original_class("b") == "app.Cart"
  expect map.original_class("c") == "c"
  expect map.classes["a"].fields["b"].map(field => field.name) == ["count"]
  expect map.files.first.keys() == ["app.Gone", "app.Main"]
  expect map.files.first.values() == ["Gone.kt", "Main.kt"]
}

test "a damaged map is refused, with the line" {
  expect read_map("A -> a:\nB -> b") fails Malformed { line_number: 2, problem: :bad_header }
  expect read_map("A -> a:\n\n  int x") fails Malformed { line_number: 3, problem: :bad_member }
  expect read_map("  int x -> a") fails Malformed { line_number: 1, problem: :no_class }
  expect read_map("A -> a:\nB -> a:") fails Malformed { line_number: 2, problem: :repeated_class }
  expect read_map([u8(0xff)]) fails Malformed { line_number: 1, problem: :not_utf8 }
  expect read_map("A -> a:\n" + `# {"id":"sourceFile","fileName":"a\nb"}`) fails Malformed {
    line_number: 2,
    problem: :bad_file_name,
  }
}

test "a map's ids" {
  map = read_map("# build_id: 41\n#pg_map_id:9f3c01a\n# build_id: 41")
  expect map.build == "41" and map.map_id == "9f3c01a"
  expect read_map(each("# build_id:", "# build_id: 4 1")) fails Malformed {
    line_number: 1,
    problem: :bad_id,
  }

  expect read_map("# build_id: 41\n# build_id: 42") fails Malformed {
    line_number: 2,
    problem: :second_id,
  }
}

table Word | text: Str {
  plain    | "adds"
  at       | "at"
  dotted   | "shop.Cart"
  lambda   | "up$1"
  dash     | "-"
  accent   | "é"
}

test "a class's name may have spaces, in a header, a parameter or a member's own class" (
  first: Word,
  rest: List<Word>,
) {
  name = ([first] + rest).map(word => word.text).join(each(" ", "  "))
  map = read_map("{name} -> {name}:\n int {name}.count -> a\n int {name}.run(int, {name}[]) -> b")
  class = map.classes[name]
  expect class.original == name
  expect class.fields["a"] == [Field { class: name, name: "count", field_type: "int" }]

  symbol = class.methods["b"].owners[0].symbol
  expect symbol.class == name and symbol.name == "run" and symbol.parameters == "int,{name}[]"
}

test "a map with a Kotlin lambda's spaced name is read" with scenarios {
  with_tool(() => {
    map = "com.shop.CartTest$adds up$1 -> a.c:\n    1:3:void run():20:22 -> a\n"
    expect restore_with(map, "\tat a.c.a(SourceFile:2)\n")
      == CommandResult { stdout: "\tat com.shop.CartTest$adds up$1.run(CartTest.java:21)\n" }
  })
}

test "spaced names and a blank source file, between a begin and an end mark" with scenarios {
  with_tool(() => {
    map = """
      # \{"id":"namemap.begin"}
      # build_id: 4.2(41)
      com.shop.CartTest$adds up$1 -> a.c:
      # \{"id":"sourceFile","fileName":""}
          1:3:void run():20:22 -> a
      com.shop.CartTest$pays twice$1 -> com.shop.CartTest$pays twice$1:
          1:1:void com.shop.CartTest$adds up$1.run():22:22 -> b
          1:1:void go(com.shop.CartTest$adds up$1):50 -> b
      # \{"id":"namemap.end"}

      """
    input = """
      Build-Id: 4.2(41), phone 3 (Build-Id:4.2(41))
      \tat a.c.a(SourceFile:2)
      \tat com.shop.CartTest$pays twice$1.b(SourceFile:1)

      """
    stdout = """
      Build-Id: 4.2(41), phone 3 (Build-Id:4.2(41))
      \tat com.shop.CartTest$adds up$1.run(CartTest.java:21)
      \tat com.shop.CartTest$adds up$1.run(CartTest.java:22)
      \tat com.shop.CartTest$pays twice$1.go(CartTest.java:50)

      """

    expect restore_with(map, input) == CommandResult { stdout }
  })
}

test "a map with a blank source file is read as if that line weren't there" {
  file = each("", " ", "  ", `\t`, `\n`, "\u{a0}")
  blank = each(`# {"id":"sourceFile",`, `# {"id":"namemap.sourceFile","class":"A",`)
  above = "A -> a:\n" + each("", `# {"id":"sourceFile","fileName":"A.kt"}` + "\n")
  expect read_map("{above}{blank}\"fileName\":\"{file}\"}\n") == read_map(above)
}
