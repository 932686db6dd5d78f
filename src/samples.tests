// Maps and traces that the tests of several modules use, and the lines that go around a combined
// map.

pub const begin_mark = `# {"id":"namemap.begin"}` + "\n"
pub const end_mark = `# {"id":"namemap.end"}` + "\n"

// The maps of two tools that ran on one small app.
pub const first_map = """
  com.shop.Cart -> a.a:
  # \{"id":"sourceFile","fileName":"Cart.kt"}
      com.shop.Item[] items -> a
      1:3:void add(com.shop.Item):20:22 -> a
      4:4:void com.shop.Item.check():7:7 -> a
      4:4:void add(com.shop.Item):23 -> a
      5:6:int total():40:41 -> a
  com.shop.Item -> a.b:
      1:2:int price():12:13 -> a
  com.shop.Main -> com.shop.Main:
      1:2:void onClick():50:51 -> b
  com.shop.OutOfStock -> a.c:

  """

pub const second_map = """
  a.a -> x:
      a.b[] a -> f
      1:1:void a(a.b):4:4 -> m
  a.b -> y:
      1:2:int a():1:2 -> m
  a.c -> z:
  com.shop.Main -> com.shop.Main:
      7:9:void a.a.a(a.b):2:4 -> c
      7:9:void b():2 -> c

  """

// A crash of that app, and what those maps make of it.
pub const crash = "z: sold\n\tat x.m(SourceFile:1)\n"

pub const restored_crash = "com.shop.OutOfStock: sold\n"
  + "\tat com.shop.Item.check(Item.java:7)\n"
  + "\tat com.shop.Cart.add(Cart.kt:23)\n"

pub const pay_map = "com.shop.Cart -> a.b:\n    1:3:void pay():20:22 -> a\n"

// The map of a second tool that ran after that of `pay_map`, and only saw a stand-in for the file.
pub const stand_in_map = """
  a.b -> x:
  # \{"id":"sourceFile","fileName":"SourceFile"}
      11:13:void a():1:3 -> m

  """

pub const shop_map = """
  com.shop.Cart -> a.b:
      1:3:void pay():20:22 -> a
      4:4:void com.shop.Item.check():7:7 -> a
      4:4:void pay():23 -> a
      5:6:void total():40:41 -> a
      1:1:void adds up():60:60 -> my test
  com.shop.OutOfStock -> a.d:
  """

pub const build_41_map = """
  # build_id: 41
  com.shop.Cart -> a.b:
      1:3:void pay():20:22 -> a
      4:4:void com.shop.Item.check():7:7 -> a
      4:4:void pay():23 -> a
      1:3:void <init>():10:12 -> <init>
      1:2:void adds 1 + 2():40:41 -> adds 1 + 2
  com.shop.OutOfStock -> a.d:
  com.shop.Wallet -> E:

  """

// R8's notes, each as a line of a map.
pub const synthesized: Text = `# {"id":"com.android.tools.r8.synthesized"}`
pub const outline: Text = `# {"id":"com.android.tools.r8.outline"}`

pub fn null_check(calls: Int) -> Text {
  `# {"id":"com.android.tools.r8.rewriteFrame",`
    + `"conditions":["throws(Ljava/lang/NullPointerException;)"],`
    + "\"actions\":[\"removeInnerFrames({calls})\"]}"
}

pub fn outline_call(positions: [(Int, Int)]) -> Text {
  pairs = positions.map(((from, to)) => "\"{from}\":{to}").join(",")
  `# {"id":"com.android.tools.r8.outlineCallsite","positions":{` + pairs + "}}"
}

// Indents every line but the headers.
pub fn map_text(lines: [Text]) -> Text {
  lines.map(line => if line.ends_with(":") { "{line}\n" } else { "    {line}\n" }).join("")
}

// A small app with a null check, on line 4 of `a.b.a`.
pub fn null_checked_map() -> Text {
  map_text([
    "com.shop.Cart -> a.b:",
    "1:3:void pay():20:22 -> a",
    "4:4:int com.shop.Item.price():7:7 -> a",
    "4:4:void pay():23 -> a",
    null_check(1),
    "com.shop.OutOfStock -> a.d:",
  ])
}

// An app that R8 shrank, with each kind of note.
pub fn noted_map() -> Text {
  generated = `# {"id":"sourceFile","fileName":"R8$$SyntheticClass"}`
  map_text([
    "com.shop.Cart -> a.b:",
    `# {"id":"sourceFile","fileName":"Cart.kt"}`,
    "1:3:void pay():20:22 -> a",
    "4:4:int com.shop.Item.price():7:7 -> a",
    "4:4:void pay():23 -> a",
    null_check(1),
    "5:5:void pay():0:0 -> a",
    outline_call([(1, 6), (2, 7)]).replace("}}", `},"outline":"La/o;a()V"}`),
    "6:6:void pay():30:30 -> a",
    "7:7:void com.shop.Item.label():12:12 -> a",
    "7:7:void pay():31 -> a",
    "com.shop.Cart$$Outline0 -> a.o:",
    generated,
    synthesized,
    "1:1:void m():0:0 -> a",
    synthesized,
    outline,
    "2:3:void m():1:2 -> a",
    "com.shop.Main$$Lambda0 -> a.l:",
    generated,
    synthesized,
    "1:2:void com.shop.Main.lambda$show$0():51:52 -> run",
    "1:2:void run():0 -> run",
    synthesized,
    "3:3:void com.shop.Main.lambda$show$0():54:54 -> run",
    "3:3:void run():0 -> run",
    "4:4:void run():0:0 -> run",
  ])
}

// A second run of R8 on that app, which moves one outline, folds it in, and adds another.
pub fn later_noted_map() -> Text {
  map_text([
    "a.b -> x:",
    "11:17:void a():1:7 -> m",
    "20:20:void a.o.a():2:2 -> m",
    "20:20:void a():5 -> m",
    "21:21:void lib.Log.note():9:9 -> m",
    "21:21:void a():4 -> m",
    null_check(1),
    "22:22:void a():0:0 -> m",
    outline_call([(1, 12)]).replace("}}", `},"outline":"Lw;n()V"}`),
    "a.o -> y:",
    "31:33:void a():1:3 -> n",
    "a.l -> z:",
    "a.b$$Outline1 -> w:",
    "1:1:void m():0:0 -> n",
    outline,
  ])
}

// A crash that uses the notes of both runs.
pub const noted_crash = """
  java.lang.NullPointerException
  \tat x.m(SourceFile:21)
  \tat z.run(SourceFile:3)
  java.lang.Error
  \tat y.n(SourceFile:31)
  \tat x.m(SourceFile:15)
  java.lang.Error
  \tat x.m(SourceFile:20)
  java.lang.Error
  \tat w.n(SourceFile:1)
  \tat x.m(SourceFile:22)

  """
