// The maps of two tools that ran on one small app, and the lines that go around a combined map.

pub const begin_mark = `# {"id":"namemap.begin"}` + "\n"
pub const end_mark = `# {"id":"namemap.end"}` + "\n"

pub const first_map = """
  com.shop.Cart -> a.a:
  # \{"id":"sourceFile","fileName":"Cart.kt"}
      com.shop.Item[] items -> a
      1:3:void add(com.shop.Item):20:22 -> a
      4:4:void com.shop.Item.check():7:7 -> a
      4:4:void add(com.shop.Item):23 -> a
      5:6:int total():40:41 -> a
  com.shop.Item -> a.b:
      1:2:int price():12:13 -> a
  com.shop.Main -> com.shop.Main:
      1:2:void onClick():50:51 -> b
  com.shop.OutOfStock -> a.c:

  """

pub const second_map = """
  a.a -> x:
      a.b[] a -> f
      1:1:void a(a.b):4:4 -> m
  a.b -> y:
      1:2:int a():1:2 -> m
  a.c -> z:
  com.shop.Main -> com.shop.Main:
      7:9:void a.a.a(a.b):2:4 -> c
      7:9:void b():2 -> c

  """

// R8's notes, each as a line of a map.
pub const synthesized: Text = `# {"id":"com.android.tools.r8.synthesized"}`
pub const outline: Text = `# {"id":"com.android.tools.r8.outline"}`

pub fn null_check(calls: Int) -> Text {
  `# {"id":"com.android.tools.r8.rewriteFrame",`
    + `"conditions":["throws(Ljava/lang/NullPointerException;)"],`
    + "\"actions\":[\"removeInnerFrames({calls})\"]}"
}

pub fn outline_call(positions: [(Int, Int)]) -> Text {
  pairs = positions.map(((from, to)) => "\"{from}\":{to}").join(",")
  `# {"id":"com.android.tools.r8.outlineCallsite","positions":{` + pairs + "}}"
}

// Indents every line but the headers.
pub fn map_text(lines: [Text]) -> Text {
  lines.map(line => if line.ends_with(":") { "{line}\n" } else { "    {line}\n" }).join("")
}
