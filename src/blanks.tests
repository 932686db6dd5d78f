// Tests frames that have blanks before their parenthesis.
import ./helpers { Blank, blank_text, restored_in_shop }
import ./map_reader { read_map }
import ./build_marks { build_marks_in }
import ./random_maps { MapCount, every_frame, maps_of, random_models, trace_line }
import ./samples { shop_map }
import ./traces { restore_trace }

test restored_in_shop {
  "  at a.b.a (SourceFile:2)"        => "  at com.shop.Cart.pay (Cart.java:21)"
  "  at a.b.toString (SourceFile:9)" => "  at com.shop.Cart.toString (Cart.java:9)"
  "  at os.Looper.loop (L.java:288)" => "  at os.Looper.loop (L.java:288)"
  "\tat a.b.my test (SourceFile:1)"  => "\tat com.shop.Cart.adds up (Cart.java:60)"
  "\tat a.b.my test(SourceFile:1)"   => "\tat com.shop.Cart.adds up(Cart.java:60)"
}

test "blanks before a parenthesis go on each folded call and each candidate" {
  maps = [read_map(shop_map), read_map("a.b -> x:\n    11:16:void a():1:6 -> m\na.d -> y:")]
  expect restore_trace(maps, "  at x.m  (SourceFile:14)\n  at x.m\t(Unknown Source)\n").utf8_lossy()
    == [
      "  at com.shop.Item.check  (Item.java:7)\n",
      "  at com.shop.Cart.pay  (Cart.java:23)\n",
      "  at com.shop.Cart.pay\t(Cart.java) [candidate 1 of 2]\n",
      "  at com.shop.Cart.total\t(Cart.java) [candidate 2 of 2]\n",
    ].join("")
}

// The odd names are there so that blanks can't make a frame of a line that isn't one, or unmake it.
test "blanks before a parenthesis change no call, line or build mark" (
  seed: u64,
  count: MapCount,
  blanks: List<Blank>,
) {
  maps = maps_of(random_models(seed, count))
  gap = blank_text(blanks)
  odd_lines = ["", "a b", "é"].map(name => "\tat a.{name}(r8-map-id-{name.size})\n")
  tight = (every_frame().map(trace_line) + odd_lines).join("")
  spaced = tight.replace("(", "{gap}(")
  expect restore_trace(maps, spaced) == restore_trace(maps, tight).replace("(", "{gap}(")
  expect build_marks_in(spaced) == build_marks_in(tight)
}
