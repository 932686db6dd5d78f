// Tests frames whose method's name a report has escaped, or added an offset to.
import server/scenarios { CommandResult }
import ./helpers { restored_in_shop, saved }
import ./main { refusal, restore_with, with_tool }
import ./map_reader { read_map }
import ./model
import ./random_maps { MapCount, random_models }
import ./samples { build_41_map, null_checked_map, pay_map }
import ./traces { restore_trace }

test "a frame stays as it is if its method is garbled, unless the map lists it" with scenarios {
  with_tool(() => {
    input = """
      \tat a.b.&lt;init&gt;(S:2)
      \tat a.b.<init>(S:2)
      \tat a.b.a + 2(S:2)
      \tat a.b.a + 2 (S:2)
      \tat a.b.adds 1 + 2(S:2)
      \tat a.b.toString(S:9)

      """
    stdout = """
      \tat a.b.&lt;init&gt;(S:2)
      \tat com.shop.Cart.<init>(Cart.java:11)
      \tat a.b.a + 2(S:2)
      \tat a.b.a + 2 (S:2)
      \tat com.shop.Cart.adds 1 + 2(Cart.java:41)
      \tat com.shop.Cart.toString(Cart.java:9)

      """

    expect restore_with(build_41_map, input) == CommandResult { stdout }
  })
}

test "an exception is restored though the frame that its message quotes is garbled" {
  quote = ": lost: at a.b.{each("&lt;init&gt;", "&#60;init&#62;")}(S:2)"
  expect restored_in_shop("Caused by: a.d{quote}") == "Caused by: com.shop.OutOfStock{quote}"
}

test "it's a semicolon that makes a method look garbled, and not an ampersand" with scenarios {
  with_tool(() => {
    input = """
      \tat a.b.a;b(S:2)\r
      \tat a.b.a&b(S:2)\r
      \tat app//a.b.a(S:4) ~[app.jar]\r
      \tat a.b.wait(Native Method)\r

      """
    stdout = """
      \tat a.b.a;b(S:2)\r
      \tat com.shop.Cart.a&b(Cart.java:2)\r
      \tat app//com.shop.Item.price(Item.java:7) ~[app.jar]\r
      \tat app//com.shop.Cart.pay(Cart.java:23) ~[app.jar]\r
      \tat com.shop.Cart.wait(Native Method)\r

      """

    expect restore_with(null_checked_map(), input) == CommandResult { stdout }
  })
}

test "a garbled frame's R8 map id is still checked" with scenarios {
  with_tool(() => {
    input = "\tat a.b.a(r8-map-id-9f3c01a:2)\n\tat a.b.a + 2(r8-map-id-77aa:2)\n"
    expect restore_with("# pg_map_id: 9f3c\n{pay_map}", input)
      == refusal(1, "the trace is from R8 map 77aa, not 9f3c")
  })
}

table MethodEnd | text: Str      | is_garbled: Bool {
  escaped       | "&lt;init&gt;" | true
  inner         | "&amp;a"       | true
  offset        | " + 2"         | true
  long_offset   | " + 1 + 0460"  | true
  bare          | ""             | false
  no_digits     | " + x"         | false
  more_words    | " + 2 items"   | false
  signed        | " + -2"        | false
  unspaced      | "+2"           | false
  half_spaced   | " +2"          | false
  minus         | " - 2"         | false
}

test "a garbled method's frame is left alone, just if no map lists it for its class" (
  seed: u64,
  count: MapCount,
  end: MethodEnd,
) {
  models = random_models(seed, count)

  // Whichever methods had the short name `c` now have the odd one.
  odd = "c{end.text}"
  maps = models.map(each => read_map(each.map_text("").replace("-> c\n", "-> {odd}\n")))
  combined = [saved(maps)]
  for class in model.class_names {
    crash = "\tat {class}.{odd} (SourceFile:2)\n"
    restored = restore_trace(maps, crash)
    expect restore_trace(combined, crash) == restored

    is_mapped = maps.any(map => map.classes.has(class))
    is_restored = is_mapped and (not end.is_garbled or model.lists_method(models, class, "c"))
    expect (restored != crash.bytes) == is_restored
  }
}
