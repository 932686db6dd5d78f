// Tests which names in a trace are exceptions. Those behind a log's prefix are in logs.tests.
import ./helpers { read_maps, restored_by_both, restored_in_shop }
import ./map_reader { read_map }
import ./samples { first_map, second_map }
import ./traces { Scrap, restore_trace }

test "a bare word is only an exception above a frame" {
  expect restored_by_both("x: 3\ny: 4\nz\nat b.c(D)")
    == "x: 3\ny: 4\ncom.shop.OutOfStock\nat b.c(D)"
  expect restored_by_both("\u{feff}a.c: two\nlines") == "\u{feff}com.shop.OutOfStock: two\nlines"
}

test "a message needn't be UTF-8" {
  expect restore_trace(read_maps([first_map, second_map]), concat(["Caused by: z: ", [u8(0xe9)]]))
    == concat(["Caused by: com.shop.OutOfStock: ", [u8(0xe9)]])
}

test "a short name in a message stays, whatever is around it" (scraps: List<Scrap>) {
  message = scraps.flat_map(scrap => scrap.bytes()).filter(byte => byte is not '\n' | '(')
  maps = [read_map("app.Main -> a:\napp.Cart -> a.b:")]
  start = each("", "Caused by: ")
  (short, original) = each(("a", "app.Main"), ("os.Error", "os.Error"))
  frame = "\n\tat os.Looper.loop(Looper.java:7)"
  expect restore_trace(maps, concat([start, short, ":", message, frame]))
    == concat([start, original, ":", message, frame])
}

test "a short name with spaces is restored as an exception and as a frame" {
  log = each("", "E Shop: ")
  maps = [read_map("app.Test$looks at it$1 -> a.looks at b:")]
  crash = "{log}%: sold\n{log}\tat %.run(Test.kt:3)\n{log}Caused by: %\n"
  expect restore_trace(maps, crash.replace("%", "a.looks at b")).utf8_lossy()
    == crash.replace("%", "app.Test$looks at it$1")
}

test "a thread's exception is restored, as is the frame that its message quotes" {
  expect restored_in_shop("Exception in thread \"a\" a.d: \tat a.b.a (a:1)")
    == "Exception in thread \"a\" com.shop.OutOfStock: \tat com.shop.Cart.pay (Cart.java:20)"
}

test "a cause is restored though its message quotes one of the app's frames" {
  frame = "E Shop: \tat os.Looper.loop(Looper.java:7)\n"
  expect restored_in_shop("{frame}E Shop: Caused by: a.d: lost: at a.b.a(SourceFile:2)")
    == "{frame}E Shop: Caused by: com.shop.OutOfStock: lost: at com.shop.Cart.pay(Cart.java:21)"
}
