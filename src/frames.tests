import ./helpers { read_maps }
import ./samples { first_map, second_map }

fn frame_text(frame: Frame) -> Text {
  "{frame.class}.{frame.method}" + (frame.line.map(line => ":{line}") else "")
}

fn candidates_of(maps: [Str], class: Str, method: Str, line: Line?) -> List<Text> {
  stacks = restore(read_maps(maps), Frame { class, method, line })
  stacks.map(stack => stack.map(frame_text).join(" in "))
}

test "one map restores names, lines and folded calls" {
  expect candidates_of([first_map], "a.a", "a", 2) == ["com.shop.Cart.add:21"]
  expect candidates_of([first_map], "a.a", "a", 4)
    == ["com.shop.Item.check:7 in com.shop.Cart.add:23"]
}

test "what a map doesn't list is kept" {
  expect candidates_of([first_map], "a.a", "toString", 9) == ["com.shop.Cart.toString:9"]
  expect candidates_of([first_map], "java.lang.Thread", "run", 9) == ["java.lang.Thread.run:9"]
}

test "without a line that the map knows, every method of that name is a candidate" {
  expect candidates_of([first_map], "a.a", "a", each(none, 0, 99))
    == ["com.shop.Cart.add", "com.shop.Cart.total"]
}

test "two maps expand the calls that each of them folded" {
  expect candidates_of([first_map, second_map], "com.shop.Main", "c", 9)
    == ["com.shop.Item.check:7 in com.shop.Cart.add:23 in com.shop.Main.onClick:51"]
}

test "each candidate for a folded call goes with each for its caller" {
  first = "A -> a:\n void p() -> a\n void q() -> a\n void r() -> b\n void s() -> b"
  second = "a -> x:\n 1:1:void a():5 -> m\n 1:1:void b():6 -> m"
  expect candidates_of([first, second], "x", "m", 1)
    == ["A.p:5 in A.r:6", "A.p:5 in A.s:6", "A.q:5 in A.r:6", "A.q:5 in A.s:6"]
}

test "overloads that look the same are shown once" {
  expect candidates_of(["A -> a:\n void p(int) -> a\n void p() -> a"], "a", "a", none) == ["A.p"]
}

test "an original range that starts at 0 only lacks its first line" {
  second = "a.a -> x:\n 11:16:void a():0:5 -> m"
  expect candidates_of([first_map, second], "x", "m", 11)
    == ["com.shop.Cart.add", "com.shop.Cart.total"]
  expect candidates_of([first_map, second], "x", "m", 13) == ["com.shop.Cart.add:21"]
  expect candidates_of([first_map, second], "x", "m", 15)
    == ["com.shop.Item.check:7 in com.shop.Cart.add:23"]
}
