import ./frames { Frame }
import ./map_reader { read_map }
import ./samples { first_map, second_map }

test "the combined map goes from the last names to the first" {
  maps = [read_map(first_map), read_map(second_map)]
  combined = compose(maps)
  expect combined.original_class("x") == "com.shop.Cart"

  frame = Frame { class: "com.shop.Main", method: each("b", "c", "d"), line: each(none, 1, 7, 9) }
  expect frames.restore([combined], frame) == frames.restore(maps, frame)
}

fn fields_of(map: Mapping, class: Str) -> List<Text> {
  map.classes[class].fields.map((short_name, fields) => {
    fields.map(field => "{field.field_type} {field.name}").join(" or ") + " -> {short_name}"
  })
}

test "fields are followed by name and type" {
  earlier = read_map("A -> a:\n int count -> a\n A next -> a\n int size -> b")
  later = read_map("a -> x:\n a a -> p\n int a -> q\n a[] kept -> r")
  expect fields_of(compose([earlier, later]), "x")
    == ["A next -> p", "int count -> q", "A[] kept -> r", "int size -> b"]
}
