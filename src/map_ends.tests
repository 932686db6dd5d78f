import ./samples { begin_mark, end_mark, first_map }

test "a map with neither mark is whole if it ends in a line feed" {
  check_whole(each(first_map, "\n", "A -> a:\r\n"))
  expect check_whole("") fails :empty
  expect check_whole(each("\u{feff}", "A -> a:", "A -> a:\r", "A -> a:\n ")) fails :no_line_feed
}

test "the marks count after an editor on Windows has saved the map" {
  start = "\u{feff}{begin_mark}{first_map}".replace("\n", "\r\n")
  check_whole(start + end_mark.replace("\n", "\r\n"))
  expect check_whole(start) fails :no_end_mark
}

test "each begin mark needs an end mark below it, whatever was added around them" {
  check_whole("# build_id: 41\n{begin_mark}{first_map}{end_mark}B -> b:\n")
  check_whole("{first_map}{end_mark}")

  above = each("# build_id: 41\n", end_mark, "{begin_mark}{end_mark}")
  expect check_whole("{above}{begin_mark}{first_map}") fails :no_end_mark
}
