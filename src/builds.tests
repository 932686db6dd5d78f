import random
import server/scenarios { CommandResult, read_file, run_command, write_file }
import ./compose { compose }
import ./helpers { read_maps, saved }
import ./main { refusal, with_tool, write_two_tools_maps }
import ./map_reader { read_map }
import ./samples { first_map, pay_map, restored_crash, second_map, stand_in_map }

fn check_texts(texts: [Str], wanted: Str? = none) { check_maps(read_maps(texts), wanted) }

test "maps that name different builds are refused" {
  expect check_texts(["# build_id: 41", "", "# build_id: 42"]) fails Refusal {
    map: 2,
    reason: :other_build("42", "41"),
  }

  check_texts(["# build_id: 41", "", "# build_id: 41"])
}

test "a build that's asked for has to be named" {
  expect check_texts(["", "# build_id: 41"], "42") fails Refusal {
    map: 1,
    reason: :other_build("41", "42"),
  }

  expect check_texts([""], "42") fails Refusal { map: 0, reason: :no_build("42") }
  check_texts(["", "# build_id: 42"], "42")
}

test "a map from another build is refused, and nothing is written" with scenarios {
  with_tool(() => {
    write_file("old", "# build_id: 41\n{first_map}")
    write_file("new", "# build_id: 42\n{second_map}")
    expect run_command(each("compose old new -o both", "restore -m old -m new crash"))
      == refusal(1, "new: this map is from build 42, not 41")
    expect read_file("both") is none
    expect run_command(each("compose old --build 42", "restore -m old --build 42 crash"))
      == refusal(1, "old: this map is from build 41, not 42")
    expect run_command("restore -m first -m new --build 42 crash").stdout == restored_crash
  })
}

test "without ids, class names show whether one map follows another" {
  check_texts([first_map, second_map])
  expect check_texts([second_map, first_map]) fails Refusal { map: 1, reason: :wrong_order }
  expect check_texts([first_map, first_map]) fails Refusal {
    map: 1,
    reason: :renamed_earlier("com.shop.Cart"),
  }

  expect check_texts([first_map, "org.Other -> a:"]) fails Refusal { map: 1, reason: :unrelated }
}

test "maps that are given in the wrong order are refused" with scenarios {
  with_tool(() => {
    write_file("first", pay_map)
    write_file("second", stand_in_map)
    expect run_command("restore -m second -m first", input: "\tat x.m(SourceFile:12)\n")
      == refusal(1, "first: this map's tool ran first, so it has to come before the other")
  })
}

test "the wrong order is reported before a renamed class, and that before unrelated maps" {
  expect check_texts(["a -> p:\nb -> q:", "a -> a:\nz -> b:"]) fails Refusal {
    map: 1,
    reason: :wrong_order,
  }

  expect check_texts(["a -> p:", "a -> q:"]) fails Refusal { map: 1, reason: :renamed_earlier("a") }
}

test "maps that only look wrong are accepted" {
  check_texts(["A -> a:\nB -> b:", "a -> b:\nb -> a:\nLibrary -> c:"])
  check_texts(["A -> a:\nA$$Outline0 -> b:", "a -> x:\nA$$Outline0 -> y:"])
  check_texts(["# build_id: 41\nA -> a:", "# build_id: 41\nB -> b:"])
}

// The app's `a.a` is from a library whose names were already short.
test "a library's short names don't hide that maps are out of order" {
  first = "Cart -> a.b:\na.a -> a.c:\nMain -> Main:"
  second = "a.b -> a.a:\na.c -> a.b:\nMain -> Main:"
  check_texts([first, second])
  expect check_texts([second, first]) fails Refusal { map: 1, reason: :wrong_order }
}

test "nor do they make maps look out of order" {
  check_texts(["Cart -> Cart:\na.a -> a.a:", "Cart -> a.a:\na.a -> a.b:"])
}

const name_pool: List<Text> = ["Main", "Cart", "a", "b", "c", "d"]

fn some_names(edit rng: random.Rng, count: Int) -> List<Text> {
  var names = copy name_pool
  rng.shuffle(edit names)
  copy names[..count]
}

fn map_between(before: [Text], after: [Text]) -> Text {
  List.filled_by(before.size, at => "{before[at]} -> {after[at]}:").join("\n")
}

test "the maps of two tools are accepted in their order, and not in the other" (seed: u64) {
  var rng = random.new(seed)
  count = 1 + rng.below(4)
  original = some_names(edit rng, count)
  between = each(original, some_names(edit rng, count))
  last = some_names(edit rng, count)
  (first, second) = (map_between(original, between), map_between(between, last))
  check_texts([first, second])

  // If the second tool left just the names that the first began with, either order fits.
  if Set.of(last) != Set.of(original) {
    expect check_texts([second, first]) fails Refusal { map: 1, .. }
  }
}

// A combined map lists a class under each of its short names.
test "a third tool's map is accepted after the combined map of the first two" (seed: u64) {
  var rng = random.new(seed)
  count = 1 + rng.below(4)
  names = List.filled_by(4, _ => some_names(edit rng, count))
  maps = List.filled_by(3, at => read_map(map_between(names[at], names[at + 1])))
  check_maps([compose([maps[0], maps[1]]), maps[2]], none)
}

// A tool that renames nothing leaves a map with few classes, or none.
test "a map in between doesn't hide that two others don't fit" {
  expect check_texts([second_map, "# compiler: R8", first_map]) fails Refusal {
    map: 2,
    reason: :wrong_order,
  }

  expect check_texts([first_map, "com.shop.Main -> com.shop.Main:", first_map]) fails Refusal {
    map: 2,
    reason: :renamed_earlier("com.shop.Cart"),
  }
}

fn is_accepted(texts: [Str]) -> Bool {
  check_texts(texts) catch _ { return false }
  true
}

fn random_map(edit rng: random.Rng) -> Text {
  count = rng.below(4)
  before = some_names(edit rng, count)
  map_between(before, some_names(edit rng, count))
}

test "a map with no classes never changes whether the others are accepted" (seed: u64) {
  var rng = random.new(seed)
  maps = List.filled_by(3, _ => random_map(edit rng))
  var longer = copy maps
  longer.insert(each(0..=3), "")
  expect is_accepted(longer.map(text => text[..])) == is_accepted(maps.map(text => text[..]))
}

test "no later map can start from a class that a tool has renamed" (seed: u64) {
  var rng = random.new(seed)
  (first, second, third) = (random_map(edit rng), random_map(edit rng), random_map(edit rng))
  expect not is_accepted(["{first}\nItem -> x:", second, "{third}\nItem -> y:"])
}

test "maps with no class in common are only accepted if both name the same build" {
  id = "# build_id: 42\n"
  (first_id, second_id) = each((id, ""), ("", id), ("", ""))
  expect check_texts([
    "{first_id}com.shop.Cart -> a.b:",
    "{second_id}org.Other -> x:",
  ]) fails Refusal { map: 1, reason: :unrelated }

  check_texts(["{id}com.shop.Cart -> a.b:", "{id}org.Other -> x:"])
}

test "a map with an id isn't combined with an unrelated one that has none" with scenarios {
  with_tool(() => {
    write_file("first", "# build_id: 42\ncom.shop.Cart -> a.b:\n")
    write_file("second", "org.Other -> x:\n")
    expect run_command("compose first second") == refusal(
      1,
      "second: this map doesn't follow the one before it: they have no class in common",
    )
  })
}

test "the maps of any number of tools are accepted in their order" (seed: u64) {
  var rng = random.new(seed)
  count = 1 + rng.below(4)
  tools = each(3..=5)
  names = List.filled_by(tools + 1, _ => some_names(edit rng, count))
  check_maps(List.filled_by(tools, at => read_map(map_between(names[at], names[at + 1]))), none)
}

test "an inner class that was renamed can't be started from, though a generated one can" {
  class = each("Cart$Line", "Cart$1", "Cart$Line$1", "$Proxy", "CartTest$adds up$1")
  expect check_texts(["Cart -> a:\n{class} -> b:", "a -> x:\n{class} -> y:"]) fails Refusal {
    map: 1,
    reason: :renamed_earlier(found),
  } and found == class

  check_texts(["Cart -> a:\n{class}$$Lambda0 -> b:", "a -> x:\n{class}$$Lambda0 -> y:"])
}

// A tool may leave out a class, or add one. A map is drawn again until it fits.
fn accepted_chain(edit rng: random.Rng, count: Int) -> List<Mapping> {
  var maps = List<Mapping>()
  while maps.size < count {
    map = read_map(random_map(edit rng))
    if why_not_successive(maps, map) is none { maps.push(map) }
  }

  maps
}

test "combining maps never changes which classes a later map can't start from" (seed: u64) {
  var rng = random.new(seed)
  maps = accepted_chain(edit rng, 3)
  (first_two, last_two) = (saved(maps[..2]), saved(maps[1..]))
  groupings: List<List<Mapping>> = [
    [saved(maps)],
    [saved([saved(maps)])],
    [first_two, maps[2]],
    [saved([first_two, maps[2]])],
    [maps[0], last_two],
    [saved([maps[0], last_two])],
  ]

  // No map has this short name, so it can't look out of order.
  for class in name_pool {
    later = read_map("{class} -> q:")
    is_refused = why_not_successive(maps, later) == :renamed_earlier(class)
    for grouped in groupings {
      expect (why_not_successive(grouped, later) == :renamed_earlier(class)) == is_refused
    }
  }
}

test "a map that starts from a renamed class is refused after the combined map too" (seed: u64) {
  var rng = random.new(seed)
  maps = accepted_chain(edit rng, each(2..=4))
  combined = [saved(maps)]
  for later in List.filled_by(20, _ => read_map(random_map(edit rng))) {
    if why_not_successive(maps, later) is some(:renamed_earlier(class)) {
      reason = why_not_successive(combined, later)
      expect reason is not none

      // A map that starts from the app's own names may be refused as out of order instead.
      if maps.any(map => map.classes.has(class)) { expect reason == :renamed_earlier(class) }
    }
  }
}

test "a map that could pass for the first tool's still gets the reason that its maps give" {
  maps = [read_map("a -> p:\nb -> q:"), read_map("p -> x:\nq -> y:")]
  expect why_not_successive(each(maps, [saved(maps)]), read_map("p -> a:\nz -> b:"))
    == :renamed_earlier("p")
}

test "a true third map passes, as does one with a class that two tools generated" {
  maps = [read_map("Cart -> a.b:\nA$$L0 -> A$$L1:"), read_map("a.b -> x:\nA$$L1 -> y:")]
  expect why_not_successive(
    [saved(maps)],
    read_map("x -> r:\n{each("", "A$$L0 -> s:", "A$$L1 -> s:")}"),
  ) is none
}

test "another build's second map is refused after the combined map too" with scenarios {
  with_tool(() => {
    write_two_tools_maps()
    write_file("other", "a.b -> q:\n    1:3:void a():5:7 -> m\n")
    expect run_command("compose first second -o both") == CommandResult {}
    command = each(
      "restore -m first -m second -m other",
      "restore -m both -m other",
      "compose both other",
      "compose both other -o all",
    )

    expect run_command(command, input: "\tat q.m(SourceFile:2)\n") == refusal(
      1,
      "other: this map doesn't follow an earlier one, whose tool had already renamed a.b",
    )
    expect read_file("all") is none
  })
}

test "an older combined map still opens, though it doesn't say which classes were renamed" {
  check_texts(["Cart -> x:\nCart -> a.b:", each("x -> r:", "a.b -> q:")])
}

// README.md gives this as a limit.
test "a map passes again after its combined map, if it starts from the names that it gives" {
  maps = read_maps(["Cart -> a:\nItem -> b:", "a -> b:\nb -> a:"])
  check_maps([saved(maps), maps[1]], none)
}

// README.md gives this as a limit.
test "maps pass in either order if both tools keep every class's name" {
  first = "Cart -> Cart:\n void pay() -> a"
  second = "Cart -> Cart:\n void a() -> b"
  check_texts([first, second])
  check_texts([second, first])
}
