// Decides whether maps are from one build, and were given in the order that their tools ran.
import ./mapping { Mapping, originals_of }
import ./meanings { first_build, has_names_of, has_renamed_of, is_renamed, last_map_id }
import ./renames { renamed_classes }

pub type Reason =
  | other_build(found: Text, expected: Text)
  | no_build(expected: Text)
  | renamed_earlier(class: Text)
  | wrong_order
  | unrelated

// `map` is the position of the map that's refused.
pub data Refusal { map: Size, reason: Reason }

pub fn Reason.message(self) -> Text {
  match self {
    :other_build(found, expected) => "this map is from build {found}, not {expected}"
    :no_build(expected) => "no map has a `# build_id:` line to show that it's from build {expected}"
    :renamed_earlier(class) =>
      "this map doesn't follow an earlier one, whose tool had already renamed {class}"
    :wrong_order => "this map's tool ran first, so it has to come before the other"
    :unrelated => "this map doesn't follow the one before it: they have no class in common"
  }
}

// Returns the first build that any of the maps names.
pub fn build_of(maps: [Mapping]) -> Text? {
  claim (result is none) == maps.all(map => map.build is none)
  claim result == first_build(maps)
  claim result is none or maps.any(map => map.build == result)

  (try maps.first_where(map => map.build is not none)).build
}

// Returns the last R8 map id that any of the maps has, since the last tool to put its id in the
// frames wins.
pub fn map_id_of(maps: [Mapping]) -> Text? {
  claim result == last_map_id(maps)

  (try maps.last_where(map => map.map_id is not none)).map_id
}

// No two of the maps name different builds, and they name the one that's wanted, if any is.
pub spec fn are_one_build(maps: [Mapping], wanted: Str?) -> Bool {
  (every a in maps {
    every b in maps { a.build is none or b.build is none or a.build == b.build }
  })
    and if wanted is some(id) {
      any map in maps { map.build is some(own) and own == id }
    }
}

fn check_ids(maps: [Mapping], wanted: Str?) {
  claim succeeds == are_one_build(maps, wanted)

  stated = build_of(maps) else {
    if wanted is some(id) { fail Refusal { map: 0, reason: :no_build(id) } }
    return
  }

  expected = wanted else stated
  for at, map in maps {
    if map.build is some(id) and id != expected {
      fail Refusal { map: at, reason: :other_build(id, expected) }
    }
  }
}

// A stamp never replaces another id, which would pass one build's map off as another's.
pub fn check_stamp(maps: [Mapping], id: Str) {
  claim succeeds == every map in maps { map.build is none or map.build == id }

  if build_of(maps) is not none { check_ids(maps, id) }
}

// Counts the classes that `later` starts from, and that `earlier` left under that name. An app may
// have short names before any tool runs, so a few of those fit in the wrong order too.
fn count_handed_on(earlier: Mapping, later: Mapping) -> Int {
  originals_of(later.classes).count(name => earlier.classes.has(name))
}

// Returns a class that `later` starts from, though the earlier tools left none of that name. Tools
// name the classes that they generate with `$$`, and two of them may generate the same one.
fn renamed_earlier(earlier: [Mapping], later: Mapping) -> Text? {
  claim (result is none) == every _, class in later.classes {
    not is_renamed(earlier, class.original) or class.original.contains("$$")
  }

  gone = renamed_classes(earlier)
  for _, class in later.classes {
    if gone.has(class.original) and not class.original.contains("$$") { return class.original }
  }

  none
}

// Class names are all there is to go by when maps have no ids. A map with none is passed over. The
// first reason that applies is given.
fn why_not_successive(earlier: [Mapping], later: Mapping) -> Reason? {
  previous = try earlier.last_where(map => not map.classes.is_empty())
  renamed = renamed_earlier(earlier, later)
  handed_on = count_handed_on(previous, later)

  // A map that starts from a name between a combined map's tools didn't run before them.
  may_have_run_first = not (renamed is some(class) and previous.hidden_renames.has(class))
  have_same_id = previous.build is not none and previous.build == later.build

  if may_have_run_first and count_handed_on(later, previous) > handed_on { return :wrong_order }
  if renamed is some(class) { return :renamed_earlier(class) }
  if handed_on == 0 and not have_same_id and not later.classes.is_empty() { return :unrelated }
  none
}

// `wanted` is the build that the user asked for, if any.
pub fn check_maps(maps: [Mapping], wanted: Str?) {
  // Maps are refused just if their ids or their class names give a reason.
  claim succeeds
    == (are_one_build(maps, wanted)
      and every at in 1..maps.size { why_not_successive(maps[..at], maps[at]) is none })

  check_ids(maps, wanted)
  for at in 1..maps.size {
    if why_not_successive(maps[..at], maps[at]) is some(reason) { fail Refusal { map: at, reason } }
  }
}

// A map that starts from a renamed class is still refused once the maps before it are combined.
pub proof fn stays_refused(combined: Mapping, maps: [Mapping], later: Mapping) {
  require has_names_of(combined, maps), has_renamed_of(combined, maps)
  claim if why_not_successive(maps, later) is some(:renamed_earlier(_)) {
    why_not_successive([combined], later) is not none
  }
}
