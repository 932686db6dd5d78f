// What a frame means by a map, and by several in turn. The claims on restoring and on composing are
// both in these terms, and none of this runs.
part proofs/meanings

import ./frames { Frame, Stack }
import ./lines { Line, line_by }
import ./lists { every_way, is_subset, joins, same_members }
import ./mapping { Mapping }
import ./methods { Call, Chain, chains_at }

pub spec fn frame_at(call: Call, line: Line?) -> Frame {
  original: Line? = if line_by(call.rule, line) is some(number) and 0 <= number <= lines.max_line {
    number
  } else {
    none
  }

  Frame { class: call.symbol.class, method: call.symbol.name, line: original }
}

pub spec fn stacks_at(chains: [Chain], line: Line?) -> [Stack] {
  chains.map(chain => chain.map(call => frame_at(call, line)))
}

// A class or a method that isn't listed kept its name.
pub spec fn meanings(map: Mapping, frame: Frame) -> [Stack] {
  class = map.classes.get(frame.class) else return [[frame]]
  method = class.methods.get(frame.method) else return [[Frame { ..frame, class: class.original }]]
  stacks_at(chains_at(method, frame.line), frame.line)
}

// Each frame of a stack is replaced by one of its meanings.
pub spec fn stack_meanings(map: Mapping, stack: Stack) -> [Stack] {
  every_way(stack.map(frame => meanings(map, frame)))
}

pub spec fn through(map: Mapping, stacks: [Stack]) -> [Stack] {
  stacks.flat_map(stack => stack_meanings(map, stack))
}

// The last map is applied first.
pub spec fn in_turn(maps: [Mapping], frame: Frame) -> [Stack] {
  if maps.size == 0 { [[frame]] } else { through(maps[0], in_turn(maps[1..], frame)) }
}

pub spec fn does_both(combined: Mapping, earlier: Mapping, later: Mapping) -> Bool {
  every frame: Frame {
    same_members(meanings(combined, frame), through(earlier, meanings(later, frame)))
  }
}

pub spec fn class_in_turn(maps: [Mapping], name: Text) -> Text {
  last = maps.last() else return name
  class_in_turn(
    maps[..maps.size - 1],
    if last.classes.get(name) is some(class) { class.original } else { name },
  )
}

// One of the maps lists a method of this short name, for the class as that map knows it.
pub spec fn is_listed_in_turn(maps: [Mapping], class: Text, method: Text) -> Bool {
  last = maps.last() else return false
  last.method(class, method) is not none
    or is_listed_in_turn(maps[..maps.size - 1], last.original_class(class), method)
}

// The file that counts for the class that a map knows by this name. If the earlier tools renamed
// the class, only a Kotlin file does.
pub spec fn file_under(earlier: [Mapping], map: Mapping, name: Text) -> Text? {
  file = try map.files.first.get(name)
  if class_in_turn(earlier, name) == name or file.ends_with(".kt") { return file }
  map.files.kotlin.get(name)
}

// The first file that counts for an original class, among the first `count` that a map gives.
pub spec fn file_among(earlier: [Mapping], map: Mapping, class: Text, count: Int) -> Text? {
  if count <= 0 or count > map.files.first.size { return none }
  if file_among(earlier, map, class, count - 1) is some(file) { return file }
  name = map.files.first.key_at(count - 1)
  if class_in_turn(earlier, name) == class { file_under(earlier, map, name) } else { none }
}

// The first map's file that counts for an original class.
pub spec fn file_in_turn(maps: [Mapping], class: Text) -> Text? {
  last = maps.last() else return none
  earlier = maps[..maps.size - 1]
  if file_in_turn(earlier, class) is some(file) { return file }
  file_among(earlier, last, class, last.files.first.size)
}

// A tool renamed this class, and none since has left a class of that name.
pub spec fn is_renamed(maps: [Mapping], name: Text) -> Bool {
  last = maps.last() else return false
  if last.hidden_renames.has(name) { return true }
  if last.classes.has(name) { return false }
  (any _, class in last.classes { class.original == name })
    or is_renamed(maps[..maps.size - 1], name)
}

pub spec fn first_build(maps: [Mapping]) -> Text? {
  claim result == maps.first_where(map => map.build is not none)?.build

  last = maps.last() else return none
  first_build(maps[..maps.size - 1]) else last.build
}

pub spec fn last_map_id(maps: [Mapping]) -> Text? {
  last = maps.last() else return none
  last.map_id else last_map_id(maps[..maps.size - 1])
}

pub spec fn has_frames_of(combined: Mapping, maps: [Mapping]) -> Bool {
  every frame: Frame {
    same_members(meanings(combined, frame), in_turn(maps, frame))
  }
}

pub spec fn has_names_of(combined: Mapping, maps: [Mapping]) -> Bool {
  every name: Text {
    combined.classes.has(name) == (any map in maps { map.classes.has(name) })
      and combined.original_class(name) == class_in_turn(maps, name)
      and every method: Text {
        (combined.method(name, method) is not none) == is_listed_in_turn(maps, name, method)
      }
  }
}

pub spec fn are_files_of(files: Map<Text, Text>, maps: [Mapping]) -> Bool {
  every class: Text { files.get(class) == file_in_turn(maps, class) }
}

pub spec fn has_files_of(combined: Mapping, maps: [Mapping]) -> Bool {
  every class: Text { file_in_turn([combined], class) == file_in_turn(maps, class) }
}

pub spec fn has_ids_of(combined: Mapping, maps: [Mapping]) -> Bool {
  combined.build == first_build(maps) and combined.map_id == last_map_id(maps)
}

pub spec fn has_renamed_of(combined: Mapping, maps: [Mapping]) -> Bool {
  every name: Text { is_renamed([combined], name) == is_renamed(maps, name) }
}
