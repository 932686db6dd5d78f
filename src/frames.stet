// Restores one frame, by applying maps in turn. Maps are always listed in the order that their
// tools ran, so the last is applied first.
part proofs/frames

import ./lines { Line }
import ./lists { combinations, same_members, without_repeats }
import ./mapping { Mapping }
import ./meanings {
  class_in_turn, has_a_meaning, has_frames_of, in_turn, is_listed_in_turn, meanings,
  same_stacks_through, stack_meanings, through,
}
import ./methods { Call }
import ./rewriting { is_mapped }

pub data Frame { class: Text, method: Text, line: Line? }

// One meaning of a frame: the calls that were compiled into it, innermost first.
pub type Stack = List<Frame>

pub fn frame_of(call: Call, line: Line?) -> Frame {
  Frame { class: call.symbol.class, method: call.symbol.name, line: call.rule.apply(line) }
}

// Returns all that a frame could mean by one map. A method that isn't listed kept its name and its
// lines.
pub fn resolve(map: Mapping, frame: Frame) -> List<Stack> {
  claim result == meanings(map, frame)

  method = map.method(frame.class, frame.method)
    else return [[Frame { ..frame, class: map.original_class(frame.class) }]]

  method.candidates(frame.line).map(chain => chain.map(call => frame_of(call, frame.line)))
}

// Overloads that kept one name look the same in a trace, so they count as one meaning.
fn resolve_stack(map: Mapping, stack: Stack) -> List<Stack> {
  claim same_members(result, stack_meanings(map, stack))

  choices = stack.map(frame => without_repeats(resolve(map, frame)))
  proof lists.same_choices_same_ways(choices, stack.map(frame => meanings(map, frame)))
  combinations(choices)
}

fn resolve_stacks(map: Mapping, stacks: [Stack]) -> List<Stack> {
  claim same_members(result, through(map, stacks)) and result.all_distinct(stack => stack)

  without_repeats(stacks.flat_map(stack => resolve_stack(map, stack)))
}

spec fn key_of(stack: Stack) -> [(Text, Text, Int)] {
  stack.map(each => (each.class, each.method, each.line else -1))
}

pub spec fn is_in_order(stacks: [Stack]) -> Bool {
  stacks.strictly_sorted((a, b) => key_of(a) < key_of(b))
}

fn sort_key(stack: Stack) -> List<(Text, Text, Int)> {
  claim result == key_of(stack)

  stack.map(each => (each.class, each.method, each.line else -1))
}

pub fn in_order(take stacks: List<Stack>) -> List<Stack> {
  proved require stacks.all_distinct(stack => stack)
  claim is_permutation(result, old stacks) and is_in_order(result)

  if stacks.size == 1 { return stacks }
  var keyed = stacks.map(stack => (sort_key(stack), copy stack))
  keyed.sort_by(pair => pair.0[..])
  sorted = keyed.map(pair => pair.1)
  prove is_permutation(sorted, stacks)
  prove sorted.all_distinct(stack => stack)
  prove every j in 0..sorted.size {
    every i in 0..j { not (key_of(sorted[j]) < key_of(sorted[i])) }
  }

  sorted
}

// Returns all that a frame could mean. They're sorted, so that their order doesn't depend on how
// the maps were combined.
pub fn restore(maps: [Mapping], frame: Frame) -> List<Stack> {
  // No meaning is left out, made up or repeated.
  claim same_members(result, in_turn(maps, frame))
  claim result.all_distinct(stack => stack) and is_in_order(result)

  // A frame never just disappears.
  claim result.size > 0 and every stack in result { stack.size > 0 }

  proof has_a_meaning(maps, frame)
  var stacks: List<Stack> = [[frame]]
  for at, map in reverse maps {
    // The later maps have been applied.
    invariant same_members(stacks, in_turn(maps[at..], frame))

    proof same_stacks_through(map, stacks, in_turn(maps[at + 1..], frame))
    stacks = resolve_stacks(map, stacks)
  }

  in_order(stacks)
}

pub fn knows_class(maps: [Mapping], short_name: Str) -> Bool {
  claim result == is_mapped(maps, short_name)

  maps.any(map => map.classes.has(short_name))
}

pub fn restore_class(maps: [Mapping], short_name: Str) -> Text {
  claim result == class_in_turn(maps, short_name)

  var name: Text = short_name
  for at, map in reverse maps {
    invariant class_in_turn(maps[..at], name) == class_in_turn(maps, short_name)

    name = map.original_class(name)
  }

  name
}

pub fn is_listed(maps: [Mapping], frame: Frame) -> Bool {
  claim result == is_listed_in_turn(maps, frame.class, frame.method)

  var class: Text = frame.class
  for at, map in reverse maps {
    invariant is_listed_in_turn(maps[..at], class, frame.method)
      == is_listed_in_turn(maps, frame.class, frame.method)

    if map.method(class, frame.method) is not none { return true }
    class = map.original_class(class)
  }

  false
}
