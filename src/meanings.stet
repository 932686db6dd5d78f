// What a frame means by a map, and by several in turn. The claims on restoring and on composing are
// both in these terms, and none of this runs.
part proofs/meanings

import ./frames { Frame, Stack }
import ./lines { Line, line_by }
import ./lists { every_way, is_subset, joins, same_members }
import ./mapping { Mapping }
import ./methods { Call, Chain, chains_at }

pub spec fn frame_at(call: Call, line: Line?) -> Frame {
  original: Line? = if line_by(call.rule, line) is some(number) and 0 <= number <= lines.max_line {
    number
  } else {
    none
  }

  Frame { class: call.symbol.class, method: call.symbol.name, line: original }
}

pub spec fn stacks_at(chains: [Chain], line: Line?) -> [Stack] {
  chains.map(chain => chain.map(call => frame_at(call, line)))
}

// A class or a method that isn't listed kept its name.
pub spec fn meanings(map: Mapping, frame: Frame) -> [Stack] {
  class = map.classes.get(frame.class) else return [[frame]]
  method = class.methods.get(frame.method) else return [[Frame { ..frame, class: class.original }]]
  stacks_at(chains_at(method, frame.line), frame.line)
}

// Each frame of a stack is replaced by one of its meanings.
pub spec fn stack_meanings(map: Mapping, stack: Stack) -> [Stack] {
  every_way(stack.map(frame => meanings(map, frame)))
}

pub spec fn through(map: Mapping, stacks: [Stack]) -> [Stack] {
  stacks.flat_map(stack => stack_meanings(map, stack))
}

// The last map is applied first.
pub spec fn in_turn(maps: [Mapping], frame: Frame) -> [Stack] {
  if maps.size == 0 { [[frame]] } else { through(maps[0], in_turn(maps[1..], frame)) }
}

pub spec fn does_both(combined: Mapping, earlier: Mapping, later: Mapping) -> Bool {
  every frame: Frame {
    same_members(meanings(combined, frame), through(earlier, meanings(later, frame)))
  }
}

pub spec fn class_in_turn(maps: [Mapping], name: Text) -> Text {
  if maps.size == 0 { return name }
  later = class_in_turn(maps[1..], name)
  if maps[0].classes.get(later) is some(class) { class.original } else { later }
}
