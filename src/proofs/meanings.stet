part of meanings

pub proof fn same_stacks_through(map: Mapping, a: [Stack], b: [Stack]) {
  require same_members(a, b)
  claim same_members(through(map, a), through(map, b))
}

pub spec fn has_frames(stacks: [Stack]) -> Bool {
  stacks.size > 0 and every stack in stacks { stack.size > 0 }
}

proof fn frame_has_a_meaning(map: Mapping, frame: Frame) { claim has_frames(meanings(map, frame)) }

pub proof fn stack_has_a_meaning(map: Mapping, stack: Stack) {
  require stack.size > 0
  claim has_frames(stack_meanings(map, stack))
  prove every frame in stack { has_frames(meanings(map, frame)) } by {
    frame_has_a_meaning(map, frame)
  }

  lists.there_is_a_way(stack.map(frame => meanings(map, frame)))
}

pub proof fn has_a_meaning(maps: [Mapping], frame: Frame) {
  claim has_frames(in_turn(maps, frame))

  if maps.size > 0 {
    has_a_meaning(maps[1..], frame)
    prove every stack in in_turn(maps[1..], frame) {
      has_frames(stack_meanings(maps[0], stack))
    } by {
      stack_has_a_meaning(maps[0], stack)
    }
  }
}

pub proof fn same_chains_same_stacks(a: [Chain], b: [Chain], line: Line?) {
  require same_members(a, b)
  claim same_members(stacks_at(a, line), stacks_at(b, line))
}
