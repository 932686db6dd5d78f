// Every frame has a meaning, and a map that does the work of two on frames does it on stacks too.
part of meanings

pub proof fn same_stacks_through(map: Mapping, a: [Stack], b: [Stack]) {
  require same_members(a, b)
  claim same_members(through(map, a), through(map, b))
}

pub spec fn has_frames(stacks: [Stack]) -> Bool {
  stacks.size > 0 and every stack in stacks { stack.size > 0 }
}

pub proof fn stack_has_a_meaning(map: Mapping, stack: Stack) {
  require stack.size > 0
  claim has_frames(stack_meanings(map, stack))

  lists.there_is_a_way(stack.map(frame => meanings(map, frame)))
}

pub proof fn has_a_meaning(maps: [Mapping], frame: Frame) {
  claim has_frames(in_turn(maps, frame))

  if maps.size > 0 {
    has_a_meaning(maps[1..], frame)
    prove every stack in in_turn(maps[1..], frame) {
      has_frames(stack_meanings(maps[0], stack))
    } by {
      stack_has_a_meaning(maps[0], stack)
    }
  }
}

pub proof fn same_chains_same_stacks(a: [Chain], b: [Chain], line: Line?) {
  require same_members(a, b)
  claim same_members(stacks_at(a, line), stacks_at(b, line))
}

pub proof fn one_frame_through(map: Mapping, frame: Frame) {
  claim through(map, [[frame]]) == meanings(map, frame)
}

proof fn joined_stack_meanings(map: Mapping, inner: Stack, outer: Stack) {
  claim same_members(
    stack_meanings(map, inner + outer),
    joins(stack_meanings(map, inner), stack_meanings(map, outer)),
  )

  lists.every_way_joined(
    inner.map(frame => meanings(map, frame)),
    outer.map(frame => meanings(map, frame)),
  )
}

proof fn through_has(map: Mapping, stacks: [Stack]) {
  claim every stack in stacks { is_subset(stack_meanings(map, stack), through(map, stacks)) }
  claim every each in through(map, stacks) {
    any stack in stacks { stack_meanings(map, stack).has(each) }
  }
}

proof fn one_join_through(map: Mapping, inner: Stack, outer: Stack, a: [Stack], b: [Stack]) {
  require a.has(inner), b.has(outer)
  claim is_subset(stack_meanings(map, inner + outer), joins(through(map, a), through(map, b)))
  claim is_subset(
    joins(stack_meanings(map, inner), stack_meanings(map, outer)),
    through(map, joins(a, b)),
  )

  joined_stack_meanings(map, inner, outer)
  lists.joins_of_subsets(
    stack_meanings(map, inner),
    stack_meanings(map, outer),
    through(map, a),
    through(map, b),
  )
  prove joins(a, b).has(inner + outer)
}

proof fn meanings_join(map: Mapping, x: Stack, y: Stack, a: [Stack], b: [Stack]) {
  require through(map, a).has(x), through(map, b).has(y)
  claim through(map, joins(a, b)).has(x + y)

  through_has(map, a)
  through_has(map, b)
  if a.first_where(inner => stack_meanings(map, inner).has(x)) is some(inner)
      and b.first_where(outer => stack_meanings(map, outer).has(y)) is some(outer) {
    one_join_through(map, inner, outer, a, b)
    lists.joins_has(stack_meanings(map, inner), stack_meanings(map, outer))
  }
}

proof fn joins_through(map: Mapping, a: [Stack], b: [Stack]) {
  claim same_members(through(map, joins(a, b)), joins(through(map, a), through(map, b)))
  prove is_subset(through(map, joins(a, b)), joins(through(map, a), through(map, b))) by {
    prove every inner in a {
      every outer in b {
        is_subset(stack_meanings(map, inner + outer), joins(through(map, a), through(map, b)))
      }
    } by {
      one_join_through(map, inner, outer, a, b)
    }

    lists.joins_has(a, b)
    through_has(map, joins(a, b))
  }

  prove is_subset(joins(through(map, a), through(map, b)), through(map, joins(a, b))) by {
    prove every x in through(map, a) {
      every y in through(map, b) { through(map, joins(a, b)).has(x + y) }
    } by {
      meanings_join(map, x, y, a, b)
    }

    lists.joins_has(through(map, a), through(map, b))
  }
}

proof fn stack_in_one_step(combined: Mapping, earlier: Mapping, later: Mapping, stack: Stack) {
  require does_both(combined, earlier, later)
  claim same_members(
    stack_meanings(combined, stack),
    through(earlier, stack_meanings(later, stack)),
  )

  if stack.size > 0 {
    inner = stack[..stack.size - 1]
    last = stack[stack.size - 1]
    stack_in_one_step(combined, earlier, later, inner)
    prove stack_meanings(combined, stack)
      == joins(stack_meanings(combined, inner), meanings(combined, last))
    prove stack_meanings(later, stack) == joins(stack_meanings(later, inner), meanings(later, last))
    lists.same_parts_same_joins(
      stack_meanings(combined, inner),
      meanings(combined, last),
      through(earlier, stack_meanings(later, inner)),
      through(earlier, meanings(later, last)),
    )
    joins_through(earlier, stack_meanings(later, inner), meanings(later, last))
  }
}

pub proof fn stacks_in_one_step(
  combined: Mapping,
  earlier: Mapping,
  later: Mapping,
  stacks: [Stack],
) {
  require does_both(combined, earlier, later)
  claim same_members(through(combined, stacks), through(earlier, through(later, stacks)))

  if stacks.size > 0 {
    rest = stacks[..stacks.size - 1]
    last = stacks[stacks.size - 1]
    stacks_in_one_step(combined, earlier, later, rest)
    stack_in_one_step(combined, earlier, later, last)
    prove through(combined, stacks) == through(combined, rest) + stack_meanings(combined, last)
    prove through(earlier, through(later, stacks))
      == through(earlier, through(later, rest)) + through(earlier, stack_meanings(later, last))
  }
}

pub proof fn two_in_one_step(
  combined: Mapping,
  earlier: Mapping,
  later: Mapping,
  rest: [Mapping],
  frame: Frame,
) {
  require does_both(combined, earlier, later)
  claim same_members(
    through(combined, in_turn(rest, frame)),
    through(earlier, in_turn([later] + rest, frame)),
  )

  stacks_in_one_step(combined, earlier, later, in_turn(rest, frame))
}
