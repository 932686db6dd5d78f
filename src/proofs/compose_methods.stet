// What is found at the start of a stretch holds at each of its lines, and the composed method keeps
// it.
part of compose_methods

proof fn same_ranges_same_chains(method: Method, a: Line, b: Line) {
  require in_same_ranges(method, a, b)
  claim chains_at(method, a) == chains_at(method, b)
  prove identical(
    method.ranged.filter(entry => entry.range.has(a)),
    method.ranged.filter(entry => entry.range.has(b)),
  )
}

proof fn alike_chains(earlier: Mapping, call: Call, line: Line?, other: Line?, listed: Method) {
  require goes_alike(earlier, call, line, other)
  require earlier.method(call.symbol.class, call.symbol.name) == listed
  claim chains_at(listed, frame_at(call, line).line)
    == chains_at(listed, frame_at(call, other).line)

  if call.rule is :shifted(_)
      and frame_at(call, line).line is some(a)
      and frame_at(call, other).line is some(b) {
    same_ranges_same_chains(listed, a, b)
  }
}

proof fn joined_frame(joined: Call, outer: Call, inner: Call, line: Line?) {
  require is_joined(joined, outer, inner)
  require line is not some(number) or outer.rule.fits(number, number)
  claim frame_at(joined, line) == frame_at(inner, frame_at(outer, line).line)
}

proof fn ways_at(choices: [[Chain]], line: Line?) {
  claim stacks_at(every_way(choices), line)
    == every_way(choices.map(chains => stacks_at(chains, line)))

  lists.every_way_mapped(choices, call => frame_at(call, line))
}

proof fn chains_fit(method: Method, line: Line) {
  claim every chain in chains_at(method, line) {
    every call in chain { call.rule.fits(line, line) }
  }
}

proof fn answers_carry_over(
  candidates: [Chain],
  earlier: Mapping,
  method: Method,
  first: Line,
  line: Line,
) {
  require in_same_ranges(method, first, line)
  require every chain in chains_at(method, first) {
    every call in chain { leads_to_same_ranges(earlier, call, first, line) }
  }

  require if all_go_alike(earlier, chains_at(method, first), first, line) {
    same_members(
      stacks_at(candidates, line),
      through(earlier, stacks_at(chains_at(method, first), line)),
    )
  }

  claim answers_for(candidates, earlier, method, line)

  same_ranges_same_chains(method, first, line)
  chains_fit(method, first)
}

proof fn has_an_answer(chains: [Chain], earlier: Mapping, method: Method, line: Line?) {
  require answers_for(chains, earlier, method, line)
  claim chains.size > 0

  stacks = stacks_at(chains_at(method, line), line)
  stack_has_a_meaning(earlier, stacks[0])
  prove through(earlier, stacks).has(stack_meanings(earlier, stacks[0])[0])
}

proof fn alone_with_no_line(earlier: Mapping, frame: Frame) {
  require frame.line is none
  claim every stack in stack_meanings(earlier, [frame]) { stack.size == 1 }
}

proof fn none_is_folded(chains: [Chain], earlier: Mapping, method: Method) {
  require answers_for(chains, earlier, method, none)
  claim every chain in chains { chain.size == 1 }

  stacks = stacks_at(chains_at(method, none), none)
  prove every stack in stacks {
    every each in stack_meanings(earlier, stack) { each.size == 1 }
  } by {
    alone_with_no_line(earlier, stack[0])
  }
}

proof fn same_chains_answer(a: [Chain], b: [Chain], earlier: Mapping, method: Method, line: Line?) {
  require same_members(a, b), answers_for(b, earlier, method, line)
  claim answers_for(a, earlier, method, line)

  same_chains_same_stacks(a, b, line)
}

proof fn keeps_stretch(
  method: Method,
  stretches: [Stretch],
  fallback: [Chain],
  at: Int,
  line: Line,
) {
  require are_apart(stretches), 0 <= at < stretches.size
  require stretches[at].range.has(line), stretches[at].candidates.size > 0
  require lists_stretches(method.ranged, stretches, fallback)
  require same_members(
    (if method.unranged.size > 0 { method.unranged } else { method.owners }).map(call => [call]),
    fallback,
  )
  claim same_members(chains_at(method, line), stretches[at].candidates)

  covering = method.ranged.filter(entry => entry.range.has(line))
  candidates = stretches[at].candidates
  prove every entry in covering {
    candidates.has(entry.chain) and not same_members(candidates, fallback)
  }

  if not same_members(candidates, fallback) {
    prove every chain in candidates {
      any entry in covering { entry.chain == chain }
    }

    prove covering.size > 0
    prove same_members(covering.map(entry => entry.chain), candidates)
  }
}

proof fn keeps_stretches(
  method: Method,
  stretches: [Stretch],
  owners: [Call],
  entries: [Entry],
  fallback: [Chain],
) {
  require are_apart(stretches), every stretch in stretches { stretch.candidates.size > 0 }
  require lists_stretches(entries, stretches, fallback), is_permutation(method.ranged, entries)
  require same_members(method.owners, owners)
  require fallback
    == (if method.unranged.size > 0 { method.unranged } else { owners }).map(call => [call])
  claim has_candidates_of(method, stretches, owners)
  prove same_members(
    (if method.unranged.size > 0 { method.unranged } else { method.owners }).map(call => [call]),
    fallback,
  )
  prove every at, stretch in stretches {
    every line in stretch.range.first..=stretch.range.last {
      same_members(chains_at(method, line), stretch.candidates)
    }
  } by {
    keeps_stretch(method, stretches, fallback, at, line)
  }
}

proof fn answers_at(
  composed: Method,
  stretches: [Stretch],
  owners: [Call],
  earlier: Mapping,
  method: Method,
  line: Line?,
) {
  require has_candidates_of(composed, stretches, owners), cover_every_line(stretches)
  require every stretch in stretches { is_right(stretch, earlier, method) }
  require answers_for(owners.map(call => [call]), earlier, method, none)
  claim answers_for(chains_at(composed, line), earlier, method, line)

  if line is some(number) {
    if stretches.first_where(stretch => stretch.range.has(number)) is some(stretch) {
      same_chains_answer(chains_at(composed, line), stretch.candidates, earlier, method, line)
    }
  } else {
    same_chains_answer(chains_at(composed, none), owners.map(call => [call]), earlier, method, none)
  }
}
