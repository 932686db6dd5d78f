part of compose_methods

proof fn same_ranges_same_chains(method: Method, a: Line, b: Line) {
  require in_same_ranges(method, a, b)
  claim chains_at(method, a) == chains_at(method, b)
  prove method.ranged.filter(entry => entry.range.has(a))
    == method.ranged.filter(entry => entry.range.has(b))
}

proof fn alike_chains(earlier: Mapping, call: Call, line: Line?, other: Line?, listed: Method) {
  require goes_alike(earlier, call, line, other)
  require earlier.method(call.symbol.class, call.symbol.name) == listed
  claim chains_at(listed, frame_at(call, line).line)
    == chains_at(listed, frame_at(call, other).line)

  if call.rule is :shifted(_)
      and frame_at(call, line).line is some(a)
      and frame_at(call, other).line is some(b) {
    same_ranges_same_chains(listed, a, b)
  }
}

proof fn joined_frame(joined: Call, outer: Call, inner: Call, line: Line?) {
  require is_joined(joined, outer, inner)
  require line is not some(number) or outer.rule.fits(number, number)
  claim frame_at(joined, line) == frame_at(inner, frame_at(outer, line).line)
}

proof fn ways_at(choices: [[Chain]], line: Line?) {
  claim stacks_at(every_way(choices), line)
    == every_way(choices.map(chains => stacks_at(chains, line)))

  lists.every_way_mapped(choices, call => frame_at(call, line))
}

proof fn chains_fit(method: Method, line: Line) {
  claim every chain in chains_at(method, line) {
    every call in chain { call.rule.fits(line, line) }
  }
}

proof fn stacks_of_parts(earlier: Mapping, chains: [Chain], parts: [[Chain]], line: Line?) {
  require parts.size == chains.size
  require every at, chain in chains {
    stacks_at(parts[at], line) == stack_meanings(earlier, chain.map(call => frame_at(call, line)))
  }

  claim stacks_at(parts.flat_map(part => part), line) == through(earlier, stacks_at(chains, line))

  if chains.size > 0 {
    n = chains.size - 1
    stacks_of_parts(earlier, chains[..n], parts[..n], line)
  }
}

proof fn answers_carry_over(
  candidates: [Chain],
  earlier: Mapping,
  method: Method,
  first: Line,
  line: Line,
) {
  require in_same_ranges(method, first, line)
  require every chain in chains_at(method, first) {
    every call in chain { leads_to_same_ranges(earlier, call, first, line) }
  }

  require if all_go_alike(earlier, chains_at(method, first), first, line) {
    same_members(
      stacks_at(candidates, line),
      through(earlier, stacks_at(chains_at(method, first), line)),
    )
  }

  claim answers_for(candidates, earlier, method, line)

  same_ranges_same_chains(method, first, line)
  chains_fit(method, first)
  chains_fit(method, line)
  prove all_go_alike(earlier, chains_at(method, first), first, line)
  unfold answers_for(candidates, earlier, method, line)
}
