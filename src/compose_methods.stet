// Carries one method of a later map through an earlier map.
//
// A method's lines fall into stretches, within which both maps give the same calls and only the
// line numbers move. So it's enough to apply the maps in turn at the start of each stretch.
part proofs/compose_methods

import ./frames { Frame }
import ./lines { Line, Range, line_by, max_line }
import ./lists { combinations, every_way, same_members, without_repeats }
import ./mapping { Mapping }
import ./meanings {
  frame_at, meanings, same_chains_same_stacks, same_stacks_through, stack_has_a_meaning,
  stack_meanings, stacks_at, through,
}
import ./methods { Call, Chain, Entry, Method, Symbol, chains_at, each_alone, in_same_ranges }

data Stretch { range: Range, candidates: List<Chain> }

// The earlier tool didn't rename this method, though it may have renamed the classes around it.
fn kept_call(earlier: Mapping, call: Call) -> Call {
  claim result.symbol.class == earlier.original_class(call.symbol.class)
  claim result.symbol.name == call.symbol.name and result.rule == call.rule

  symbol = Symbol {
    class: earlier.original_class(call.symbol.class),
    name: call.symbol.name,
    return_type: earlier.original_type(call.symbol.return_type),
    parameters: call.symbol.parameters.split(',')
      .map(each => earlier.original_type(each))
      .join(","),
  }

  Call { symbol: Frozen.of(symbol), rule: call.rule }
}

// `joined` is `inner` as it's reached through `outer`, at every line.
spec fn is_joined(joined: Call, outer: Call, inner: Call) -> Bool {
  joined.symbol == inner.symbol and every line: Int? {
    line_by(joined.rule, line) == line_by(inner.rule, line_by(outer.rule, line))
  }
}

// What's worked out for this call at `line` also holds at `other`.
spec fn goes_alike(earlier: Mapping, call: Call, line: Line?, other: Line?) -> Bool {
  match (line, other) {
    (some(a), some(b)) =>
      call.rule.fits(a, a) and call.rule.fits(b, b) and leads_to_same_ranges(earlier, call, a, b)
    (none, none) => true
    else => false
  }
}

spec fn all_go_alike(earlier: Mapping, chains: [Chain], line: Line?, other: Line?) -> Bool {
  every chain in chains {
    every call in chain { goes_alike(earlier, call, line, other) }
  }
}

// Returns what a call of the later map means by the earlier one, for a frame at this line.
fn call_through(earlier: Mapping, call: Call, line: Line?) -> List<Chain> {
  claim if earlier.method(call.symbol.class, call.symbol.name) is some(listed) {
    chains = listed.candidates(call.rule.apply(line))
    result.size == chains.size and every i, chain in chains {
      result[i].size == chain.size
        and every j, inner in chain { is_joined(result[i][j], call, inner) }
    }
  }

  claim every other: Line? {
    if goes_alike(earlier, call, line, other) {
      stacks_at(result, other) == meanings(earlier, frame_at(call, other))
    }
  } by {
    if earlier.method(call.symbol.class, call.symbol.name) is some(listed)
        and goes_alike(earlier, call, line, other) {
      alike_chains(earlier, call, line, other, listed)
      chains = chains_at(listed, frame_at(call, line).line)
      prove every i, chain in chains {
        every j, inner in chain {
          frame_at(result[i][j], other) == frame_at(inner, frame_at(call, other).line)
        }
      } by {
        joined_frame(result[i][j], call, inner, other)
      }
    }
  }

  method =
    earlier.method(call.symbol.class, call.symbol.name) else return [[kept_call(earlier, call)]]
  method.candidates(call.rule.apply(line)).map(chain => {
    chain.map(inner => Call { symbol: inner.symbol, rule: call.rule.then(inner.rule) })
  })
}

// A frame at either line leads this call to the same ranges of the earlier map. A rule that doesn't
// shift gives one line for both.
spec fn leads_to_same_ranges(earlier: Mapping, call: Call, a: Int, b: Int) -> Bool {
  :shifted(offset) = call.rule else return true
  method = earlier.method(call.symbol.class, call.symbol.name) else return true
  in_same_ranges(method, a + offset, b + offset)
}

// Returns how far the frame's line can rise before `call_through` gives something else.
fn call_same_until(earlier: Mapping, call: Call, line: Line) -> Line {
  claim result >= line
  claim every other in line..=result { leads_to_same_ranges(earlier, call, line, other) }

  :shifted(offset) = call.rule else return max_line
  method = earlier.method(call.symbol.class, call.symbol.name) else return max_line
  min(method.same_until(line + offset) - offset, max_line)
}

// A method is looked up by its name alone, so its overloads all lead to the same candidates.
fn without_signature(earlier: Mapping, call: Call) -> Call {
  claim result.symbol.class == call.symbol.class and result.symbol.name == call.symbol.name
  claim result.rule == call.rule

  if earlier.method(call.symbol.class, call.symbol.name) is none { return call }
  symbol = Symbol { ..call.symbol.value, return_type: "", parameters: "" }
  Call { symbol: Frozen.of(symbol), rule: call.rule }
}

// Hundreds of overloads can share a name, and following each would take cubic time.
fn distinct_lookups(earlier: Mapping, chains: [Chain]) -> List<Chain> {
  claim every line: Line? {
    same_members(stacks_at(result, line), stacks_at(chains, line))
  }

  claim every line: Line? {
    every other: Line? {
      if all_go_alike(earlier, chains, line, other) { all_go_alike(earlier, result, line, other) }
    }
  }

  if chains.size == 1 { return copy chains }
  bare = chains.map(chain => chain.map(call => without_signature(earlier, call)))
  prove every line: Line? { stacks_at(bare, line) == stacks_at(chains, line) }
  without_repeats(bare)
}

fn chain_through(earlier: Mapping, chain: Chain, line: Line?) -> List<Chain> {
  claim every other: Line? {
    if every call in chain { goes_alike(earlier, call, line, other) } {
      stacks_at(result, other) == stack_meanings(earlier, chain.map(call => frame_at(call, other)))
    }
  }

  choices = chain.map(call => call_through(earlier, call, line))
  prove every other: Line? {
    stacks_at(every_way(choices), other)
      == every_way(choices.map(chains => stacks_at(chains, other)))
  } by {
    ways_at(choices, other)
  }

  combinations(choices)
}

fn candidates_through(earlier: Mapping, chains: [Chain], line: Line?) -> List<Chain> {
  claim every other: Line? {
    if all_go_alike(earlier, chains, line, other) {
      same_members(stacks_at(result, other), through(earlier, stacks_at(chains, other)))
    }
  }

  lookups = distinct_lookups(earlier, chains)
  found = lookups.flat_map(chain => chain_through(earlier, chain, line))
  prove every other: Line? {
    if all_go_alike(earlier, lookups, line, other) {
      stacks_at(found, other) == through(earlier, stacks_at(lookups, other))
    }
  }

  prove every other: Line? {
    same_members(
      through(earlier, stacks_at(lookups, other)),
      through(earlier, stacks_at(chains, other)),
    )
  } by {
    same_stacks_through(earlier, stacks_at(lookups, other), stacks_at(chains, other))
  }

  spec all = found
  distinct = without_repeats(found)
  prove every other: Line? {
    same_members(stacks_at(distinct, other), stacks_at(all, other))
  } by {
    same_chains_same_stacks(distinct, all, other)
  }

  distinct
}

// At this line, the chains mean just what the later method and then the earlier map do.
pub spec fn answers_for(chains: [Chain], earlier: Mapping, method: Method, line: Line?) -> Bool {
  opaque
  same_members(stacks_at(chains, line), through(earlier, stacks_at(chains_at(method, line), line)))
}

spec fn is_right(stretch: Stretch, earlier: Mapping, method: Method) -> Bool {
  every line in stretch.range.first..=stretch.range.last {
    answers_for(stretch.candidates, earlier, method, line)
  }
}

fn stretch_from(earlier: Mapping, method: Method, first: Line) -> Stretch {
  claim result.range.first == first
  claim is_right(result, earlier, method)

  // Both maps choose the same entries at every line of the stretch.
  claim every other in first..=result.range.last { in_same_ranges(method, first, other) }
  claim every chain in method.candidates(first) {
    every call in chain {
      every other in first..=result.range.last { leads_to_same_ranges(earlier, call, first, other) }
    }
  }

  chains = method.candidates(first)
  var last = method.same_until(first)
  for at, chain in chains {
    invariant first <= last <= method.same_until(first)
    invariant every done in chains[..at] {
      every call in done { last <= call_same_until(earlier, call, first) }
    }

    for call in chain { last = min(last, call_same_until(earlier, call, first)) }
  }

  candidates = candidates_through(earlier, chains, first)
  prove every line in first..=last { answers_for(candidates, earlier, method, line) } by {
    answers_carry_over(candidates, earlier, method, first, line)
  }

  Stretch { range: Range { first, last }, candidates }
}

spec fn are_apart(stretches: [Stretch]) -> Bool {
  every j in 0..stretches.size {
    every i in 0..j { stretches[i].range.last < stretches[j].range.first }
  }
}

spec fn cover_every_line(stretches: [Stretch]) -> Bool {
  stretches.size > 0
    and stretches[0].range.first == 0
    and stretches[stretches.size - 1].range.last == max_line
    and every at in 1..stretches.size {
      stretches[at].range.first == stretches[at - 1].range.last + 1
    }
}

fn stretches_of(earlier: Mapping, method: Method) -> List<Stretch> {
  // Every line is in exactly one stretch.
  claim cover_every_line(result) and are_apart(result)
  claim every stretch in result { is_right(stretch, earlier, method) }

  // Each is one that `stretch_from` makes its claims about.
  claim every stretch in result {
    stretch.range == stretch_from(earlier, method, stretch.range.first).range
  }

  var stretches = List<Stretch>(), first: Line = 0
  loop {
    invariant first
      == if stretches.is_empty() { 0 } else { stretches[stretches.size - 1].range.last + 1 }

    stretch = stretch_from(earlier, method, first)
    last = stretch.range.last
    stretches.push(stretch)
    if last == max_line { return stretches }
    first = last + 1
  }
}

// The entries are the candidates of just those stretches that the fallback doesn't answer for.
spec fn lists_stretches(entries: [Entry], stretches: [Stretch], fallback: [Chain]) -> Bool {
  (every entry in entries {
    any stretch in stretches {
      entry.range == stretch.range
        and stretch.candidates.has(entry.chain)
        and not same_members(stretch.candidates, fallback)
    }
  })
    and every stretch in stretches {
      same_members(stretch.candidates, fallback) or every chain in stretch.candidates {
        any entry in entries { entry.range == stretch.range and entry.chain == chain }
      }
    }
}

fn entries_for(stretches: [Stretch], fallback: [Chain]) -> List<Entry> {
  claim lists_stretches(result, stretches, fallback)

  fallback_set = Set.of(fallback)
  var entries = List<Entry>()
  for at, stretch in stretches {
    invariant lists_stretches(entries, stretches[..at], fallback)

    if Set.of(stretch.candidates) == fallback_set { continue }
    entries.append(stretch.candidates.map(chain => Entry { range: stretch.range, chain }))
  }

  entries
}

spec fn has_candidates_of(method: Method, stretches: [Stretch], owners: [Call]) -> Bool {
  same_members(method.owners, owners) and every stretch in stretches {
    every line in stretch.range.first..=stretch.range.last {
      same_members(chains_at(method, line), stretch.candidates)
    }
  }
}

// Returns the method that has these unranged calls, and a range for each stretch that they don't
// answer for. But if that would change the candidates for a frame with no line, it returns none.
fn method_with(stretches: [Stretch], owners: [Call], unranged: [Call]) -> Method? {
  proved require are_apart(stretches), every stretch in stretches { stretch.candidates.size > 0 }

  claim if result is some(method) { has_candidates_of(method, stretches, owners) }

  fallback = each_alone(if unranged.is_empty() { owners } else { unranged })
  ranged = entries_for(stretches, fallback)
  if ranged.is_empty() and unranged.is_empty() { return none }

  spec entries = ranged
  method = Method.new(ranged, copy unranged)
  if Set.of(method.owners) != Set.of(owners) { return none }

  proof keeps_stretches(method, stretches, owners, entries, fallback)
  method
}

// Returns the stretch's calls, if a map can list them without a range.
fn as_unranged(stretch: Stretch) -> List<Call>? {
  for chain in stretch.candidates {
    if chain.size > 1 or chain[0].rule is :shifted(offset) and offset != 0 { return none }
  }

  stretch.candidates.map(chain => chain[0])
}

// Any of the three that it tries gives the same answers. The first two read as a shrinker would
// write them.
fn plainest_method(stretches: [Stretch], owners: [Call]) -> Method {
  proved require are_apart(stretches), every stretch in stretches { stretch.candidates.size > 0 }

  claim has_candidates_of(result, stretches, owners)

  if as_unranged(stretches[stretches.size - 1]) is some(calls) and Set.of(calls) != Set.of(owners) {
    if method_with(stretches, owners, calls) is some(composed) { return composed }
  }

  method_with(stretches, owners, [])
    else method_with(stretches, owners, owners)
    else panic("a stretch only has methods that a frame with no line could mean")
}

// Returns what a frame with no line could mean.
fn owners_through(earlier: Mapping, method: Method) -> List<Call> {
  claim answers_for(result.map(call => [call]), earlier, method, none)

  chains = candidates_through(earlier, method.candidates(none), none)
  proof none_is_folded(chains, earlier, method)
  chains.map(chain => chain[0])
}

pub spec fn is_composed_method(composed: Method, earlier: Mapping, later: Method) -> Bool {
  opaque
  every line: Line? { answers_for(chains_at(composed, line), earlier, later, line) }
}

pub fn compose_method(earlier: Mapping, method: Method) -> Method {
  claim is_composed_method(result, earlier, method)

  stretches = stretches_of(earlier, method)
  prove every stretch in stretches { stretch.candidates.size > 0 } by {
    has_an_answer(stretch.candidates, earlier, method, stretch.range.first)
  }

  owners = owners_through(earlier, method)
  composed = plainest_method(stretches, owners)
  prove every line: Line? {
    answers_for(chains_at(composed, line), earlier, method, line)
  } by {
    answers_at(composed, stretches, owners, earlier, method, line)
  }

  composed
}
