// Carries one method of a later map through an earlier map.
//
// A method's lines fall into stretches, within which both maps give the same calls and only the
// line numbers move. So it's enough to apply the maps in turn at the start of each stretch.
import ./lines { Line, Range, line_by, max_line }
import ./lists { combinations }
import ./mapping { Mapping }
import ./methods { Call, Chain, Entry, Method, Symbol, each_alone, in_same_ranges }

data Stretch { range: Range, candidates: List<Chain> }

// The earlier tool didn't rename this method, though it may have renamed the classes around it.
fn kept_call(earlier: Mapping, call: Call) -> Call {
  symbol = Symbol {
    class: earlier.original_class(call.symbol.class),
    name: call.symbol.name,
    return_type: earlier.original_type(call.symbol.return_type),
    parameters: call.symbol.parameters.split(',')
      .map(each => earlier.original_type(each))
      .join(","),
  }

  Call { symbol: Frozen.of(symbol), rule: call.rule }
}

// `joined` is `inner` as it's reached through `outer`, at every line.
spec fn is_joined(joined: Call, outer: Call, inner: Call) -> Bool {
  joined.symbol == inner.symbol and every line: Int? {
    line_by(joined.rule, line) == line_by(inner.rule, line_by(outer.rule, line))
  }
}

// Returns what a call of the later map means by the earlier one, for a frame at this line.
fn call_through(earlier: Mapping, call: Call, line: Line?) -> List<Chain> {
  claim if earlier.method(call.symbol.class, call.symbol.name) is some(listed) {
    chains = listed.candidates(call.rule.apply(line))
    result.size == chains.size and every i, chain in chains {
      result[i].size == chain.size
        and every j, inner in chain { is_joined(result[i][j], call, inner) }
    }
  }

  method =
    earlier.method(call.symbol.class, call.symbol.name) else return [[kept_call(earlier, call)]]
  method.candidates(call.rule.apply(line)).map(chain => {
    chain.map(inner => Call { symbol: inner.symbol, rule: call.rule.then(inner.rule) })
  })
}

// A frame at either line leads this call to the same ranges of the earlier map. A rule that doesn't
// shift gives one line for both.
spec fn leads_to_same_ranges(earlier: Mapping, call: Call, a: Int, b: Int) -> Bool {
  :shifted(offset) = call.rule else return true
  method = earlier.method(call.symbol.class, call.symbol.name) else return true
  in_same_ranges(method, a + offset, b + offset)
}

// Returns how far the frame's line can rise before `call_through` gives something else.
fn call_same_until(earlier: Mapping, call: Call, line: Line) -> Line {
  claim result >= line
  claim every other in line..=result { leads_to_same_ranges(earlier, call, line, other) }

  :shifted(offset) = call.rule else return max_line
  method = earlier.method(call.symbol.class, call.symbol.name) else return max_line
  min(method.same_until(line + offset) - offset, max_line)
}

// A method is looked up by its name alone, so its overloads all lead to the same candidates.
fn without_signature(earlier: Mapping, call: Call) -> Call {
  if earlier.method(call.symbol.class, call.symbol.name) is none { return call }
  symbol = Symbol { ..call.symbol.value, return_type: "", parameters: "" }
  Call { symbol: Frozen.of(symbol), rule: call.rule }
}

// Hundreds of overloads can share a name, and following each would take cubic time.
fn distinct_lookups(earlier: Mapping, chains: [Chain]) -> List<Chain> {
  if chains.size == 1 { return copy chains }
  Set.of(chains.map(chain => chain.map(call => without_signature(earlier, call)))).into_list()
}

fn candidates_through(earlier: Mapping, chains: [Chain], line: Line?) -> List<Chain> {
  var found = Set<Chain>()
  for chain in distinct_lookups(earlier, chains) {
    for joined in take combinations(chain.map(call => call_through(earlier, call, line))) {
      found.put(joined)
    }
  }

  found.into_list()
}

fn stretch_from(earlier: Mapping, method: Method, first: Line) -> Stretch {
  claim result.range.first == first

  // Both maps choose the same entries at every line of the stretch.
  claim every other in first..=result.range.last { in_same_ranges(method, first, other) }
  claim every chain in method.candidates(first) {
    every call in chain {
      every other in first..=result.range.last { leads_to_same_ranges(earlier, call, first, other) }
    }
  }

  chains = method.candidates(first)
  var last = method.same_until(first)
  for chain in chains {
    for call in chain { last = min(last, call_same_until(earlier, call, first)) }
  }

  Stretch { range: Range { first, last }, candidates: candidates_through(earlier, chains, first) }
}

fn stretches_of(earlier: Mapping, method: Method) -> List<Stretch> {
  // Every line is in exactly one stretch.
  claim result.size > 0 and result[0].range.first == 0
  claim result[result.size - 1].range.last == max_line
  claim every at in 1..result.size { result[at].range.first == result[at - 1].range.last + 1 }

  // Each is one that `stretch_from` makes its claims about.
  claim every stretch in result {
    stretch.range == stretch_from(earlier, method, stretch.range.first).range
  }

  var stretches = List<Stretch>(), first: Line = 0
  loop {
    stretch = stretch_from(earlier, method, first)
    last = stretch.range.last
    stretches.push(stretch)
    if last == max_line { return stretches }
    first = last + 1
  }
}

// Returns the method that has these unranged calls, and a range for each stretch that they don't
// answer for. But if that would change the candidates for a frame with no line, it returns none.
fn method_with(stretches: [Stretch], owners: [Call], unranged: [Call]) -> Method? {
  fallback = Set.of(each_alone(if unranged.is_empty() { owners } else { unranged }))
  var ranged = List<Entry>()
  for stretch in stretches {
    if Set.of(stretch.candidates) == fallback { continue }
    for chain in stretch.candidates { ranged.push(Entry { range: stretch.range, chain }) }
  }

  if ranged.is_empty() and unranged.is_empty() { return none }
  method = Method.new(ranged, copy unranged)
  if Set.of(method.owners) == Set.of(owners) { method } else { none }
}

// Returns the stretch's calls, if a map can list them without a range.
fn as_unranged(stretch: Stretch) -> List<Call>? {
  for chain in stretch.candidates {
    if chain.size > 1 or chain[0].rule is :shifted(offset) and offset != 0 { return none }
  }

  stretch.candidates.map(chain => chain[0])
}

pub fn compose_method(earlier: Mapping, method: Method) -> Method {
  stretches = stretches_of(earlier, method)
  owners = candidates_through(earlier, method.candidates(none), none).map(chain => chain[0])

  // Any of these three gives the same answers. The first two read as a shrinker would write them.
  if as_unranged(stretches[stretches.size - 1]) is some(calls) and Set.of(calls) != Set.of(owners) {
    if method_with(stretches, owners, calls) is some(composed) { return composed }
  }

  method_with(stretches, owners, [])
    else method_with(stretches, owners, owners)
    else panic("a stretch only has methods that a frame with no line could mean")
}
