// Carries one method of a later map through an earlier map.
//
// A method's lines fall into stretches, within which both maps give the same calls and only the
// line numbers move. So it's enough to apply the maps in turn at the start of each stretch.
import ./frames { combinations }
import ./lines { Line, Range, max_line }
import ./mapping { Mapping }
import ./methods { Call, Chain, Entry, Method, Symbol, each_alone }

data Stretch { range: Range, candidates: List<Chain> }

// The earlier tool didn't rename this method, though it may have renamed the classes around it.
fn kept_call(earlier: Mapping, call: Call) -> Call {
  symbol = Symbol {
    class: earlier.original_class(call.symbol.class),
    name: call.symbol.name,
    return_type: earlier.original_type(call.symbol.return_type),
    parameters: call.symbol.parameters.split(',')
      .map(each => earlier.original_type(each))
      .join(","),
  }

  Call { symbol: Frozen.of(symbol), rule: call.rule }
}

// Returns what a call of the later map means by the earlier one, for a frame at this line.
fn call_through(earlier: Mapping, call: Call, line: Line?) -> List<Chain> {
  method =
    earlier.method(call.symbol.class, call.symbol.name) else return [[kept_call(earlier, call)]]
  method.candidates(call.rule.apply(line)).map(chain => {
    chain.map(inner => Call { symbol: inner.symbol, rule: call.rule.then(inner.rule) })
  })
}

// Returns how far the frame's line can rise before `call_through` gives something else.
fn call_same_until(earlier: Mapping, call: Call, line: Line) -> Line {
  :shifted(offset) = call.rule else return max_line
  method = earlier.method(call.symbol.class, call.symbol.name) else return max_line
  min(method.same_until(line + offset) - offset, max_line)
}

// A method is looked up by its name alone, so its overloads all lead to the same candidates.
fn without_signature(earlier: Mapping, call: Call) -> Call {
  if earlier.method(call.symbol.class, call.symbol.name) is none { return call }
  symbol = Symbol { ..call.symbol.value, return_type: "", parameters: "" }
  Call { symbol: Frozen.of(symbol), rule: call.rule }
}

// Hundreds of overloads can share a name, and following each would take cubic time.
fn distinct_lookups(earlier: Mapping, chains: [Chain]) -> List<Chain> {
  if chains.size == 1 { return copy chains }
  Set.of(chains.map(chain => chain.map(call => without_signature(earlier, call)))).into_list()
}

fn candidates_through(earlier: Mapping, chains: [Chain], line: Line?) -> List<Chain> {
  var found = Set<Chain>()
  for chain in distinct_lookups(earlier, chains) {
    for joined in take combinations(chain.map(call => call_through(earlier, call, line))) {
      found.put(joined)
    }
  }

  found.into_list()
}

fn stretch_from(earlier: Mapping, method: Method, first: Line) -> Stretch {
  chains = method.candidates(first)
  var last = method.same_until(first)
  for chain in chains {
    for call in chain { last = min(last, call_same_until(earlier, call, first)) }
  }

  Stretch { range: Range { first, last }, candidates: candidates_through(earlier, chains, first) }
}

// The stretches are in order, and cover every line.
fn stretches_of(earlier: Mapping, method: Method) -> List<Stretch> {
  var stretches = List<Stretch>(), first: Line = 0
  loop {
    stretch = stretch_from(earlier, method, first)
    last = stretch.range.last
    stretches.push(stretch)
    if last == max_line { return stretches }
    first = last + 1
  }
}

// Returns the method that has these unranged calls, and a range for each stretch that they don't
// answer for. But if that would change the candidates for a frame with no line, it returns none.
fn method_with(stretches: [Stretch], owners: [Call], unranged: [Call]) -> Method? {
  fallback = Set.of(each_alone(if unranged.is_empty() { owners } else { unranged }))
  var ranged = List<Entry>()
  for stretch in stretches {
    if Set.of(stretch.candidates) == fallback { continue }
    for chain in stretch.candidates { ranged.push(Entry { range: stretch.range, chain }) }
  }

  method = Method.new(ranged, copy unranged)
  if Set.of(method.owners) == Set.of(owners) { method } else { none }
}

// Returns the stretch's calls, if a map can list them without a range.
fn as_unranged(stretch: Stretch) -> List<Call>? {
  for chain in stretch.candidates {
    if chain.size > 1 or chain[0].rule is :shifted(offset) and offset != 0 { return none }
  }

  stretch.candidates.map(chain => chain[0])
}

pub fn compose_method(earlier: Mapping, method: Method) -> Method {
  stretches = stretches_of(earlier, method)
  owners = candidates_through(earlier, method.candidates(none), none).map(chain => chain[0])

  // Any of these three gives the same answers. The first two read as a shrinker would write them.
  if as_unranged(stretches[stretches.size - 1]) is some(calls) and Set.of(calls) != Set.of(owners) {
    if method_with(stretches, owners, calls) is some(composed) { return composed }
  }

  method_with(stretches, owners, [])
    else method_with(stretches, owners, owners)
    else panic("a stretch only has methods that a frame with no line could mean")
}
