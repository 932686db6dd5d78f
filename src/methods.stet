// What one short method name of one class can stand for, line by line.
import ./lines { Line, LineRule, Range, max_line }
import ./notes { EntryNotes }

// An original method. `class` is always the full name, even where the map leaves it out.
pub data Symbol { class: Text, name: Text, return_type: Text, parameters: Text }

pub data Call { symbol: Frozen<Symbol>, rule: LineRule }

// The calls that were compiled into one frame, innermost first.
pub type Chain = List<Call>

pub data Entry { range: Range, chain: Chain, notes: Frozen<EntryNotes>? = none }
  where chain.size > 0, notes is not some(noted) or noted.null_checked < chain.size

pub type Method {
  pub readonly ranged: List<Entry>,  // in order of their first lines
  pub readonly unranged: List<Call>,

  // Every method that has this short name, with no line. Those that were only folded in are left
  // out, since no frame has their name.
  pub readonly owners: List<Call>,

  // `reach[i]` is the highest line that any of `ranged[..=i]` covers. Ranges may overlap, so it
  // takes this to find them by a binary search.
  reach: List<Line>,
}
  claim @reach.size == @ranged.size
  claim every j in 0..@ranged.size {
    every i in 0..=j {
      @ranged[i].range.first <= @ranged[j].range.first and @ranged[i].range.last <= @reach[j]
    }
  }
  claim every entry in @ranged { is_owner(outermost(entry), @owners) }
  claim every call in @unranged { is_owner(call, @owners) }
  claim every owner in @owners {
    owner.rule is :unknown and is_listed(owner, @ranged, @unranged)
  }
  claim @owners.size > 0
  claim rules_fit(@ranged, @unranged)

spec fn outermost(entry: Entry) -> Call { entry.chain[entry.chain.size - 1] }

spec fn is_owner(call: Call, owners: [Call]) -> Bool {
  any owner in owners { owner.symbol == call.symbol }
}

spec fn is_listed(owner: Call, ranged: [Entry], unranged: [Call]) -> Bool {
  (any entry in ranged { outermost(entry).symbol == owner.symbol })
    or any call in unranged { call.symbol == owner.symbol }
}

fn rules_fit(ranged: [Entry], unranged: [Call]) -> Bool {
  ranged.all(entry => entry.chain.all(call => call.rule.fits(entry.range.first, entry.range.last)))
    and unranged.all(call => call.rule.fits(0, max_line))
}

pub fn Method.new(take ranged: List<Entry>, take unranged: List<Call>) -> Method {
  require ranged.size + unranged.size > 0, rules_fit(ranged, unranged)

  claim is_permutation(result.ranged, old ranged) and result.unranged == old unranged

  ranged.sort_by_int(entry => entry.range.first)
  var reach = List<Line>(), highest: Line = 0
  for entry in ranged {
    highest = max(highest, entry.range.last)
    reach.push(highest)
  }

  owners = owners_of(ranged, unranged)
  Method { ranged, unranged, owners, reach }
}

fn owners_of(ranged: [Entry], unranged: [Call]) -> List<Call> {
  claim every entry in ranged { is_owner(outermost(entry), result) }
  claim every call in unranged { is_owner(call, result) }
  claim every owner in result {
    owner.rule is :unknown and is_listed(owner, ranged, unranged)
  }

  var symbols = Set<Frozen<Symbol>>()
  for entry in ranged { symbols.add(entry.chain[entry.chain.size - 1].symbol) }
  for call in unranged { symbols.add(call.symbol) }
  symbols.map(symbol => Call { symbol, rule: :unknown })
}

pub fn Method.covering(self, line: Line) -> List<Entry> {
  claim identical(result, @ranged.filter(entry => entry.range.has(line)))

  from = @reach.partition_point(highest => highest < line)
  to = @ranged.partition_point(entry => entry.range.first <= line)
  @ranged[from..to].filter(entry => entry.range.has(line))
}

spec fn is_shown(call: Call, chains: [Chain]) -> Bool {
  any chain in chains { chain.size == 1 and chain[0].symbol == call.symbol }
}

// What a frame at this line means: the entries that cover it, or else the methods that have no
// range, or else every method of that name.
pub spec fn chains_at(method: Method, line: Line?) -> [Chain] {
  number = line else return method.owners.map(call => [call])
  covering = method.ranged.filter(entry => entry.range.has(number))
  if covering.size > 0 { return covering.map(entry => entry.chain) }
  (if method.unranged.size > 0 { method.unranged } else { method.owners }).map(call => [call])
}

// Returns all that a frame at this line could mean.
pub fn Method.candidates(self, line: Line?) -> List<Chain> {
  claim result == chains_at(self, line)
  claim result.size > 0 and every chain in result { chain.size > 0 }

  // A line that's covered means the entries that cover it, and nothing else.
  claim if line is some(number) and @ranged.any(entry => entry.range.has(number)) {
    result == @ranged.filter(entry => entry.range.has(number)).map(entry => entry.chain)
  }

  // With no line to go by, no method of this name is left out.
  claim if line is none {
    every entry in @ranged { is_shown(outermost(entry), result) }
      and every call in @unranged { is_shown(call, result) }
  }

  // Nor is one made up, or given a line, when there's nothing to go by.
  claim if line is none
      or line is some(number)
        and @unranged.is_empty()
        and @ranged.all(entry => not entry.range.has(number)) {
    every chain in result {
      chain.size == 1 and chain[0].rule is :unknown and is_listed(chain[0], @ranged, @unranged)
    }
  }

  number = line else return each_alone(@owners)
  covering = @covering(number)
  if not covering.is_empty() { return covering.map(entry => entry.chain) }
  each_alone(if @unranged.is_empty() { @owners } else { @unranged })
}

// Neither line is in a range that the other is outside of.
pub spec fn in_same_ranges(method: Method, a: Int, b: Int) -> Bool {
  every entry in method.ranged {
    (entry.range.first <= a <= entry.range.last) == (entry.range.first <= b <= entry.range.last)
  }
}

pub proof fn same_ranges_same_candidates(method: Method, a: Line, b: Line) {
  require in_same_ranges(method, a, b)

  claim method.candidates(a) == method.candidates(b)

  prove identical(
    method.ranged.filter(entry => entry.range.has(a)),
    method.ranged.filter(entry => entry.range.has(b)),
  )
}

// Returns how far the lines from this one on have its candidates.
pub fn Method.same_until(self, line: Line) -> Line {
  claim result >= line
  claim every other in line..=result { in_same_ranges(self, line, other) }

  next = @ranged.partition_point(entry => entry.range.first <= line)
  var last: Line = if next < @ranged.size { @ranged[next].range.first - 1 } else { max_line }
  covering = @covering(line)
  for at, entry in covering {
    invariant every later in @ranged[next..] { last < later.range.first }
    invariant every done in covering[..at] { last <= done.range.last }

    last = min(last, entry.range.last)
  }

  last
}

pub fn each_alone(calls: [Call]) -> List<Chain> { calls.map(call => [call]) }
