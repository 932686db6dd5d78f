// What one short method name of one class can stand for, line by line.
import ./lines { Line, LineRule, Range, max_line }

// An original method. `class` is always the full name, even where the map leaves it out.
pub data Symbol { class: Text, name: Text, return_type: Text, parameters: Text }

pub data Call { symbol: Frozen<Symbol>, rule: LineRule }

// The calls that were compiled into one frame, innermost first.
pub type Chain = List<Call>

pub data Entry { range: Range, chain: Chain } where chain.size > 0

pub type Method {
  pub readonly ranged: List<Entry>,  // in order of their first lines
  pub readonly unranged: List<Call>,

  // Every method that has this short name, with no line. Those that were only folded in are left
  // out, since no frame has their name.
  pub readonly owners: List<Call>,

  // `reach[i]` is the highest line that any of `ranged[..=i]` covers. Ranges may overlap, so it
  // takes this to find them by a binary search.
  reach: List<Line>,
}

pub fn Method.new(take ranged: List<Entry>, take unranged: List<Call>) -> Method {
  ranged.sort_by_int(entry => entry.range.first)
  var reach = List<Line>(), highest: Line = 0
  for entry in ranged {
    highest = max(highest, entry.range.last)
    reach.push(highest)
  }

  owners = owners_of(ranged, unranged)
  Method { ranged, unranged, owners, reach }
}

pub fn owners_of(ranged: [Entry], unranged: [Call]) -> List<Call> {
  var symbols = Set<Frozen<Symbol>>()
  for entry in ranged { symbols.add(entry.chain[entry.chain.size - 1].symbol) }
  for call in unranged { symbols.add(call.symbol) }
  symbols.map(symbol => Call { symbol, rule: :unknown })
}

fn Method.covering(self, line: Line) -> List<Entry> {
  from = @reach.partition_point(highest => highest < line)
  to = @ranged.partition_point(entry => entry.range.first <= line)
  @ranged[from..to].filter(entry => entry.range.has(line))
}

// Returns all that a frame at this line could mean.
pub fn Method.candidates(self, line: Line?) -> List<Chain> {
  number = line else return each_alone(@owners)
  covering = @covering(number)
  if not covering.is_empty() { return covering.map(entry => entry.chain) }
  each_alone(if @unranged.is_empty() { @owners } else { @unranged })
}

// Returns how far the lines from this one on have its candidates.
pub fn Method.same_until(self, line: Line) -> Line {
  next = @ranged.partition_point(entry => entry.range.first <= line)
  var last: Line = if next < @ranged.size { @ranged[next].range.first - 1 } else { max_line }
  for entry in @covering(line) { last = min(last, entry.range.last) }
  last
}

pub fn each_alone(calls: [Call]) -> List<Chain> { calls.map(call => [call]) }
