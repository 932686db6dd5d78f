// The notes that R8 writes below a method's line, as JSON.
import json { Json }
import ./lines { Line }

// For each line of an outline, the line of its caller that it was taken from.
pub type Positions = Map<Line, Line>

pub type Note =
  | synthesized
  | outline
  | null_check(calls: Int)  // this many of the innermost calls never began if a pointer was null
  | outline_call(Positions)

// All that the notes say of one entry. The two flags are about its outermost call's method.
pub data EntryNotes {
  is_synthesized: Bool = false,
  is_outline: Bool = false,
  null_checked: Size = 0,  // how many of its calls a null check leaves out
  positions: Positions = Map(),
}

pub const id_prefix = "com.android.tools.r8."
const null_condition = "throws(Ljava/lang/NullPointerException;)"

// Each kind has a record of its own, so that no other key is checked.
data BareNote { id: Text }
data Rewrite { id: Text, conditions: List<Text>, actions: List<Text> }
data Callsite { id: Text, positions: Map<Text, Line> }

BareNote is Json
Rewrite is Json
Callsite is Json

fn parse_null_check(text: Str) -> Note? {
  rewrite = try json.try_decode<Rewrite>(text)
  [condition] = rewrite.conditions else return none
  [action] = rewrite.actions else return none
  if condition != null_condition { return none }

  digits = try action.strip_prefix("removeInnerFrames(")?.strip_suffix(")")
  :null_check(try digits.parse_digits(10))
}

fn parse_outline_call(text: Str) -> Note? {
  callsite = try json.try_decode<Callsite>(text)
  var positions = Positions()
  for digits, line in callsite.positions {
    _ = positions.get_or_insert(try Line.of(try digits.parse_digits(10)), line)
  }

  :outline_call(positions)
}

// Takes a JSON object and its id. Returns none if it's malformed, or isn't a note that's used.
pub fn parse(id: Str, text: Str) -> Note? {
  match try id.strip_prefix(id_prefix) {
    "synthesized" => :synthesized
    "outline" => :outline
    "rewriteFrame" => parse_null_check(text)
    "outlineCallsite" => parse_outline_call(text)
    else => none
  }
}

// Returns the notes that say this, if they're put below the entry's last line.
pub fn EntryNotes.list(self) -> List<Note> {
  var all = List<Note>()
  if @is_synthesized { all.push(:synthesized) }
  if @is_outline { all.push(:outline) }
  if @null_checked > 0 { all.push(:null_check(@null_checked)) }
  if not @positions.is_empty() { all.push(:outline_call(@positions)) }
  all
}

pub fn Note.json(self) -> Text {
  match self {
    :synthesized => json.encode(BareNote { id: "{id_prefix}synthesized" })
    :outline => json.encode(BareNote { id: "{id_prefix}outline" })
    :null_check(calls) => json.encode(Rewrite {
      id: "{id_prefix}rewriteFrame",
      conditions: [null_condition],
      actions: ["removeInnerFrames({calls})"],
    })
    :outline_call(positions) => json.encode(Callsite {
      id: "{id_prefix}outlineCallsite",
      positions: Map.of_pairs(positions.map((from, to) => ("{from}", to))),
    })
  }
}
