// A slow, plain model of what maps mean, and random maps to try it on. It's written from the README
// and calls none of the program's code.
import random { Rng }
import ./samples

// With so few names and lines, maps often overlap, reuse each other's names and leave gaps.
pub const class_names: List<Text> = ["a", "b", "c.d", "e f.g h$1"]
pub const method_names: List<Text> = ["a", "b", "c"]
pub const highest_line = 9

pub data Place { class: Text, method: Text, line: Int? }

type Note = synthesized | outline | null_check(Int) | positions(List<(Int, Int)>) | malformed

// One member line, and the notes below it. `original` is the numbers after its parameters.
data Row {
  return_type: Text,
  class: Text,
  method: Text,
  parameters: Text,
  original: List<Int>,
  notes: List<Note> = [],
}

// The member lines for one frame, innermost first.
data Group { short_name: Text, range: (Int, Int)?, rows: List<Row> }
data Section { original: Text, short_name: Text, has_file: Bool, groups: List<Group> }
pub data Model { sections: List<Section> }

fn pick(edit rng: Rng, names: [Text]) -> Text { names[rng.below(names.size)] }

fn random_row(edit rng: Rng, class: Str, width: Int, needs_lines: Bool) -> Row {
  first = rng.below(6)
  original: List<Int> = match rng.below(if needs_lines { 4 } else { 6 }) {
    0 => [first]
    1 | 2 => [first, first + width]
    3 => [first, first + rng.below(3)]
    else => []
  }

  Row {
    return_type: pick(edit rng, ["void", "a", "b[]"]),  // An earlier map may give these a space.
    class: if rng.below(3) == 0 { pick(edit rng, class_names) } else { class },
    method: pick(edit rng, method_names),
    parameters: pick(edit rng, ["", "int", "a[],b", "e f.g h$1"]),
    original,
  }
}

fn random_group(edit rng: Rng, class: Str) -> Group {
  short_name = pick(edit rng, method_names)
  if rng.below(4) == 0 {
    return Group { short_name, range: none, rows: [random_row(edit rng, class, 0, false)] }
  }

  first = rng.below(6)
  width = rng.below(4)
  var rows: List<Row> = [random_row(edit rng, class, width, needs_lines: false)]
  if rng.below(3) == 0 {
    // Two rows are a call and its caller if either gives an original line.
    rows.push(random_row(edit rng, class, width, needs_lines: rows[0].original.is_empty()))
  }

  Group { short_name, range: (first, first + width), rows }
}

pub fn random_model(edit rng: Rng) -> Model {
  var sections = List<Section>()
  for short_name in class_names {
    if rng.below(4) == 0 { continue }
    original = pick(edit rng, class_names)
    count = rng.below(6)
    groups = List.filled_by(count, _ => random_group(edit rng, original))
    sections.push(Section { original, short_name, has_file: rng.below(3) == 0, groups })
  }

  Model { sections }
}

fn random_note(edit rng: Rng) -> Note {
  match rng.below(9) {
    0 | 1 => :synthesized
    2 | 3 | 4 => :outline
    5 => :null_check(rng.below(4))
    6 | 7 => :positions(
      List
        .filled_by(highest_line, from => (from, rng.below(highest_line + 1)))
        .filter(((_, to)) => to != 4)
    )
    else => :malformed
  }
}

// Adds callers too, since the notes work together on longer entries, and on several of one method.
pub fn Model.add_notes(edit self, edit rng: Rng) {
  for edit section in @sections {
    caller = random_row(edit rng, section.original, 0, needs_lines: true)
    for edit group in section.groups {
      if group.range is not none and rng.below(2) == 0 { group.rows.push(caller) }
      for edit row in group.rows {
        count = rng.below(3)
        row.notes = List.filled_by(count, _ => random_note(edit rng))
      }
    }
  }
}

fn Note.comment(self) -> Text {
  match self {
    :synthesized => samples.synthesized
    :outline => samples.outline
    :null_check(calls) => samples.null_check(calls)
    :positions(pairs) => samples.outline_call(pairs)
    :malformed => samples.null_check(1).replace("Null", "")
  }
}

pub fn Model.map_text(self, file: Str) -> Text {
  var text = ""
  for section in @sections {
    text.add("{section.original} -> {section.short_name}:\n")
    if section.has_file {
      text.add("# \{\"id\":\"sourceFile\",\"fileName\":\"{file}\"}\n")
    }

    for group in section.groups {
      text.add(`# {"id":"namemap.alternative"}` + "\n")
      range = group.range.map(((first, last)) => "{first}:{last}:") else ""
      for row in group.rows {
        name = if row.class == section.original {
          "{row.method}"
        } else {
          "{row.class}.{row.method}"
        }

        original = row.original.map(line => ":{line}").join("")
        signature = "{row.return_type} {name}({row.parameters})"
        text.add("  {range}{signature}{original} -> {group.short_name}\n")
        for note in row.notes { text.add("    {note.comment()}\n") }
      }
    }
  }

  text
}

fn original_line(row: Row, range: (Int, Int)?, line: Int) -> Int? {
  if row.original.is_empty() { return line }
  first = row.original[0]
  last = row.original[row.original.size - 1]
  if row.original.size == 2 and range == (first, last) { return line }
  original = if first == last { first } else { first + (line - (try range).0) }
  is_unchanged = first < last and original == line
  if original == 0 and not is_unchanged { none } else { original }
}

fn Model.meanings(self, place: Place) -> List<List<Place>> {
  section = @sections.first_where(each => each.short_name == place.class) else return [[place]]
  named = section.groups.filter(group => group.short_name == place.method)
  if named.is_empty() { return [[Place { ..place, class: section.original }]] }

  if place.line is some(line) {
    var groups = named.filter(group => group.range is some((first, last)) and first <= line <= last)
    if groups.is_empty() { groups = named.filter(group => group.range is none) }
    if not groups.is_empty() {
      return groups.map(group => group.rows.map(row => {
        Place { class: row.class, method: row.method, line: original_line(row, group.range, line) }
      }))
    }
  }

  named.map(group => {
    outermost = group.rows[group.rows.size - 1]
    [Place { class: outermost.class, method: outermost.method, line: none }]
  })
}

fn Model.stack_meanings(self, stack: [Place]) -> List<List<Place>> {
  if stack.is_empty() { return [[]] }
  callers = @stack_meanings(stack[1..])
  @meanings(stack[0]).flat_map(inner => callers.map(outer => inner + outer))
}

pub fn original_class(models: [Model], short_name: Str) -> Text {
  var name: Text = short_name
  for model in reverse models {
    if model.sections.first_where(each => each.short_name == name) is some(section) {
      name = section.original
    }
  }

  name
}

// Each map is asked about the class under the name that it knows.
pub fn lists_method(models: [Model], class: Str, method: Str) -> Bool {
  for at, model in models {
    place = Place { class: original_class(models[at + 1..], class), method, line: none }
    if not model.groups_named(place).is_empty() { return true }
  }

  false
}

pub fn meanings_in_turn(models: [Model], place: Place) -> Set<List<Place>> {
  var stacks: List<List<Place>> = [[place]]
  for model in reverse models {
    stacks = stacks.flat_map(stack => model.stack_meanings(stack))
  }

  Set.of(stacks)
}

// A line of a trace. A frame has the candidates that the maps so far gave it.
pub type TraceLine = null_pointer | other | frame(Set<List<Place>>)

fn Model.groups_named(self, place: Place) -> List<Group> {
  section = @sections.first_where(each => each.short_name == place.class) else return []
  section.groups.filter(group => group.short_name == place.method)
}

fn Model.entries(self, place: Place) -> List<Group> {
  line = place.line else return []
  @groups_named(place).filter(group => group.range is some((first, last)) and first <= line <= last)
}

fn Row.signature(self) -> Text { "{@return_type} {@class}.{@method}({@parameters})" }

fn Model.has_method_note(self, place: Place, entry: Group, note: Note) -> Bool {
  outermost = entry.rows[entry.rows.size - 1]
  @groups_named(place).any(group => {
    group.rows.any(row => row.signature() == outermost.signature() and row.notes.has(note))
  })
}

// `outline_line` is the line of the frame above, if that's an outline's.
fn Model.noted_meanings(
  self,
  place: Place,
  is_null: Bool,
  outline_line: Int?,
) -> List<List<Place>> {
  line = place.line else return @meanings(place)
  if @entries(place).is_empty() { return @meanings(place) }

  @entries(place).flat_map(entry => {
    var rows = copy entry.rows
    for note in entry.rows.flat_map(row => row.notes) {
      if note is :positions(pairs)
          and pairs.first_where(pair => pair.0 == outline_line) is some(pair) {
        return @noted_meanings(Place { ..place, line: pair.1 }, false, none)
      }

      if note is :null_check(count) and is_null and count < entry.rows.size {
        while rows.size > entry.rows.size - count { _ = rows.remove(0) }
      }
    }

    if rows.size > 1 and @has_method_note(place, entry, :synthesized) { _ = rows.pop() }
    [
      rows.map(row => {
        Place { class: row.class, method: row.method, line: original_line(row, entry.range, line) }
      }),
    ]
  })
}

fn Model.restore_trace(self, trace: [TraceLine]) -> List<TraceLine> {
  var restored = List<TraceLine>(), outline_line: Int? = none
  for at, line in trace {
    :frame(candidates) = line else {
      restored.push(line)
      outline_line = none
      continue
    }

    var all = Set<List<Place>>()
    from_above = outline_line
    for candidate in candidates {
      var stacks: List<List<Place>> = [[]]
      outline_line = from_above
      for depth, place in candidate {
        is_null = depth == 0 and at > 0 and trace[at - 1] is :null_pointer
        meanings = @noted_meanings(place, is_null, outline_line)
        stacks = stacks.flat_map(inner => meanings.map(outer => inner + outer))

        entries = @entries(place)
        is_outline =
          entries.size > 0 and entries.all(entry => @has_method_note(place, entry, :outline))
        outline_line = if is_outline and Set.of(meanings).size == 1 { place.line } else { none }
      }

      all.extend(stacks)
    }

    if candidates.size > 1 { outline_line = none }
    restored.push(:frame(all))
  }

  restored
}

// Each map goes over the whole trace, before the one whose tool ran earlier does.
pub fn trace_in_turn(models: [Model], take trace: List<TraceLine>) -> List<TraceLine> {
  for model in reverse models { trace = model.restore_trace(trace) }
  trace
}
