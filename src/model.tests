// A slow, plain model of what maps mean, and random maps to try it on. It's written from the README
// and calls none of the program's code.
import random { Rng }

// With so few names and lines, maps often overlap, reuse each other's names and leave gaps.
pub const class_names: List<Text> = ["a", "b", "c.d", "e f.g h$1"]
pub const method_names: List<Text> = ["a", "b", "c"]
pub const highest_line = 9

pub data Place { class: Text, method: Text, line: Int? }

// One member line. `original` is the numbers after its parameters.
data Row { return_type: Text, class: Text, method: Text, parameters: Text, original: List<Int> }

// The member lines for one frame, innermost first.
data Group { short_name: Text, range: (Int, Int)?, rows: List<Row> }
data Section { original: Text, short_name: Text, has_file: Bool, groups: List<Group> }
pub data Model { sections: List<Section> }

fn pick(edit rng: Rng, names: [Text]) -> Text { names[rng.below(names.size)] }

fn random_row(edit rng: Rng, class: Str, width: Int, needs_lines: Bool) -> Row {
  first = rng.below(6)
  original: List<Int> = match rng.below(if needs_lines { 4 } else { 6 }) {
    0 => [first]
    1 | 2 => [first, first + width]
    3 => [first, first + rng.below(3)]
    else => []
  }

  Row {
    return_type: pick(edit rng, ["void", "a", "b[]"]),  // An earlier map may give these a space.
    class: if rng.below(3) == 0 { pick(edit rng, class_names) } else { class },
    method: pick(edit rng, method_names),
    parameters: pick(edit rng, ["", "int", "a[],b", "e f.g h$1"]),
    original,
  }
}

fn random_group(edit rng: Rng, class: Str) -> Group {
  short_name = pick(edit rng, method_names)
  if rng.below(4) == 0 {
    return Group { short_name, range: none, rows: [random_row(edit rng, class, 0, false)] }
  }

  first = rng.below(6)
  width = rng.below(4)
  var rows: List<Row> = [random_row(edit rng, class, width, needs_lines: false)]
  if rng.below(3) == 0 {
    // Two rows are a call and its caller if either gives an original line.
    rows.push(random_row(edit rng, class, width, needs_lines: rows[0].original.is_empty()))
  }

  Group { short_name, range: (first, first + width), rows }
}

pub fn random_model(edit rng: Rng) -> Model {
  var sections = List<Section>()
  for short_name in class_names {
    if rng.below(4) == 0 { continue }
    original = pick(edit rng, class_names)
    count = rng.below(6)
    groups = List.filled_by(count, _ => random_group(edit rng, original))
    sections.push(Section { original, short_name, has_file: rng.below(3) == 0, groups })
  }

  Model { sections }
}

pub fn Model.map_text(self, file: Str) -> Text {
  var text = ""
  for section in @sections {
    text.add("{section.original} -> {section.short_name}:\n")
    if section.has_file {
      text.add("# \{\"id\":\"sourceFile\",\"fileName\":\"{file}\"}\n")
    }

    for group in section.groups {
      text.add(`# {"id":"namemap.alternative"}` + "\n")
      range = group.range.map(((first, last)) => "{first}:{last}:") else ""
      for row in group.rows {
        name = if row.class == section.original {
          "{row.method}"
        } else {
          "{row.class}.{row.method}"
        }

        original = row.original.map(line => ":{line}").join("")
        signature = "{row.return_type} {name}({row.parameters})"
        text.add("  {range}{signature}{original} -> {group.short_name}\n")
      }
    }
  }

  text
}

fn original_line(row: Row, range: (Int, Int)?, line: Int) -> Int? {
  if row.original.is_empty() { return line }
  first = row.original[0]
  last = row.original[row.original.size - 1]
  if row.original.size == 2 and range == (first, last) { return line }
  original = if first == last { first } else { first + (line - (try range).0) }
  is_unchanged = first < last and original == line
  if original == 0 and not is_unchanged { none } else { original }
}

fn Model.meanings(self, place: Place) -> List<List<Place>> {
  section = @sections.first_where(each => each.short_name == place.class) else return [[place]]
  named = section.groups.filter(group => group.short_name == place.method)
  if named.is_empty() { return [[Place { ..place, class: section.original }]] }

  if place.line is some(line) {
    var groups = named.filter(group => group.range is some((first, last)) and first <= line <= last)
    if groups.is_empty() { groups = named.filter(group => group.range is none) }
    if not groups.is_empty() {
      return groups.map(group => group.rows.map(row => {
        Place { class: row.class, method: row.method, line: original_line(row, group.range, line) }
      }))
    }
  }

  named.map(group => {
    outermost = group.rows[group.rows.size - 1]
    [Place { class: outermost.class, method: outermost.method, line: none }]
  })
}

fn Model.stack_meanings(self, stack: [Place]) -> List<List<Place>> {
  if stack.is_empty() { return [[]] }
  callers = @stack_meanings(stack[1..])
  @meanings(stack[0]).flat_map(inner => callers.map(outer => inner + outer))
}

pub fn original_class(models: [Model], short_name: Str) -> Text {
  var name: Text = short_name
  for model in reverse models {
    if model.sections.first_where(each => each.short_name == name) is some(section) {
      name = section.original
    }
  }

  name
}

pub fn meanings_in_turn(models: [Model], place: Place) -> Set<List<Place>> {
  var stacks: List<List<Place>> = [[place]]
  for model in reverse models {
    stacks = stacks.flat_map(stack => model.stack_meanings(stack))
  }

  Set.of(stacks)
}
