// A combined map with notes keeps each tool's map in its comments, as a step. Each step's lines go
// to a Reader of its own, as the map is read.
part of map_reader

type StepReader {
  finished: List<Classes> = [],
  current: Reader? = none,

  // This is held back, since a bad line among the map's own is reported first.
  malformed: Malformed? = none,
}

fn StepReader.finish_step(edit self) {
  var reader = @current.take() else return
  reader.finish_class()
  @finished.push(reader.map.classes)
}

// Takes every line of the map. A step goes on until the next of our own comments.
fn StepReader.add_line(edit self, line: [u8], line_number: Int) {
  if @malformed is not none { return }

  if edit @current is some(reader) and line.trim_start().strip_prefix(step_prefix) is some(rest) {
    reader.add_line(rest) catch problem { @malformed = Malformed { line_number, problem } }
  } else if annotations.parse_own(line) is some(annotation) {
    @finish_step()
    if annotation is :step { @current = Reader {} }
  }
}

// Returns the classes of each step, in the order that their tools ran.
fn StepReader.finish(take self) -> List<Classes> {
  if @malformed is some(malformed) { fail malformed }
  @finish_step()
  @finished
}

// No tool uses such a name. It's saved with the steps, if their map is combined again.
fn alias_of(short_name: Str) -> Text { "namemap$added${short_name}" }

// No step has the classes that were added above or below a combined map, so they need one too. But
// if it were applied before the others, they'd restore what it gave, and if after, it would restore
// what they gave. So an added `B -> b:` is split in two, around steps that leave its alias alone:
//
//   B -> namemap$added$b:    is put first, and so is applied last
//   namemap$added$b -> b:    is put last, and so is applied first
fn with_added_classes(take steps: List<Classes>, classes: Classes) -> List<Classes> {
  var from_alias = Classes(), to_alias = Classes()
  for short_name, class in classes {
    if steps.any(step => step.has(short_name)) { continue }
    alias = alias_of(short_name)
    from_alias[alias] = class
    to_alias[short_name] = Class { original: alias }
  }

  if not to_alias.is_empty() {
    steps.insert(0, from_alias)
    steps.push(to_alias)
  }

  steps
}
