// Restores one frame, by applying maps in turn. Maps are always listed in the order that their
// tools ran, so the last is applied first.
import ./lines { Line }
import ./mapping { Mapping }
import ./methods { Call }

pub data Frame { class: Text, method: Text, line: Line? }

// One meaning of a frame: the calls that were compiled into it, innermost first.
pub type Stack = List<Frame>

pub fn frame_of(call: Call, line: Line?) -> Frame {
  Frame { class: call.symbol.class, method: call.symbol.name, line: call.rule.apply(line) }
}

// Returns all that a frame could mean by one map. A method that isn't listed kept its name and its
// lines.
pub fn resolve(map: Mapping, frame: Frame) -> List<Stack> {
  method = map.method(frame.class, frame.method)
    else return [[Frame { ..frame, class: map.original_class(frame.class) }]]

  method.candidates(frame.line).map(chain => chain.map(call => frame_of(call, frame.line)))
}

// Returns every way to choose one list from each of the choices, joined in order.
pub fn combinations<T: Copy>(choices: [List<List<T>>]) -> List<List<T>> {
  var joined: List<List<T>> = [[]]
  for options in choices {
    joined = joined.flat_map(start => options.map(option => start + option))
  }

  joined
}

// Overloads that kept one name look the same in a trace, so they count as one meaning.
fn without_repeats(stacks: [Stack]) -> List<Stack> { Set.of(stacks).into_list() }

fn resolve_stack(map: Mapping, stack: Stack) -> List<Stack> {
  combinations(stack.map(frame => without_repeats(resolve(map, frame))))
}

// Returns all that a frame could mean. They're sorted, so that their order doesn't depend on how
// the maps were combined.
pub fn restore(maps: [Mapping], frame: Frame) -> List<Stack> {
  var stacks: List<Stack> = [[frame]]
  for map in reverse maps {
    stacks = without_repeats(stacks.flat_map(stack => resolve_stack(map, stack)))
  }

  stacks.sorted_by(stack => stack.map(each => (each.class, each.method, each.line else -1)))
}

pub fn restore_class(maps: [Mapping], short_name: Str) -> Text {
  var name: Text = short_name
  for map in reverse maps { name = map.original_class(name) }
  name
}

// Returns the source file of an original class, if a map says. A later map knows the class by that
// name only if the earlier tools left it alone.
pub fn source_file(maps: [Mapping], class: Str) -> Str? {
  for at, map in maps {
    file = map.source_files.get(class) else continue
    if restore_class(maps[..at], class) == class { return file }
  }

  none
}
