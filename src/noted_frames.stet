// Restores one frame as R8's notes say. They depend on the line above, which differs for each map,
// so the maps are always applied one at a time.
import ./frames { Frame, Stack, frame_of, in_order, is_in_order }
import ./lines { Line }
import ./lists { combinations, every_way, same_members, without_repeats }
import ./mapping { Classes, Step }
import ./meanings { stacks_at }
import ./methods { Call, Entry, Method, chains_at }
import ./noted_meanings {
  are_cues_below, entries_at, one_of_distinct, cue_below_frame, cue_below_method, cue_below_stack,
  cue_below_stacks, entry_meanings, has_a_noted_meaning, kept_calls, method_meanings, noted_in_turn,
  noted_meanings, noted_stack_meanings, noted_through, position_meanings, same_stacks_same_notes,
}

// What the line right above a frame is, as one map sees it.
pub type Cue = other | null_pointer | outline(Line)

// The steps whose notes are used, if any are, and a frame's cue for each.
pub data Context { steps: [Step], cues: [Cue] } where cues.size == steps.size

// `below` is the cue for the next frame down.
data Resolved { stacks: List<Stack>, below: Cue }

// `below` has the next frame's cue for each step.
pub data Restored { stacks: List<Stack>, below: List<Cue> }

// Leaves out the calls that never began, and then a generated caller.
fn calls_shown(entry: Entry, cue: Cue) -> [Call] {
  notes = entry.notes else return entry.chain
  begun = entry.chain[if cue is :null_pointer { notes.null_checked } else { 0 }..]
  if notes.is_synthesized and begun.size > 1 { begun[..begun.size - 1] } else { begun }
}

fn entry_stack(entry: Entry, line: Line, cue: Cue) -> Stack {
  claim result == kept_calls(entry, line, cue)

  calls_shown(entry, cue).map(call => frame_of(call, line))
}

fn stacks_without_notes(method: Method, line: Line?) -> List<Stack> {
  claim result == stacks_at(chains_at(method, line), line)

  method.candidates(line).map(chain => chain.map(call => frame_of(call, line)))
}

// Returns what a line means when an outline's position leads to it.
fn stacks_at_position(method: Method, line: Line) -> List<Stack> {
  claim result == position_meanings(method, line)

  entries = method.covering(line)
  if entries.is_empty() { return stacks_without_notes(method, line) }
  entries.map(entry => entry_stack(entry, line, :other))
}

fn entry_stacks(method: Method, entry: Entry, line: Line, cue: Cue) -> List<Stack> {
  claim result == entry_meanings(method, entry, line, cue)

  if cue is :outline(above) and entry.notes?.positions.get(above) is some(position) {
    stacks_at_position(method, position)
  } else {
    [entry_stack(entry, line, cue)]
  }
}

fn resolve_method(method: Method, line: Line?, cue: Cue) -> Resolved {
  claim same_members(result.stacks, method_meanings(method, line, cue))
  claim result.below == cue_below_method(method, line, cue)

  if line is some(number) {
    entries = method.covering(number)
    if not entries.is_empty() {
      stacks = without_repeats(entries.flat_map(entry => entry_stacks(method, entry, number, cue)))
      prove identical(entries, entries_at(method, number))
      proof one_of_distinct(stacks, method_meanings(method, line, cue))
      is_outline = stacks.size == 1 and entries.all(entry => entry.notes?.is_outline == true)
      return Resolved { stacks, below: if is_outline { :outline(number) } else { :other } }
    }
  }

  Resolved { stacks: without_repeats(stacks_without_notes(method, line)), below: :other }
}

fn resolve(classes: Classes, frame: Frame, cue: Cue) -> Resolved {
  claim same_members(result.stacks, noted_meanings(classes, frame, cue))
  claim result.below == cue_below_frame(classes, frame, cue)

  class = classes.get(frame.class) else return Resolved { stacks: [[frame]], below: :other }
  method = class.methods.get(frame.method)
    else return Resolved { stacks: [[Frame { ..frame, class: class.original }]], below: :other }

  resolve_method(method, frame.line, cue)
}

// Each of the stack's calls is the line above the next.
fn resolve_stack(classes: Classes, stack: Stack, cue: Cue) -> Resolved {
  claim same_members(result.stacks, noted_stack_meanings(classes, stack, cue))
  claim result.below == cue_below_stack(classes, stack, cue)

  var choices = List<List<Stack>>(), below = cue
  for at, frame in stack {
    // The choices so far are those of the calls that are inside this one.
    invariant same_members(every_way(choices), noted_stack_meanings(classes, stack[..at], cue))
    invariant below == cue_below_stack(classes, stack[..at], cue)

    resolved = resolve(classes, frame, below)
    proof lists.same_parts_same_joins(
      every_way(choices),
      resolved.stacks,
      noted_stack_meanings(classes, stack[..at], cue),
      noted_meanings(classes, frame, below),
    )
    below = resolved.below
    choices.push(resolved.stacks)
  }

  Resolved { stacks: combinations(choices), below }
}

// A frame that already has several candidates is no outline's.
fn resolve_stacks(classes: Classes, stacks: [Stack], cue: Cue) -> Resolved {
  proved require stacks.all_distinct(stack => stack)
  claim same_members(result.stacks, noted_through(classes, stacks, cue))
  claim result.stacks.all_distinct(stack => stack)
  claim result.below == cue_below_stacks(classes, stacks, cue)

  each = stacks.map(stack => resolve_stack(classes, stack, cue))
  Resolved {
    stacks: without_repeats(each.flat_map(resolved => resolved.stacks)),
    below: if each.size == 1 { each[0].below } else { :other },
  }
}

// Returns all that a frame could mean, sorted. Takes the cue for each step.
pub fn restore(steps: [Step], frame: Frame, cues: [Cue]) -> Restored {
  require cues.size == steps.size

  // No meaning is left out, made up or repeated.
  claim same_members(result.stacks, noted_in_turn(steps, frame, cues, 0))
  claim result.stacks.all_distinct(stack => stack) and is_in_order(result.stacks)
  claim are_cues_below(result.below, steps, frame, cues)

  // Whatever the notes say, a frame never just disappears.
  claim result.stacks.size > 0 and every stack in result.stacks { stack.size > 0 }

  proof has_a_noted_meaning(steps, frame, cues, 0)
  var stacks: List<Stack> = [[frame]], below = List<Cue>()
  for at, step in reverse steps {
    // The later steps have been applied.
    invariant same_members(stacks, noted_in_turn(steps, frame, cues, at))
    invariant below.size == steps.size - at and every done in at..steps.size {
      below[done - at] == cue_below_stacks(
        steps[done].classes,
        noted_in_turn(steps, frame, cues, done + 1),
        cues[done],
      )
    }

    proof same_stacks_same_notes(
      step.classes,
      stacks,
      noted_in_turn(steps, frame, cues, at + 1),
      cues[at],
    )
    resolved = resolve_stacks(step.classes, stacks, cues[at])
    below.insert(0, resolved.below)
    stacks = resolved.stacks
  }

  Restored { stacks: in_order(stacks), below }
}
