// What a frame means once R8's notes are used, by a map and by several in turn. None of this runs.
part proofs/noted_meanings

import ./frames { Frame, Stack }
import ./lines { Line }
import ./lists { joins, same_members }
import ./mapping { Classes, Mapping, Step }
import ./meanings { frame_at, has_frames, meanings, stacks_at }
import ./methods { Entry, Method, chains_at }
import ./noted_frames { Cue }

pub spec fn entries_at(method: Method, line: Line) -> [Entry] {
  method.ranged.filter(entry => entry.range.has(line))
}

// Below a null pointer, the calls that never began are left out. If several remain, so is a
// generated caller.
pub spec fn kept_calls(entry: Entry, line: Line, cue: Cue) -> Stack {
  all = entry.chain.map(call => frame_at(call, line))
  notes = entry.notes else return all
  first = if cue == :null_pointer { notes.null_checked } else { 0 }
  all[first..if notes.is_synthesized and all.size - first > 1 { all.size - 1 } else { all.size }]
}

pub spec fn position_meanings(method: Method, line: Line) -> [Stack] {
  entries = entries_at(method, line)
  if entries.size == 0 { return stacks_at(chains_at(method, line), line) }
  entries.map(entry => kept_calls(entry, line, :other))
}

pub spec fn entry_meanings(method: Method, entry: Entry, line: Line, cue: Cue) -> [Stack] {
  if entry.notes is some(notes)
      and cue is :outline(above)
      and notes.positions.get(above) is some(position) {
    return position_meanings(method, position)
  }

  [kept_calls(entry, line, cue)]
}

pub spec fn method_meanings(method: Method, line: Line?, cue: Cue) -> [Stack] {
  if line is some(number) and entries_at(method, number).size > 0 {
    entries_at(method, number).flat_map(entry => entry_meanings(method, entry, number, cue))
  } else {
    stacks_at(chains_at(method, line), line)
  }
}

pub spec fn is_one_candidate(stacks: [Stack]) -> Bool {
  stacks.size > 0 and every stack in stacks { stack == stacks[0] }
}

pub spec fn cue_below_method(method: Method, line: Line?, cue: Cue) -> Cue {
  if line is some(number)
      and entries_at(method, number).size > 0
      and (every entry in entries_at(method, number) { entry.notes?.is_outline == true })
      and is_one_candidate(method_meanings(method, line, cue)) {
    :outline(number)
  } else {
    :other
  }
}

pub spec fn noted_meanings(classes: Classes, frame: Frame, cue: Cue) -> [Stack] {
  class = classes.get(frame.class) else return [[frame]]
  method = class.methods.get(frame.method) else return [[Frame { ..frame, class: class.original }]]
  method_meanings(method, frame.line, cue)
}

pub spec fn cue_below_frame(classes: Classes, frame: Frame, cue: Cue) -> Cue {
  class = classes.get(frame.class) else return :other
  method = class.methods.get(frame.method) else return :other
  cue_below_method(method, frame.line, cue)
}

// A stack's calls are taken as frames of the trace.
pub spec fn cue_below_stack(classes: Classes, stack: [Frame], cue: Cue) -> Cue {
  last = stack.last() else return cue
  cue_below_frame(classes, last, cue_below_stack(classes, stack[..stack.size - 1], cue))
}

pub spec fn noted_stack_meanings(classes: Classes, stack: [Frame], cue: Cue) -> [Stack] {
  last = stack.last() else return [[]]
  inner = stack[..stack.size - 1]
  joins(
    noted_stack_meanings(classes, inner, cue),
    noted_meanings(classes, last, cue_below_stack(classes, inner, cue)),
  )
}

pub spec fn noted_through(classes: Classes, stacks: [Stack], cue: Cue) -> [Stack] {
  stacks.flat_map(stack => noted_stack_meanings(classes, stack, cue))
}

pub spec fn cue_below_stacks(classes: Classes, stacks: [Stack], cue: Cue) -> Cue {
  if is_one_candidate(stacks) { cue_below_stack(classes, stacks[0], cue) } else { :other }
}

// What the steps from `first` on make of a frame. The last is applied first, each with its own cue.
pub spec fn noted_in_turn(steps: [Step], frame: Frame, cues: [Cue], first: Int) -> [Stack] {
  if not (0 <= first < steps.size and first < cues.size) { return [[frame]] }
  noted_through(steps[first].classes, noted_in_turn(steps, frame, cues, first + 1), cues[first])
}

// `below` is the cues that the frame leaves for the next one down.
pub spec fn are_cues_below(below: [Cue], steps: [Step], frame: Frame, cues: [Cue]) -> Bool {
  below.size == steps.size and cues.size == steps.size and every at, step in steps {
    below[at] == cue_below_stacks(step.classes, noted_in_turn(steps, frame, cues, at + 1), cues[at])
  }
}

pub spec fn own_steps(map: Mapping) -> [Step] {
  :in_steps(kept) = map.notes else return [Step { classes: map.classes }]
  kept.map(classes => Step { classes })
}

pub spec fn noted_steps(maps: [Mapping]) -> [Step] {
  if every map in maps { map.notes is :nowhere } {
    []
  } else {
    maps.flat_map(map => own_steps(map))
  }
}

pub spec fn has_steps_of(combined: Mapping, maps: [Mapping]) -> Bool {
  identical(noted_steps([combined]), noted_steps(maps))
}

// Whatever is above a frame, and whatever notes the rest of the map has, an entry with none is
// shown in full. And a frame that has no entry with a note means just what it would in a map with
// none.
pub proof fn only_notes_change_calls(map: Mapping, frame: Frame, cue: Cue) {
  claim if map.method(frame.class, frame.method) is some(method) and frame.line is some(line) {
    every entry in entries_at(method, line) {
      if entry.notes is none {
        noted_meanings(map.classes, frame, cue).has(entry.chain.map(call => frame_at(call, line)))
      }
    }
  }

  claim noted_meanings(map.classes, frame, cue) == meanings(map, frame)
    or map.method(frame.class, frame.method) is some(method)
      and frame.line is some(line)
      and any entry in entries_at(method, line) { entry.notes is not none }
}
