// Every frame has a meaning, whatever the notes leave out.
part of noted_meanings

proof fn method_has_frames(method: Method, line: Line?, cue: Cue) {
  claim has_frames(method_meanings(method, line, cue))

  if line is some(number) {
    prove every entry in entries_at(method, number) {
      has_frames(entry_meanings(method, entry, number, cue))
    }
  }
}

proof fn frame_has_frames(classes: Classes, frame: Frame, cue: Cue) {
  claim has_frames(noted_meanings(classes, frame, cue))

  if classes.get(frame.class) is some(class) and class.methods.get(frame.method) is some(method) {
    method_has_frames(method, frame.line, cue)
  }
}

proof fn stack_has_frames(classes: Classes, stack: [Frame], cue: Cue) {
  claim noted_stack_meanings(classes, stack, cue).size > 0
  claim every each in noted_stack_meanings(classes, stack, cue) { each.size >= stack.size }

  if stack.last() is some(last) {
    inner = stack[..stack.size - 1]
    stack_has_frames(classes, inner, cue)
    frame_has_frames(classes, last, cue_below_stack(classes, inner, cue))
  }
}

pub proof fn has_a_noted_meaning(steps: [Step], frame: Frame, cues: [Cue], first: Int) {
  claim has_frames(noted_in_turn(steps, frame, cues, first))

  if 0 <= first < steps.size and first < cues.size {
    has_a_noted_meaning(steps, frame, cues, first + 1)
    prove every stack in noted_in_turn(steps, frame, cues, first + 1) {
      has_frames(noted_stack_meanings(steps[first].classes, stack, cues[first]))
    } by {
      stack_has_frames(steps[first].classes, stack, cues[first])
    }
  }
}

pub proof fn same_stacks_same_notes(classes: Classes, a: [Stack], b: [Stack], cue: Cue) {
  require same_members(a, b)
  claim same_members(noted_through(classes, a, cue), noted_through(classes, b, cue))
  claim cue_below_stacks(classes, a, cue) == cue_below_stacks(classes, b, cue)
}

pub proof fn one_of_distinct(distinct: [Stack], all: [Stack]) {
  require same_members(distinct, all), distinct.all_distinct(stack => stack)
  claim is_one_candidate(all) == (distinct.size == 1)
}
