part of compose

proof fn frame_in_one_step(combined: Mapping, earlier: Mapping, later: Mapping, frame: Frame) {
  require has_classes_of(combined.classes, earlier, later)
  claim same_members(meanings(combined, frame), through(earlier, meanings(later, frame)))

  if later.classes.get(frame.class) is some(class) {
    if combined.classes.get(frame.class) is some(composed_class) {
      unfold is_composed_class(composed_class, earlier, class)
    }

    if class.methods.get(frame.method) is some(method) {
      prove combined.method(frame.class, frame.method) is not none
      if combined.method(frame.class, frame.method) is some(composed) {
        unfold is_composed_method(composed, earlier, method)
        prove answers_for(chains_at(composed, frame.line), earlier, method, frame.line)
        unfold answers_for(chains_at(composed, frame.line), earlier, method, frame.line)
      }
    } else {
      one_frame_through(earlier, Frame { ..frame, class: class.original })
      prove meanings(combined, frame) == meanings(earlier, Frame { ..frame, class: class.original })
    }
  } else {
    one_frame_through(earlier, frame)
    prove meanings(combined, frame) == meanings(earlier, frame)
  }
}

proof fn frames_in_one_step(combined: Mapping, earlier: Mapping, later: Mapping) {
  require has_classes_of(combined.classes, earlier, later)
  claim does_both(combined, earlier, later)
  prove every frame: Frame {
    same_members(meanings(combined, frame), through(earlier, meanings(later, frame)))
  } by {
    frame_in_one_step(combined, earlier, later, frame)
  }
}
