// A trace is rewritten line by line, and a combined map gives the same bytes at each line.
part of traces

proof fn one_more_line(
  maps: [Mapping],
  steps: [Step],
  lines: [[u8]],
  done: [u8],
  more: [u8],
  cues: List<Cue>,
  below: [Cue],
) {
  require lines.size > 0

  spec last = lines[lines.size - 1]

  require cues.size == steps.size,
    are_rewritten(maps, steps, lines[..lines.size - 1], done, cues),
    is_rewritten(maps, Context { steps, cues }, last, more),
    leaves_cues(Context { steps, cues }, last[byte_order_mark_size(last)..], below)

  claim are_rewritten(maps, steps, lines, done + more, below)

  prove (done + more)[..done.size] == done and (done + more)[done.size..] == more
}

proof fn names_of_one(combined: Mapping, maps: [Mapping]) {
  require has_names_of(combined, maps)
  claim every name: Text {
    is_mapped([combined], name) == is_mapped(maps, name)
      and class_in_turn([combined], name) == class_in_turn(maps, name)
      and every method: Text {
        is_listed_in_turn([combined], name, method) == is_listed_in_turn(maps, name, method)
      }
  }
}

proof fn same_frame_lines(
  combined: Mapping,
  maps: [Mapping],
  line: FrameLine,
  stacks: [Stack],
  count: Int,
) {
  require has_names_of(combined, maps), has_files_of(combined, maps)
  claim frame_lines([combined], line, stacks, count) == frame_lines(maps, line, stacks, count)

  if count > 0 { same_frame_lines(combined, maps, line, stacks, count - 1) }
}

// `one` is a combined map that can take the place of `all`.
spec fn stands_for(one: AppliedMaps, all: AppliedMaps) -> Bool {
  one.maps.size == 1
    and has_frames_of(one.maps[0], all.maps)
    and has_names_of(one.maps[0], all.maps)
    and has_files_of(one.maps[0], all.maps)
}

proof fn same_frame(one: AppliedMaps, all: AppliedMaps, context: Context, line: FrameLine) {
  require stands_for(one, all)
  claim restore_frame(one, context, line) == restore_frame(all, context, line)

  frames.restores_the_same(one.maps[0], all.maps, line.frame)
  stacks = candidates(all.maps, context, line.frame)
  same_frame_lines(one.maps[0], all.maps, line, stacks, stacks.size)
}

proof fn same_exception(combined: Mapping, maps: [Mapping], line: [u8], around: Neighbors) {
  require has_names_of(combined, maps)
  claim find_exception([combined], line, around) == find_exception(maps, line, around)
  claim if trace_lines.parse_frame(line) is some(parsed) {
    find_quoter([combined], line, parsed, around) == find_quoter(maps, line, parsed, around)
  }
}

proof fn same_line(
  one: AppliedMaps,
  all: AppliedMaps,
  context: Context,
  line: [u8],
  around: Neighbors,
) {
  require stands_for(one, all)
  claim restore_line(one, context, line, around) == restore_line(all, context, line, around)

  prove identical(one.maps, [one.maps[0]])

  names_of_one(one.maps[0], all.maps)
  same_exception(one.maps[0], all.maps, line, around)
  if trace_lines.parse_frame(line) is some(parsed) {
    same_frame(one, all, context, parsed)
    if find_quoter(all.maps, line, parsed, around) is some(quoter) {
      before = restore_exception(all.maps, parsed.before, quoter)
      same_frame(one, all, context, FrameLine { ..parsed, before })
    }
  }
}

proof fn same_rewriting(
  one: AppliedMaps,
  all: AppliedMaps,
  context: Context,
  line: [u8],
  around: Neighbors,
) {
  require stands_for(one, all)
  claim rewrite(one, context, line, around) == rewrite(all, context, line, around)

  body = without_byte_order_mark(line[..line.size - ending_of(line).size])
  same_line(one, all, context, body, around)
}

proof fn same_passes(
  combined: Mapping,
  maps: [Mapping],
  text: [u8],
  ignores_notes: Bool,
  count: Int,
) {
  require has_frames_of(combined, maps),
    has_names_of(combined, maps),
    has_files_of(combined, maps),
    has_steps_of(combined, maps)
  require count >= 0,
    restore_trace.given([combined], text, ignores_notes).reaches(count),
    restore_trace.given(maps, text, ignores_notes).reaches(count)
  claim restore_trace.given([combined], text, ignores_notes).after(count).output
    == restore_trace.given(maps, text, ignores_notes).after(count).output
  claim restore_trace.given([combined], text, ignores_notes).after(count).above
    == restore_trace.given(maps, text, ignores_notes).after(count).above
  claim restore_trace.given([combined], text, ignores_notes).after(count).cues
    == restore_trace.given(maps, text, ignores_notes).after(count).cues

  if count > 0 {
    same_passes(combined, maps, text, ignores_notes, count - 1)
    lines = text.split_inclusive('\n')
    prefixes = lines.map(line => prefix_of_frame(without_byte_order_mark(line)))
    below = frames_below(prefixes)
    steps = if ignores_notes { List<Step>() } else { mapping.steps_of(maps) }
    cues = restore_trace.given(maps, text, ignores_notes).after(count - 1).cues
    above = restore_trace.given(maps, text, ignores_notes).after(count - 1).above
    around = Neighbors { above, own: prefixes[count - 1], below: below[count - 1] }
    (one, all) = (AppliedMaps([combined]), AppliedMaps(maps))
    same_rewriting(one, all, Context { steps, cues }, lines[count - 1], around)
  }
}

// A combined map restores every trace to the very bytes that its maps do, with notes or without.
pub proof fn same_trace(combined: Mapping, maps: [Mapping], text: [u8], ignores_notes: Bool) {
  require has_frames_of(combined, maps),
    has_names_of(combined, maps),
    has_files_of(combined, maps),
    has_steps_of(combined, maps)
  claim if restore_trace([combined], text, ignores_notes) returns at_once
      and restore_trace(maps, text, ignores_notes) returns in_turn {
    at_once == in_turn
  }

  if restore_trace([combined], text, ignores_notes) returns _
      and restore_trace(maps, text, ignores_notes) returns _ {
    count = text.split_inclusive('\n').size
    same_passes(combined, maps, text, ignores_notes, count)
  }
}

// Nor does a stamp change those bytes.
pub proof fn same_stamped_trace(map: Mapping, id: Text, text: [u8], ignores_notes: Bool) {
  spec stamped = Mapping { ..map, build: id }
  claim if restore_trace([stamped], text, ignores_notes) returns with_stamp
      and restore_trace([map], text, ignores_notes) returns without {
    with_stamp == without
  }

  same_trace(stamped, [map], text, ignores_notes)
}
