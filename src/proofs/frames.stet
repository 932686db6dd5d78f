part of frames

proof fn keys_differ(a: Stack, b: Stack) {
  require a != b, not (key_of(b) < key_of(a))
  claim key_of(a) < key_of(b)
  prove key_of(a) != key_of(b)
}

pub proof fn restores_the_same(combined: Mapping, maps: [Mapping], frame: Frame) {
  require has_frames_of(combined, maps)
  claim restore([combined], frame) == restore(maps, frame)

  one_frame_through(combined, frame)
  prove in_turn([combined], frame) == meanings(combined, frame)
  same_members_sorted(
    restore([combined], frame),
    restore(maps, frame),
    (a, b) => key_of(a) < key_of(b),
  )
}
