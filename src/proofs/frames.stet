// Two sorted lists of the same meanings are the same list.
part of frames

pub proof fn restores_the_same(combined: Mapping, maps: [Mapping], frame: Frame) {
  require has_frames_of(combined, maps)
  claim restore([combined], frame) == restore(maps, frame)

  prove in_turn([combined], frame) == meanings(combined, frame)

  same_members_sorted(
    restore([combined], frame),
    restore(maps, frame),
    (a, b) => key_of(a) < key_of(b),
  )
}
