// Carries what is proved of one method to a whole map, and then to any number of maps.
part of compose

proof fn frame_in_one_step(combined: Mapping, earlier: Mapping, later: Mapping, frame: Frame) {
  require has_classes_of(combined.classes, earlier, later)
  claim same_members(meanings(combined, frame), through(earlier, meanings(later, frame)))

  if later.classes.get(frame.class) is some(class) {
    if combined.classes.get(frame.class) is some(composed_class) {
      unfold is_composed_class(composed_class, earlier, class)
    }

    if not class.methods.has(frame.method) {
      one_frame_through(earlier, Frame { ..frame, class: class.original })
    }
  }
}

proof fn frames_in_one_step(combined: Mapping, earlier: Mapping, later: Mapping) {
  require has_classes_of(combined.classes, earlier, later)
  claim does_both(combined, earlier, later)
  prove every frame: Frame {
    same_members(meanings(combined, frame), through(earlier, meanings(later, frame)))
  } by {
    frame_in_one_step(combined, earlier, later, frame)
  }
}

spec fn has_names_of_both(combined: Mapping, earlier: Mapping, later: Mapping) -> Bool {
  every name: Text {
    combined.classes.has(name) == (earlier.classes.has(name) or later.classes.has(name))
      and combined.original_class(name) == earlier.original_class(later.original_class(name))
      and every method: Text {
        (combined.method(name, method) is none)
          == (later.method(name, method) is none
            and earlier.method(later.original_class(name), method) is none)
      }
  }
}

proof fn names_in_one_step(combined: Mapping, earlier: Mapping, later: Mapping) {
  require has_classes_of(combined.classes, earlier, later)
  claim has_names_of_both(combined, earlier, later)
}

// `combined` can take the place of the first `count` maps.
spec fn stands_for_first(combined: Mapping, maps: [Mapping], count: Int) -> Bool {
  opaque
  1 <= count <= maps.size and has_names_of(combined, maps[..count]) and every frame: Frame {
    same_members(through(combined, in_turn(maps[count..], frame)), in_turn(maps, frame))
  }
}

proof fn starts_with_first(maps: [Mapping]) {
  require maps.size > 0
  claim stands_for_first(maps[0], maps, 1)
}

proof fn one_more_map(combined: Mapping, earlier: Mapping, maps: [Mapping], count: Int) {
  require 1 <= count < maps.size, stands_for_first(earlier, maps, count)
  require has_classes_of(combined.classes, earlier, maps[count])
  claim stands_for_first(combined, maps, count + 1)

  frames_in_one_step(combined, earlier, maps[count])
  names_in_one_step(combined, earlier, maps[count])
  unfold stands_for_first(earlier, maps, count)
  prove every frame: Frame {
    same_members(through(combined, in_turn(maps[count + 1..], frame)), in_turn(maps, frame))
  } by {
    two_in_one_step(combined, earlier, maps[count], maps[count + 1..], frame)
  }
}

proof fn ends_with_last(combined: Mapping, maps: [Mapping]) {
  require stands_for_first(combined, maps, maps.size)
  claim has_frames_of(combined, maps) and has_names_of(combined, maps)

  prove every frame: Frame {
    same_members(meanings(combined, frame), in_turn(maps, frame))
  } by {
    one_frame_through(combined, frame)
  }
}

proof fn original_is_renamed(maps: [Mapping], name: Text) {
  claim class_in_turn(maps, name) == name
    or is_renamed(maps, class_in_turn(maps, name))
    or any map in maps { map.classes.has(class_in_turn(maps, name)) }

  if maps.last() is some(last) {
    original_is_renamed(maps[..maps.size - 1], last.original_class(name))
  }
}

proof fn originals_are_renamed(combined: Mapping, maps: [Mapping]) {
  require has_names_of(combined, maps)
  claim every name, class in combined.classes {
    combined.classes.has(class.original) or is_renamed(maps, class.original)
  } by {
    original_is_renamed(maps, name)
  }
}

proof fn own_files(map: Mapping, class: Text, count: Int) {
  require 0 <= count <= map.files.first.size
  claim file_among([], map, class, count)
    == if map.files.first.position(class) is some(at) and at < count {
      map.files.first.get(class)
    } else {
      none
    }

  if count > 0 { own_files(map, class, count - 1) }
}

// On its own, a map gives each class the file that it lists.
proof fn files_of_one(map: Mapping) {
  claim every class: Text { file_in_turn([map], class) == map.files.first.get(class) } by {
    own_files(map, class, map.files.first.size)
  }
}
