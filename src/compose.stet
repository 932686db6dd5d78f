// Combines maps into one that answers as they do when they're applied in turn.
//
// A name that the later map doesn't list reaches the earlier map unchanged. So the combined map
// also has each of the earlier map's classes and methods whose short name the later doesn't use.
part proofs/compose

import ./builds
import ./compose_methods { compose_method, is_composed_method }
import ./frames { Frame }
import ./lists { same_members }
import ./mapping { Class, Classes, Field, Mapping, NotePlace }
import ./meanings {
  class_in_turn, does_both, file_among, file_in_turn, has_files_of, has_frames_of, has_ids_of,
  has_names_of, has_renamed_of, in_turn, is_renamed, meanings, one_frame_through, through,
  two_in_one_step,
}
import ./methods { Method }
import ./noted_meanings { has_steps_of }
import ./renames
import ./source_files

// Fields may share a short name if their types differ.
fn field_through(earlier: Mapping, field: Field) -> List<Field> {
  field_type = earlier.original_type(field.field_type)
  named = earlier.classes.get(field.class)?.fields.get(field.name)
    else return [Field { class: earlier.original_class(field.class), name: field.name, field_type }]

  same_type = named.filter(each => each.field_type == field_type)
  if same_type.is_empty() { named } else { same_type }
}

// Adds the members that the later tool didn't list. No frame names a field, so one that it renamed
// isn't needed under its old short name.
fn add_unlisted(edit class: Class, earlier: Class, later: Class) {
  claim class.original == old class.original
  claim every name: Text {
    identical(class.methods.get(name), (old class).methods.get(name) else earlier.methods.get(name))
  }

  var renamed = Set<Text>()
  for _, fields in later.fields {
    for field in fields { renamed.add(field.name) }
  }

  for name, fields in earlier.fields {
    if not class.fields.has(name) and not renamed.has(name) { class.fields[name] = fields }
  }

  for name, method in earlier.methods {
    if not class.methods.has(name) { class.methods[name] = method }
  }
}

spec fn is_composed_class(class: Class, earlier: Mapping, later: Class) -> Bool {
  opaque
  class.original == earlier.original_class(later.original) and every name: Text {
    match later.methods.get(name) {
      some(method) =>
        class.methods.get(name) is some(composed) and is_composed_method(composed, earlier, method)
      none => identical(class.methods.get(name), earlier.method(later.original, name))
    }
  }
}

fn compose_each_method(earlier: Mapping, later: Class) -> Map<Text, Method> {
  claim every name: Text { result.has(name) == later.methods.has(name) }
  claim every name, composed in result {
    later.methods.get(name) is some(method) and is_composed_method(composed, earlier, method)
  }

  var composed = Map<Text, Method>()
  for name, method in later.methods { composed[name] = compose_method(earlier, method) }
  composed
}

fn compose_class(earlier: Mapping, later: Class) -> Class {
  claim is_composed_class(result, earlier, later)

  var class = Class {
    original: earlier.original_class(later.original),
    methods: compose_each_method(earlier, later),
  }

  for name, fields in later.fields {
    class.fields[name] = Set.of(fields.flat_map(field => field_through(earlier, field))).into_list()
  }

  if earlier.classes.get(later.original) is some(before) { add_unlisted(edit class, before, later) }
  class
}

spec fn has_classes_of(classes: Classes, earlier: Mapping, later: Mapping) -> Bool {
  every name: Text {
    match later.classes.get(name) {
      some(class) =>
        classes.get(name) is some(composed) and is_composed_class(composed, earlier, class)
      none => identical(classes.get(name), earlier.classes.get(name))
    }
  }
}

fn compose_classes(earlier: Mapping, later: Mapping) -> Classes {
  claim has_classes_of(result, earlier, later)

  var classes = Classes()
  for name, class in later.classes {
    invariant every key: Text {
      classes.has(key) == (later.classes.has(key) and not _rest.has(key))
    }

    invariant every key: Text {
      if classes.get(key) is some(composed) and later.classes.get(key) is some(listed) {
        is_composed_class(composed, earlier, listed)
      }
    }

    classes[name] = compose_class(earlier, class)
  }

  spec listed = classes
  for name, class in earlier.classes {
    invariant every key: Text {
      identical(
        classes.get(key),
        listed.get(key) else if _rest.has(key) { none } else { earlier.classes.get(key) },
      )
    }

    if not classes.has(name) { classes[name] = class }
  }

  classes
}

fn combined_classes(take maps: List<Mapping>) -> Classes {
  require maps.size > 0
  claim has_frames_of(Mapping { classes: result }, old maps)
  claim has_names_of(Mapping { classes: result }, old maps)

  spec all = maps
  var so_far = maps.remove(0)
  proof starts_with_first(all)
  for at, later in take maps {
    // What's been combined so far can take the place of the maps that went into it.
    invariant stands_for_first(so_far, all, at + 1)

    spec earlier = so_far
    so_far = Mapping { classes: compose_classes(so_far, later) }
    proof one_more_map(so_far, earlier, all, at + 1)
  }

  proof ends_with_last(so_far, all)
  so_far.classes
}

fn combined_notes(maps: [Mapping]) -> NotePlace {
  steps = mapping.steps_of(maps).map(step => copy step.classes)
  if steps.is_empty() { :nowhere } else { :in_steps(steps) }
}

// Takes the maps in the order that their tools ran.
pub fn compose(take maps: List<Mapping>) -> Mapping {
  require maps.size > 0

  // The combined map gives every frame, class name and source file the same meanings as its maps
  // in turn, and has their ids.
  claim has_frames_of(result, old maps) and has_names_of(result, old maps)
  claim has_files_of(result, old maps) and has_ids_of(result, old maps)

  // It has the very steps that they do, so its notes do the same.
  claim has_steps_of(result, old maps)

  // A later map can start from just the classes that it could after them.
  claim has_renamed_of(result, old maps)

  // One map stays as it is, with its notes where they are.
  claim if (old maps).size == 1 { identical(result, (old maps)[0]) }

  if maps.size == 1 { return maps.remove(0) }

  // The classes come last, since that uses up the maps and so needn't copy them.
  spec all = maps
  (build, map_id) = (builds.build_of(maps), builds.map_id_of(maps))
  files = source_files.combined_files(maps)
  notes = combined_notes(maps)
  renamed = renames.renamed_classes(maps)
  classes = combined_classes(maps)
  hidden_renames = renames.hidden_among(renamed, classes)
  combined = Mapping { build, map_id, classes, files, notes, hidden_renames }
  proof files_of_one(combined)
  proof originals_are_renamed(combined, all)
  combined
}
