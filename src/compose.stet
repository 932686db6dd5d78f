// Combines two maps into one that answers as they do when they're applied in turn.
//
// A name that the later map doesn't list reaches the earlier map unchanged. So the combined map
// also has each of the earlier map's classes and methods whose short name the later doesn't use.
import ./compose_methods { compose_method }
import ./mapping { Class, Field, Mapping }

// Fields may share a short name if their types differ.
fn field_through(earlier: Mapping, field: Field) -> List<Field> {
  field_type = earlier.original_type(field.field_type)
  named = earlier.classes.get(field.class)?.fields.get(field.name)
    else return [Field { class: earlier.original_class(field.class), name: field.name, field_type }]

  same_type = named.filter(each => each.field_type == field_type)
  if same_type.is_empty() { named } else { same_type }
}

// Adds the members that the later tool didn't list. No frame names a field, so one that it renamed
// isn't needed under its old short name.
fn add_unlisted(edit class: Class, earlier: Class, later: Class) {
  var renamed = Set<Text>()
  for _, fields in later.fields {
    for field in fields { renamed.add(field.name) }
  }

  for name, fields in earlier.fields {
    if not class.fields.has(name) and not renamed.has(name) { class.fields[name] = fields }
  }

  for name, method in earlier.methods {
    if not class.methods.has(name) { class.methods[name] = method }
  }
}

fn compose_class(earlier: Mapping, later: Class) -> Class {
  var class = Class { original: earlier.original_class(later.original) }
  for name, fields in later.fields {
    class.fields[name] = Set.of(fields.flat_map(field => field_through(earlier, field))).into_list()
  }

  for name, method in later.methods { class.methods[name] = compose_method(earlier, method) }
  if earlier.classes.get(later.original) is some(before) { add_unlisted(edit class, before, later) }
  class
}

pub fn compose(earlier: Mapping, later: Mapping) -> Mapping {
  var map = Mapping {
    build: earlier.build else later.build,
    map_id: later.map_id else earlier.map_id,  // The last tool to mark the frames wins.
    source_files: copy earlier.source_files,
  }

  for name, class in later.classes { map.classes[name] = compose_class(earlier, class) }
  for name, class in earlier.classes {
    if not map.classes.has(name) { map.classes[name] = class }
  }

  for class, file in later.source_files {
    is_original = earlier.original_class(class) == class
    if is_original and not map.source_files.has(class) { map.source_files[class] = file }
  }

  map
}

// Takes the maps in the order that their tools ran.
pub fn compose_all(take maps: List<Mapping>) -> Mapping {
  require maps.size > 0

  var combined = maps.remove(0)
  for later in take maps { combined = compose(combined, later) }
  combined
}
