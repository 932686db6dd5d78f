// A map that's been read, or combined from others. Everything is found by its short name.
import ./methods { Method }
import ./noted_meanings { noted_steps, own_steps }
import ./source_files { SourceFiles }

pub data Field { class: Text, name: Text, field_type: Text }

pub data Class {
  original: Text,
  fields: Map<Text, List<Field>> = Map(),
  methods: Map<Text, Method> = Map(),
}

pub type Classes = Map<Text, Class>

// Where a map has R8's notes.
pub type NotePlace =
  | nowhere
  | on_entries

  // What a tool's notes do depends on the calls that the later tools' maps gave for the line above,
  // which no one entry could say. So a combined map also keeps the classes of each map in it, in
  // the order that their tools ran, and any notes on its own entries mean nothing.
  | in_steps(List<Classes>)

pub data Mapping {
  build: Text? = none,   // the same in every map of one build
  map_id: Text? = none,  // R8's id for this one map, which it also puts in frames
  classes: Classes = Map(),
  files: SourceFiles = SourceFiles {},
  notes: NotePlace = :nowhere,

  // The classes that a combined map's tools renamed, where its headers don't show that.
  // `renames.renamed_classes` returns the others too.
  hidden_renames: Set<Text> = Set(),
}

pub fn has_notes(classes: Classes) -> Bool {
  classes.any((_, class) => {
    class.methods.any((_, method) => method.ranged.any(entry => entry.notes is not none))
  })
}

// A combined map may list a class more than once.
pub fn originals_of(classes: Classes) -> Set<Text> {
  Set.of(classes.map((_, class) => class.original))
}

// A class that the map doesn't list kept its name.
pub fn Mapping.original_class(self, short_name: Str) -> Str {
  class = @classes.get(short_name) else return short_name
  class.original
}

pub fn Mapping.method(self, class: Str, short_name: Str) -> read Method? {
  (try @classes.get(class)).methods.get(short_name)
}

// Restores the class in a type such as `a.b[][]`.
pub fn Mapping.original_type(self, short_type: Str) -> Text {
  class = short_type.cut('[').0
  "{@original_class(class)}{short_type[class.size..]}"
}

// The classes of one tool's map.
pub data Step { classes: read Classes }

// Returns what has to be applied in turn to use the maps' notes, which is nothing if they have
// none.
pub fn steps_of(maps: [Mapping]) -> List<Step> {
  claim identical(result, noted_steps(maps))

  if maps.all(map => map.notes is :nowhere) { return [] }

  var steps = List<Step>()
  for at, map in maps {
    invariant identical(steps, maps[..at].flat_map(each => own_steps(each)))

    match map.notes {
      :nowhere | :on_entries => steps.push(Step { classes: map.classes })
      :in_steps(kept) => steps.append(kept.map(classes => Step { classes }))
    }
  }

  steps
}
