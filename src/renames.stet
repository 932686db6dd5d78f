// The classes that the tools have renamed, which no later tool's map can start from.
import ./mapping { Classes, Mapping, originals_of }
import ./meanings { is_renamed }

// Returns them all, whether a map's headers show them or it lists them as hidden.
pub fn renamed_classes(maps: [Mapping]) -> Set<Text> {
  claim every name: Text { result.has(name) == is_renamed(maps, name) }

  var gone = Set<Text>()
  for at, map in maps {
    invariant every name: Text { gone.has(name) == is_renamed(maps[..at], name) }

    gone.add_all(originals_of(map.classes))
    gone.retain(name => not map.classes.has(name))
    gone.add_all(map.hidden_renames)
  }

  gone
}

// Takes all the renamed classes, and returns those that a combined map has to list. Its headers
// already show that an original was renamed, unless that's a short name too.
pub fn hidden_among(renamed: Set<Text>, classes: Classes) -> Set<Text> {
  originals = originals_of(classes)
  renamed.filter(name => classes.has(name) or not originals.has(name))
}
