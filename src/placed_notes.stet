// Works out which entries a note is about, once all the lines of its short name have been read.
import ./methods { Entry, Symbol }
import ./notes { EntryNotes, Note }

// A note, with the method of the line above it. `entry` is that line's, if it has a range.
pub data PlacedNote { note: Note, symbol: Frozen<Symbol>, entry: Size? }

fn methods_with(note: Note, placed: [PlacedNote]) -> Set<Frozen<Symbol>> {
  Set.of(placed.filter(each => each.note == note).map(each => each.symbol))
}

// Returns what the notes say of each entry.
fn notes_of_each(entries: [Entry], placed: [PlacedNote]) -> List<EntryNotes> {
  synthesized = methods_with(:synthesized, placed)
  outlines = methods_with(:outline, placed)
  var all = entries.map(entry => {
    outermost = entry.chain[entry.chain.size - 1].symbol
    EntryNotes { is_synthesized: synthesized.has(outermost), is_outline: outlines.has(outermost) }
  })

  for each in placed {
    at = each.entry else continue
    edit noted = all[at]
    match each.note {
      :synthesized | :outline => {}
      :null_check(calls) => if noted.null_checked < calls < entries[at].chain.size {
        noted.null_checked = calls
      }
      :outline_call(positions) => for from, to in positions {
        _ = noted.positions.get_or_insert(from, to)
      }
    }
  }

  all
}

// Takes the entries of one short name under one header, in the order that they were read.
pub fn with_notes(take entries: List<Entry>, placed: [PlacedNote]) -> List<Entry> {
  // No note changes a range or a call.
  claim result.size == (old entries).size and every at, entry in old entries {
    result[at].range == entry.range and result[at].chain == entry.chain
  }

  if placed.is_empty() { return entries }

  for at, noted in take notes_of_each(entries, placed) {
    if noted != (EntryNotes {}) { entries[at].notes = Frozen.of(noted) }
  }

  entries
}
