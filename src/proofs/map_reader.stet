// Once a line has been read, what it gave stays in the reader until the map is finished.
part of map_reader

spec fn draft_lists(class: ClassDraft, line: MethodLine) -> Bool {
  draft = class.methods.get(line.short_name) else return false
  range = line.range else return draft.unranged.has(line.call)
  any entry in draft.ranged { entry.range == range and entry.chain.has(line.call) }
}

spec fn has_all_calls(method: Method, draft: MethodDraft) -> Bool {
  method.unranged == draft.unranged and every entry in draft.ranged {
    every call in entry.chain { covers_range(method.ranged, entry.range, call) }
  }
}

// The class is finished, or is the one that's being read.
spec fn has_class(reader: Reader, short_name: Text, original: Text) -> Bool {
  reader.map.classes.get(short_name)?.original == original
    or reader.class is some(draft) and draft.short_name == short_name and draft.original == original
}

spec fn has_call(reader: Reader, short_name: Text, line: MethodLine) -> Bool {
  (reader.map.classes.get(short_name) is some(class) and class_lists(class, line))
    or reader.class is some(draft) and draft.short_name == short_name and draft_lists(draft, line)
}

spec fn keeps_all(now: Reader, before: Reader) -> Bool {
  (before.map.build is none or now.map.build == before.map.build)
    and (before.map.map_id is none or now.map.map_id == before.map.map_id)
    and (every short_name: Text {
      every original: Text {
        if has_class(before, short_name, original) { has_class(now, short_name, original) }
      }
    })
    and every short_name: Text {
      every line: MethodLine {
        if has_call(before, short_name, line) { has_call(now, short_name, line) }
      }
    }
}

spec fn has_member(reader: Reader, content: Str) -> Bool {
  any short_name: Text {
    any original: Text {
      has_class(reader, short_name, original)
        and members.parse_member(content, original) is some(member)
        and if member is :method(line) { has_call(reader, short_name, line) }
    }
  }
}

// This is `is_read_into`, for a map that's still being read.
spec fn has_line(reader: Reader, bytes: [u8]) -> Bool {
  opaque
  line = bytes.utf8() else return false
  content = line.trim()
  if content.size == 0 { return true }
  if content[0] == '#' {
    return if annotations.parse(content[1..]) is some(annotation) {
      has_ids(reader.map, annotation)
    } else {
      true
    }
  }

  if line[0].is_space() { return has_member(reader, content) }
  members.parse_header(content) is some(header)
    and has_class(reader, header.short_name, header.original)
}

proof fn keeps_lines(now: Reader, before: Reader, lines: [[u8]]) {
  require keeps_all(now, before), every line in lines { has_line(before, line) }
  claim every line in lines { has_line(now, line) }
}

proof fn is_in_finished_map(reader: Reader, line: [u8]) {
  require reader.class is none, has_line(reader, line)
  claim is_read_into(reader.map, line)
}
