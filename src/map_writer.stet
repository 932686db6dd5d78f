// Writes a map as text, in the form that the reader takes.
import ./annotations { Annotation, step_prefix }
import ./lines { LineRule, Range }
import ./mapping { Class, Classes, Mapping }
import ./methods { Method, Symbol }

const indent = "    "

// A member's class is only named if it isn't the one in the header.
fn member_name(class: Str, name: Str, header: Str) -> Text {
  if class == header { name } else { "{class}.{name}" }
}

// Composing can give a member's type a space, and what follows that would be read as the member's
// name. No trace shows a type, so changing it changes no answer.
fn member_type(name: Str) -> Text { name.replace(" ", "_") }

fn signature(symbol: Symbol, header: Str) -> Text {
  name = member_name(symbol.class, symbol.name, header)
  "{member_type(symbol.return_type)} {name}({symbol.parameters})"
}

// This is never empty, since the reader would take two lines without it for overloads.
fn original_lines(rule: LineRule, range: Range, is_caller: Bool) -> Text {
  match rule {
    :shifted(offset) => ":{range.first + offset}:{range.last + offset}"
    :fixed(line) => if is_caller { ":{line}" } else { ":{line}:{line}" }
    :unknown => ":0"
  }
}

fn unranged_lines(rule: LineRule) -> Text {
  match rule {
    :shifted(0) => ""
    :shifted(_) => panic("only a range can shift its lines")
    :fixed(line) => ":{line}:{line}"
    :unknown => ":0"
  }
}

fn write_method(edit text: Text, short_name: Str, method: Method, header: Str, with_notes: Bool) {
  for at, entry in method.ranged {
    range = entry.range
    if at > 0 and method.ranged[at - 1].range == range {
      text.add("{indent}{Annotation.alternative.comment()}\n")
    }

    for depth, call in entry.chain {
      original = signature(call.symbol.value, header) + original_lines(call.rule, range, depth > 0)
      text.add("{indent}{range.first}:{range.last}:{original} -> {short_name}\n")
    }

    if with_notes and entry.notes is some(noted) {
      for note in noted.value.list() { text.add("{indent}{Annotation.note(note).comment()}\n") }
    }
  }

  for call in method.unranged {
    original = signature(call.symbol.value, header) + unranged_lines(call.rule)
    text.add("{indent}{original} -> {short_name}\n")
  }
}

fn write_members(edit text: Text, class: Class, with_notes: Bool) {
  for short_name, fields in class.fields {
    for field in fields {
      name = member_name(field.class, field.name, class.original)
      text.add("{indent}{member_type(field.field_type)} {name} -> {short_name}\n")
    }
  }

  for short_name, method in class.methods {
    write_method(edit text, short_name, method, class.original, with_notes)
  }
}

fn header_line(class: Class, short_name: Str) -> Text { "{class.original} -> {short_name}:\n" }

// A step is only used for frames, so it needs no fields, files or ids.
fn write_step(edit text: Text, classes: Classes) {
  text.add("{Annotation.step.comment()}\n")
  for short_name, class in classes {
    var lines = header_line(class, short_name)
    for name, method in class.methods {
      write_method(edit lines, name, method, class.original, with_notes: true)
    }

    for line in lines.lines() { text.add("{step_prefix}{line}\n") }
  }
}

pub fn write_map(map: Mapping) -> Text {
  var text = "{Annotation.begin.comment()}\n"
  if map.build is some(id) { text.add("{Annotation.build(id).comment()}\n") }
  if map.map_id is some(id) { text.add("{Annotation.map_id(id).comment()}\n") }
  for class in map.hidden_renames { text.add("{Annotation.renamed(class).comment()}\n") }

  for class, file in map.files.kotlin {
    text.add("{Annotation.kotlin_file_of(class, file).comment()}\n")
  }

  with_header = mapping.originals_of(map.classes)
  for class, file in map.files.first {
    if not with_header.has(class) {
      text.add("{Annotation.source_file_of(class, file).comment()}\n")
    }
  }

  for short_name, class in map.classes {
    text.add(header_line(class, short_name))
    if map.files.first.get(class.original) is some(file) {
      text.add("{Annotation.source_file(file).comment()}\n")
    }

    write_members(edit text, class, with_notes: map.notes is :on_entries)
  }

  if map.notes is :in_steps(steps) {
    for classes in steps { write_step(edit text, classes) }
  }

  text.add("{Annotation.end.comment()}\n")
  text
}
