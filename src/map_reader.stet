// Reads the text of a map.
part step_reader, proofs/map_reader

import ./annotations { Annotation, step_prefix }
import ./encoding { without_byte_order_mark }
import ./lines { Line, Range, line_by }
import ./mapping { Class, Classes, Field, Mapping, NotePlace }
import ./members { MethodLine }
import ./methods { Call, Entry, Method }
import ./notes { Note }
import ./placed_notes { PlacedNote, with_notes }

pub table Problem | message: Str {
  not_utf8        | "this line isn't UTF-8"
  bad_header      | "expected a class header, such as `com.example.Main -> a:`"
  bad_member      | "expected a member, such as `1:3:void run():10:12 -> a`"
  bad_file_name   | "a source file's name can't have control characters"
  bad_id          | "an id has to be one word"
  second_id       | "this map already has a different id"
  no_class        | "this member has no class header above it"
  repeated_class  | "another class already has this short name"
}

pub data Malformed { line_number: Int, problem: Problem }

data MethodDraft {
  ranged: List<Entry> = [],
  unranged: List<Call> = [],
  notes: List<PlacedNote> = [],
}

// The class whose members are being read.
type ClassDraft {
  original: Text,
  short_name: Text,
  fields: Map<Text, List<Field>> = Map(),
  methods: Map<Text, MethodDraft> = Map(),
  previous: MethodLine? = none,  // the member above, if it's a method
  is_chain_ended: Bool = false,  // so the next line isn't that one's caller
}
  claim if @previous is some(line) and line.range is some(range) {
    @methods.get(line.short_name) is some(draft)
      and draft.ranged.last() is some(entry)
      and entry.range == range
  }

// A call that was folded in is followed by its caller, with the same range and short name. But
// overloads that share a range, and whose lines weren't changed, are listed that way too.
fn is_caller(line: MethodLine, previous: MethodLine) -> Bool {
  line.range == previous.range
    and line.short_name == previous.short_name
    and (line.has_original_lines or previous.has_original_lines)
}

fn ClassDraft.add_method(edit self, take line: MethodLine) {
  claim @original == old @original and @short_name == old @short_name
  claim draft_lists(self, old line)
  claim every other: MethodLine {
    if draft_lists(old self, other) { draft_lists(self, other) }
  }

  continues_chain =
    not @is_chain_ended and @previous is some(previous) and is_caller(line, previous)
  edit method = @methods.get_or_insert(line.short_name, MethodDraft {})
  match line.range {
    none => method.unranged.push(line.call)
    some(_) if continues_chain => method.ranged[method.ranged.size - 1].chain.push(line.call)
    some(range) => method.ranged.push(Entry { range, chain: [line.call] })
  }

  @previous = line
  @is_chain_ended = false
}

// A note that's right below a header or a field is ignored.
fn ClassDraft.add_note(edit self, note: Note) {
  line = @previous else return
  edit method = @methods.get(line.short_name) else panic("the line above was added")
  entry: Size? = if line.range is none { none } else { method.ranged.size - 1 }
  method.notes.push(PlacedNote { note, symbol: line.call.symbol, entry })
}

// An original line of 0 isn't known, even where it's the first of several.
fn is_unknown_at(call: Call, line: Line) -> Bool { line > 0 and call.rule == :shifted(-line) }

// Gives the entry's first line a range of its own, if a call's original line isn't known there.
fn split_off_unknown(entry: Entry) -> List<Entry> {
  claim result.size > 0 and every call in entry.chain { covers_range(result, entry.range, call) }

  Range { first, last } = entry.range
  if not entry.chain.any(call => is_unknown_at(call, first)) { return [entry] }

  chain = entry.chain.map(call => {
    if is_unknown_at(call, first) { Call { ..call, rule: :unknown } } else { call }
  })

  start = Entry { ..entry, range: Range { first, last: first }, chain }
  if first == last { return [start] }
  [start, Entry { ..entry, range: Range { first: first + 1, last } }]
}

fn MethodDraft.finish(take self) -> Method {
  claim has_all_calls(result, old self)

  Method.new(with_notes(@ranged, @notes).flat_map(split_off_unknown), @unranged)
}

fn ClassDraft.finish(take self) -> Class {
  claim result.original == old @original
  claim every line: MethodLine {
    if draft_lists(old self, line) { class_lists(result, line) }
  }

  var class = Class { original: @original, fields: @fields }
  drafts = @methods.into_list()
  spec all = drafts
  for at, (short_name, draft) in take drafts {
    invariant every done in all[..at] {
      class.methods.get(done.0) is some(method) and has_all_calls(method, done.1)
    }

    class.methods.put(short_name, draft.finish())
  }

  class
}

type Reader { map: Mapping = Mapping {}, class: ClassDraft? = none }
  claim if @class is some(draft) { not @map.classes.has(draft.short_name) }

fn Reader.finish_class(edit self) {
  claim @class is none and keeps_all(self, old self)

  draft = @class.take() else return
  short_name = copy draft.short_name
  @map.classes.put(short_name, draft.finish())
}

fn Reader.add_header(edit self, line: Str) {
  claim if succeeds { keeps_all(self, old self) }
  claim if succeeds {
    members.parse_header(line) is some(header)
      and has_class(self, header.short_name, header.original)
  }

  header = members.parse_header(line) else fail Problem.bad_header
  @finish_class()
  if @map.classes.has(header.short_name) { fail Problem.repeated_class }
  @class = ClassDraft { original: header.original, short_name: header.short_name }
}

fn Reader.add_member(edit self, line: Str) {
  claim if succeeds { keeps_all(self, old self) and has_member(self, line) }

  edit class = @class else fail Problem.no_class
  member = members.parse_member(line, class.original) else fail Problem.bad_member
  match take member {
    :method(method) => class.add_method(method)
    :field(short_name, field) => {
      class.fields.get_or_insert(short_name, []).push(field)
      class.previous = none
    }
  }
}

fn set_file(edit files: Map<Text, Text>, class: Str, file: Str) {
  if file.is_blank() { return }
  if file.has_controls() { fail Problem.bad_file_name }
  files[class] = file
}

fn set_id(edit id: Text?, value: Str) {
  if not annotations.is_id(value) { fail Problem.bad_id }
  if id is some(known) and known != value { fail Problem.second_id }
  id = value
}

fn Reader.add_annotation(edit self, annotation: Annotation) {
  claim if succeeds { keeps_all(self, old self) and has_ids(@map, annotation) }

  match annotation {
    :build(id) => set_id(edit @map.build, id)
    :map_id(id) => set_id(edit @map.map_id, id)
    :source_file(file) => if @class is some(class) {
      set_file(edit @map.files.first, class.original, file)
    }
    :source_file_of(class, file) => set_file(edit @map.files.first, class, file)
    :kotlin_file_of(class, file) => set_file(edit @map.files.kotlin, class, file)
    :renamed(class) => @map.hidden_renames.add(class)
    :note(note) => if edit @class is some(class) { class.add_note(note) }
    :alternative => if edit @class is some(class) { class.is_chain_ended = true }
    :step => {}          // This is for the StepReader.
    :begin | :end => {}  // These are for map_ends, which looks at the text before it's read.
  }
}

fn Reader.add_line(edit self, bytes: [u8]) {
  claim if succeeds { keeps_all(self, old self) and has_line(self, bytes) }

  line = bytes.utf8() else fail Problem.not_utf8
  content = line.trim()
  if content.is_empty() { return }

  if content.strip_prefix("#") is some(comment) {
    if annotations.parse(comment) is some(annotation) { @add_annotation(annotation) }
  } else if line[0].is_space() {
    @add_member(content)
  } else {
    @add_header(content)
  }
}

fn place_of_notes(take steps: List<Classes>, classes: Classes) -> NotePlace {
  if not steps.is_empty() { return :in_steps(with_added_classes(steps, classes)) }
  if mapping.has_notes(classes) { :on_entries } else { :nowhere }
}

// Each line of the range has this call, with no original line where that would be 0.
spec fn covers_range(ranged: [Entry], range: Range, call: Call) -> Bool {
  every line in range.first..=range.last {
    any entry in ranged {
      entry.range.first <= line <= entry.range.last
        and (entry.chain.has(call)
          or line_by(call.rule, line) == 0 and entry.chain.has(Call { ..call, rule: :unknown }))
    }
  }
}

spec fn class_lists(class: Class, line: MethodLine) -> Bool {
  method = class.methods.get(line.short_name) else return false
  range = line.range else return method.unranged.has(line.call)
  covers_range(method.ranged, range, line.call)
}

spec fn has_ids(map: Mapping, annotation: Annotation) -> Bool {
  match annotation {
    :build(id) => map.build == id
    :map_id(id) => map.map_id == id
    else => true
  }
}

// The line can be read, and any id, class or call that it gives is in the map.
spec fn is_read_into(map: Mapping, bytes: [u8]) -> Bool {
  line = bytes.utf8() else return false
  content = line.trim()
  if content.size == 0 { return true }
  if content[0] == '#' {
    return if annotations.parse(content[1..]) is some(annotation) {
      has_ids(map, annotation)
    } else {
      true
    }
  }

  if not line[0].is_space() {
    return members.parse_header(content) is some(header)
      and map.classes.get(header.short_name)?.original == header.original
  }

  any _, class in map.classes {
    members.parse_member(content, class.original) is some(member)
      and if member is :method(method) { class_lists(class, method) }
  }
}

pub fn read_map(text: [u8]) -> Mapping {
  claim if succeeds {
    every line in without_byte_order_mark(text).parts('\n') { is_read_into(result, line) }
  }

  spec lines = without_byte_order_mark(text).parts('\n')
  may_have_steps = annotations.may_have_steps(text)
  var reader = Reader {}, steps = StepReader {}, line_number = 0
  for line in without_byte_order_mark(text).split('\n') {
    invariant 0 <= line_number <= lines.size and _rest.remaining() == lines[line_number..]

    // No later line undoes an earlier one.
    invariant every done in lines[..line_number] { has_line(reader, done) }

    spec before = reader
    line_number += 1
    reader.add_line(line) catch problem { fail Malformed { line_number, problem } }
    proof keeps_lines(reader, before, lines[..line_number - 1])
    if may_have_steps { steps.add_line(line, line_number) }
  }

  reader.finish_class()
  prove every line in lines { is_read_into(reader.map, line) } by {
    is_in_finished_map(reader, line)
  }

  reader.map.notes = place_of_notes(steps.finish(), reader.map.classes)
  reader.map
}
