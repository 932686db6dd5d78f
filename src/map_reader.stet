// Reads the text of a map.
import ./annotations { Annotation }
import ./encoding { without_byte_order_mark }
import ./mapping { Class, Field, Mapping }
import ./members { MethodLine }
import ./methods { Call, Entry, Method }

pub table Problem | message: Str {
  not_utf8        | "this line isn't UTF-8"
  bad_header      | "expected a class header, such as `com.example.Main -> a:`"
  bad_member      | "expected a member, such as `1:3:void run():10:12 -> a`"
  bad_file_name   | "a source file's name can't be blank or have control characters"
  bad_id          | "an id has to be one word"
  second_id       | "this map already has a different id"
  no_class        | "this member has no class header above it"
  repeated_class  | "another class already has this short name"
}

pub data Malformed { line_number: Int, problem: Problem }

data MethodDraft { ranged: List<Entry> = [], unranged: List<Call> = [] }

// The class whose members are being read.
data ClassDraft {
  original: Text,
  short_name: Text,
  fields: Map<Text, List<Field>> = Map(),
  methods: Map<Text, MethodDraft> = Map(),
  previous: MethodLine? = none,  // the line above, if the next one may be its caller
}

// A call that was folded in is followed by its caller, with the same range and short name. But
// overloads that share a range, and whose lines weren't changed, are listed that way too.
fn is_caller(line: MethodLine, previous: MethodLine) -> Bool {
  line.range == previous.range
    and line.short_name == previous.short_name
    and (line.has_original_lines or previous.has_original_lines)
}

fn ClassDraft.add_method(edit self, take line: MethodLine) {
  continues_chain = @previous is some(previous) and is_caller(line, previous)
  edit method = @methods.get_or_insert(line.short_name, MethodDraft {})
  match line.range {
    none => method.unranged.push(line.call)
    some(_) if continues_chain => method.ranged[method.ranged.size - 1].chain.push(line.call)
    some(range) => method.ranged.push(Entry { range, chain: [line.call] })
  }

  @previous = line
}

fn ClassDraft.finish(take self) -> Class {
  var class = Class { original: @original, fields: @fields }
  for (short_name, draft) in take @methods.into_list() {
    class.methods.put(short_name, Method.new(draft.ranged, draft.unranged))
  }

  class
}

data Reader { map: Mapping = Mapping {}, class: ClassDraft? = none }

fn Reader.finish_class(edit self) {
  draft = @class.take() else return
  short_name = copy draft.short_name
  @map.classes.put(short_name, draft.finish())
}

fn Reader.add_header(edit self, line: Str) {
  header = members.parse_header(line) else fail Problem.bad_header
  @finish_class()
  if @map.classes.has(header.short_name) { fail Problem.repeated_class }
  @class = ClassDraft { original: header.original, short_name: header.short_name }
}

fn Reader.add_member(edit self, line: Str) {
  edit class = @class else fail Problem.no_class
  member = members.parse_member(line, class.original) else fail Problem.bad_member
  match take member {
    :method(method) => class.add_method(method)
    :field(short_name, field) => {
      class.fields.get_or_insert(short_name, []).push(field)
      class.previous = none
    }
  }
}

fn Reader.set_source_file(edit self, class: Str, file: Str) {
  if file.is_blank() or file.has_controls() { fail Problem.bad_file_name }
  @map.source_files[class] = file
}

fn set_id(edit id: Text?, value: Str) {
  if value.words().count() != 1 or value.has_controls() { fail Problem.bad_id }
  if id is some(known) and known != value { fail Problem.second_id }
  id = value
}

fn Reader.add_annotation(edit self, annotation: Annotation) {
  match annotation {
    :build(id) => set_id(edit @map.build, id)
    :map_id(id) => set_id(edit @map.map_id, id)
    :source_file(file) => if @class is some(class) { @set_source_file(class.original, file) }
    :source_file_of(class, file) => @set_source_file(class, file)
    :alternative => if edit @class is some(class) { class.previous = none }
  }
}

fn Reader.add_line(edit self, bytes: [u8]) {
  line = bytes.utf8() else fail Problem.not_utf8
  content = line.trim()
  if content.is_empty() { return }

  if content.strip_prefix("#") is some(comment) {
    if annotations.parse(comment) is some(annotation) { @add_annotation(annotation) }
  } else if line[0].is_space() {
    @add_member(content)
  } else {
    @add_header(content)
  }
}

pub fn read_map(text: [u8]) -> Mapping {
  var reader = Reader {}, line_number = 0
  for line in without_byte_order_mark(text).split('\n') {
    line_number += 1
    reader.add_line(line) catch problem { fail Malformed { line_number, problem } }
  }

  reader.finish_class()
  reader.map
}
