// Finds and checks a trace's build marks, which say which build crashed. One is either a
// `Build-Id:` or the R8 map id in a frame.
import ./builds
import ./encoding { without_byte_order_mark }
import ./mapping { Mapping }
import ./meanings { first_build, last_map_id }
import ./trace_lines

// A build's text may go on after its id, as `41],` does. It takes the maps' id to tell where.
pub type BuildMark = build(Text) | map_id(Text)

pub data ForeignBuildMark { mark: BuildMark, expected: Text }

const before_label = ascii_set(" \t\n\r\u{c}([\{\",;")
const after_id = ascii_set(")]}\",;")

// For messages, this drops the punctuation after an id, but keeps what pairs up, as in `4.2(41)`.
fn likely_id(text: Str) -> Str {
  bare = text.trim_end_chars(after_id)
  opened = bare.bytes.count(byte => byte is '(' | '[' | '{') + bare.count("\"") % 2
  closed = bare.bytes.count(byte => byte is ')' | ']' | '}')
  if bare.is_empty() { text } else { text.first_bytes(bare.size + max(opened - closed, 0)) }
}

pub fn BuildMark.description(self) -> Text {
  match self {
    :build(text) => "build {likely_id(text)}"
    :map_id(id) => "R8 map {id}"
  }
}

const build_label = "Build-Id:"

// `Build-Id:` counts at the start of a word, and right after some punctuation.
spec fn is_label_at(line: [u8], at: Int) -> Bool {
  0 <= at < line.size
    and line[at..].starts_with_no_case_ascii(build_label)
    and (at == 0 or line[at - 1].is_space() or line[at - 1] is '(' | '[' | '{' | '"' | ',' | ';')
}

// A mark runs up to a blank, the line's end or the next mark.
spec fn build_id_end(line: [u8], from: Int) -> Int {
  require 0 <= from <= line.size
  decreases line.size - from
  claim from <= result <= line.size

  if from == line.size or line[from].is_space() or is_label_at(line, from) { return from }
  build_id_end(line, from + 1)
}

spec fn is_build_id_at(line: [u8], at: Int, text: Text) -> Bool {
  if not is_label_at(line, at) { return false }
  start = line.word_start(at + build_label.size)
  start < line.size and text == line[start..build_id_end(line, start + 1)].utf8_lossy()
}

// The line has `Build-Id: 41` or `[Build-Id:41]`, or is a frame such as
// `at a.b(r8-map-id-9f3c01a:7)`.
spec fn has_build_mark(line: [u8], mark: BuildMark) -> Bool {
  match mark {
    :build(text) => any at in 0..line.size { is_build_id_at(line, at, text) }
    :map_id(id) =>
      trace_lines.parse_frame(line) is some(parsed) and parsed.source == "r8-map-id-" + id
  }
}

pub spec fn trace_has_build_mark(trace_text: [u8], mark: BuildMark) -> Bool {
  any line in trace_text.parts('\n') { has_build_mark(without_byte_order_mark(line), mark) }
}

proof fn has_no_label(line: [u8]) {
  require not line.contains("d:"), not line.contains("D:")
  claim every at in 0..line.size { not is_label_at(line, at) } by {
    label_end = at + build_label.size
    prove not appears_at(line, "d:", label_end - 2) and not appears_at(line, "D:", label_end - 2)
  }
}

fn has_label(line: [u8], at: Size) -> Bool {
  proved require at < line.size
  claim result == is_label_at(line, at)

  (at == 0 or before_label.has(line[at - 1])) and line[at..].starts_with_no_case_ascii(build_label)
}

// Stopping at the next label keeps a long word of many marks from being copied for each of them.
fn build_id_at(line: [u8], at: Size) -> Text? {
  proved require at < line.size
  claim every text: Text { (result == text) == is_build_id_at(line, at, text) }

  if not has_label(line, at) { return none }
  start = line.size - line[at + build_label.size..].trim_start().size
  if start == line.size { return none }

  var end = start + 1
  while end < line.size and not line[end].is_space() and not has_label(line, end) {
    invariant start < end <= line.size and build_id_end(line, end) == build_id_end(line, start + 1)

    end += 1
  }

  line[start..end].utf8_lossy()
}

fn build_marks_on(line: [u8]) -> List<BuildMark> {
  claim every mark: BuildMark { result.has(mark) == has_build_mark(line, mark) }

  var marks = List<BuildMark>()
  if trace_lines.parse_frame(line)?.source.strip_prefix("r8-map-id-") is some(id) {
    marks.push(:map_id(id))
  }

  // Few lines have a label, and it's quicker to look for its end than to try each byte.
  if not line.contains("d:") and not line.contains("D:") {
    proof has_no_label(line)
    return marks
  }

  for at in 0..line.size {
    if build_id_at(line, at) is some(text) { marks.push(:build(text)) }
  }

  marks
}

pub fn build_marks_in(trace_text: [u8]) -> List<BuildMark> {
  // No mark is missed, and none is made up.
  claim every mark: BuildMark { result.has(mark) == trace_has_build_mark(trace_text, mark) }

  spec lines = trace_text.parts('\n')
  spec var count = 0
  var marks = Set<BuildMark>()
  for line in trace_text.split('\n') {
    invariant 0 <= count <= lines.size and _rest.remaining() == lines[count..]
    invariant every mark: BuildMark {
      marks.has(mark)
        == any done in lines[..count] { has_build_mark(without_byte_order_mark(done), mark) }
    }

    marks.extend(build_marks_on(without_byte_order_mark(line)))
    spec count += 1
  }

  marks.into_list()
}

// Returns the id to compare the mark with, if the maps have one.
pub fn expected_id(maps: [Mapping], mark: BuildMark) -> Text? {
  claim result == if mark is :build(_) { first_build(maps) } else { last_map_id(maps) }

  match mark {
    :build(_) => builds.build_of(maps)
    :map_id(_) => builds.map_id_of(maps)
  }
}

// In a map, R8 may give only the start of the id that it puts in frames.
fn BuildMark.matches(self, expected: Str) -> Bool {
  match self {
    :build(text) =>
      text.strip_prefix(expected) is some(rest) and (rest.is_empty() or after_id.has(rest[0]))
    :map_id(id) => id.starts_with(expected)
  }
}

// The text is the whole id, and then nothing, or punctuation that can end one.
spec fn gives_id(text: [u8], id: [u8]) -> Bool {
  id.is_prefix_of(text)
    and (text.size == id.size or text[id.size] is ')' | ']' | '}' | '"' | ',' | ';')
}

// The mark names another build than the maps do, or another R8 map than the last that has an id.
pub spec fn is_foreign(mark: BuildMark, maps: [Mapping]) -> Bool {
  match mark {
    :build(text) => first_build(maps) is some(own) and not gives_id(text, own)
    :map_id(id) => last_map_id(maps) is some(own) and not own.bytes.is_prefix_of(id)
  }
}

pub spec fn is_own_trace(trace_text: [u8], maps: [Mapping]) -> Bool {
  every mark: BuildMark {
    not (trace_has_build_mark(trace_text, mark) and is_foreign(mark, maps))
  }
}

pub fn check_build_marks(maps: [Mapping], marks: [BuildMark]) {
  claim fails == any mark in marks { is_foreign(mark, maps) }

  for mark in marks {
    if expected_id(maps, mark) is some(expected) and not mark.matches(expected) {
      fail ForeignBuildMark { mark, expected }
    }
  }
}
