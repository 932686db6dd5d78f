// The marks in a trace that say which build crashed.
import ./builds
import ./encoding { without_byte_order_mark }
import ./mapping { Mapping }
import ./trace_lines

pub type Mark = build(Text) | map_id(Text)

pub data ForeignMark { mark: Mark, expected: Text }

pub fn Mark.description(self) -> Text {
  match self {
    :build(id) => "build {id}"
    :map_id(id) => "R8 map {id}"
  }
}

// Finds `Build-Id: 41`, or a frame such as `at a.b(r8-map-id-9f3c01a:7)`.
fn mark_in(line: [u8]) -> Mark? {
  if trace_lines.parse_frame(line) is some(parsed) {
    return :map_id(try parsed.source.strip_prefix("r8-map-id-"))
  }

  words = line.words().list()
  label = try words.find_where(word => word.equals_no_case_ascii("Build-Id:"))
  :build((try words.get(label + 1)).utf8_lossy())
}

pub fn marks_in(trace_text: [u8]) -> List<Mark> {
  Set.of(without_byte_order_mark(trace_text).split('\n').filter_map(mark_in)).into_list()
}

// Returns the id to compare the mark with, if the maps have one.
pub fn expected_id(maps: [Mapping], mark: Mark) -> Text? {
  match mark {
    :build(_) => builds.build_of(maps)
    :map_id(_) => (try maps.last_where(map => map.map_id is not none)).map_id
  }
}

// In a map, R8 may give only the start of the id that it puts in frames.
fn Mark.matches(self, expected: Str) -> Bool {
  match self {
    :build(id) => id == expected
    :map_id(id) => id.starts_with(expected)
  }
}

pub fn check_marks(maps: [Mapping], marks: [Mark]) {
  // A build that the trace names is refused just when it isn't the maps' own.
  claim if marks.all(mark => mark is :build(_)) and builds.build_of(maps) is some(own) {
    succeeds == every mark in marks { mark is :build(id) and id == own }
  }

  claim if succeeds {
    every mark in marks {
      if mark is :build(id) and builds.build_of(maps) is some(own) { id == own }
    }
  }

  for mark in marks {
    if expected_id(maps, mark) is some(expected) and not mark.matches(expected) {
      fail ForeignMark { mark, expected }
    }
  }
}
