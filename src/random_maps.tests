// Draws chains of maps from the model, and lists the frames to try on them.
import random
import ./frames { Frame }
import ./lines { Line, max_line }
import ./map_reader { read_map }
import ./mapping { Mapping }
import ./model { Model, Place }

pub type MapCount = Int where 1 <= it <= 3

pub fn random_models(seed: u64, count: MapCount) -> List<Model> {
  var rng = random.new(seed)
  List.filled_by(count, _ => model.random_model(edit rng))
}

pub fn maps_of(models: [Model]) -> List<Mapping> {
  List.filled_by(models.size, at => read_map(models[at].map_text("Tool{at}.kt")))
}

pub fn every_frame() -> List<Frame> {
  var line_numbers: List<Line?> = [none, max_line], all = List<Frame>()
  for line in 0..=model.highest_line { line_numbers.push(line) }
  for class in model.class_names {
    for method in model.method_names {
      for line in line_numbers { all.push(Frame { class, method, line }) }
    }
  }

  all
}

pub fn trace_line(frame: Frame) -> Text {
  line = frame.line.map(number => ":{number}") else ""
  "Caused by: {frame.class}\n\tat {frame.class}.{frame.method}(SourceFile{line})\n"
}

pub fn place_of(frame: Frame) -> Place {
  Place { class: frame.class, method: frame.method, line: frame.line.map(line => Int(line)) }
}
