// Compares the program with the model, and a combined map with its parts, on random maps.
import random
import server/scenarios { CommandResult, read_file, run_command }
import ./frames { Frame }
import ./helpers { saved, without_file_names }
import ./lines { max_line }
import ./main { with_tool }
import ./map_reader { read_map }
import ./mapping { Mapping }
import ./model { Place }
import ./random_maps { MapCount, every_frame, maps_of, place_of, random_models, trace_line }
import ./samples { restored_crash }
import ./traces { restore_trace }

test "a combined map restores what its maps do" with scenarios {
  with_tool(() => {
    expect run_command("compose first second -o both") == CommandResult {}
    expect run_command("restore -m both crash") == CommandResult { stdout: restored_crash }
    expect read_file("both") == run_command("compose first second").stdout
  })
}

fn answers(maps: [Mapping], frame: Frame) -> Set<List<Place>> {
  Set.of(frames.restore(maps, frame).map(stack => stack.map(place_of)))
}

test "maps in turn, and their combined map, mean what the model says" (seed: u64, count: MapCount) {
  models = random_models(seed, count)
  maps = maps_of(models)
  combined = [saved(maps)]
  for frame in every_frame() {
    expected = model.meanings_in_turn(models, place_of(frame))
    expect answers(maps, frame) == expected
    expect answers(combined, frame) == expected
  }
}

test "a combined map prints the same trace as its maps" (seed: u64, count: MapCount) {
  maps = maps_of(random_models(seed, count))
  text = every_frame().map(trace_line).join("")
  expect restore_trace([saved(maps)], text) == restore_trace(maps, text)
}

test "it doesn't matter which two of three maps are combined first" (seed: u64) {
  maps = maps_of(random_models(seed, 3))
  nested = [saved([maps[0], saved(maps[1..])])]
  for frame in every_frame() { expect answers(nested, frame) == answers(maps, frame) }
}

// A trace can't say which candidates go together once it's printed, so this leaves those frames
// out.
test "restoring a restored trace gives the same calls as the combined map" (seed: u64) {
  maps = maps_of(random_models(seed, 2))
  combined = [saved(maps)]
  for frame in every_frame() {
    piped = restore_trace(maps[..1], restore_trace(maps[1..], trace_line(frame)))
    if piped.contains("[candidate") { continue }
    expect without_file_names(piped)
      == without_file_names(restore_trace(combined, trace_line(frame)))
  }
}

const inserts: List<Text> = ["", " ", "\n", ":", ".", "(", "[", "#", "0", "2147483647", " -> ", "é"]

fn damaged(text: Str, edit rng: random.Rng) -> List<u8> {
  at = rng.below(text.size + 1)
  rest = text.bytes[min(at + rng.below(3), text.size)..]
  concat([text.bytes[..at], inserts[rng.below(inserts.size)], rest])
}

test "a damaged map is refused, or else still combines exactly" (seed: u64) {
  var rng = random.new(seed), maps = List<Mapping>()
  for each in random_models(seed, 2) {
    map = read_map(damaged(each.map_text("Main.kt"), edit rng)) catch _ {
      read_map(each.map_text("Main.kt"))
    }

    maps.push(map)
  }

  text = damaged(every_frame().map(trace_line).join(""), edit rng)
  expect restore_trace([saved(maps)], text) == restore_trace(maps, text)
}

test "the highest lines don't overflow" {
  rising = "1:2:void a():2147483646:2147483647 -> a"
  falling = "2:2147483647:void a():1:2147483646 -> a"
  maps = List.filled_by(3, _ => read_map("a -> a:\n {each(rising, falling, "void a() -> a")}"))
  frame = Frame { class: "a", method: "a", line: each(0, 1, 2, 3, max_line - 1, max_line) }
  expect answers([saved(maps)], frame) == answers(maps, frame)
}
