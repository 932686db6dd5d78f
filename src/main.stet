// The command line. This is the only module that reads or writes anything.
import cli
import io
import system
import ./annotations
import ./builds
import ./compose
import ./map_ends
import ./map_reader
import ./map_writer
import ./mapping { Mapping }
import ./build_marks
import ./traces

// Combines the maps that code shrinkers leave, and restores crash traces with them.
// Give maps in the order that their tools ran.
data Options { command: Command }

type Command =
  | compose(Compose)  // combine successive maps into one
  | restore(Restore)  // print a trace with its original names and lines

type MapFiles = List<cli.File> where it.size > 0, "needs at least one map"

// An argument's bytes that aren't UTF-8 come escaped, and no trace would have them in that form.
type Stamp = Text
  where annotations.is_id(it) and system.raw_name_bytes(it) == it.bytes, "has to be one word"

data Compose {
  maps: MapFiles,
  build: Text?,    // refuse maps that aren't from this build
  stamp: Stamp?,   // give the combined map this build id
  out: cli.File?,  // save the combined map here, and don't print it
}

data Restore {
  maps: MapFiles,          // a map to apply; repeat it for each tool
  build: Text?,            // refuse maps that aren't from this build
  ignore_notes: Bool,      // show every call that was compiled in, whatever R8's notes say
  trace: cli.FileOrDash?,  // standard input if it's left out
}

Options is cli.Cli { command as "COMMAND" }

Compose is cli.Cli {
  maps as "MAP", build as "--build ID", stamp as "--stamp ID", out as "-o --out FILE"
}

Restore is cli.Cli {
  maps as "-m --map MAP", build as "--build ID", trace as "TRACE"
}

// Each holds the message for the user.
type Failure = refused(Text) | bad_input(Text) | write_failed(Text)

// No map is read if its text shows that it was cut short.
claim before map_reader.read_map(text) { map_ends.is_whole(text) }

// Nothing is printed or saved until the maps have passed their check.
claim before io.save_or_print(_, _) { builds.check_maps returned _ }

// The maps that are used are of one build, and a trace that's restored names no other.
claim before compose.compose(maps) { builds.are_one_build(maps, none) }

claim before traces.restore_trace(maps, text, _) {
  builds.are_one_build(maps, none) and build_marks.is_own_trace(text, maps)
}

// All that's written is a restored trace or a combined map, and only if every map could be read. A
// combined map may gain a build id, but never has its own replaced.
claim before write_output(_, bytes) {
  (last traces.restore_trace returned restored and restored == bytes)
    or (last map_writer.write_map(map) returned text
      and text == bytes
      and last compose.compose returned combined
      and identical(map, Mapping { ..combined, build: combined.build else map.build }))
}

claim before write_output(_, _) {
  map_ends.check_whole never failed and map_reader.read_map never failed
}

claim never uses files except [files.read, write_output]
claim never uses Stdout except [cli.read, cli.report, write_output]

fn read_input(path: Path?) -> List<u8> {
  io.reader_or_stdin(path).read_all() catch e { fail Failure.bad_input(e.unquoted()) }
}

fn load_map(file: cli.File) -> Mapping {
  text = read_input(file.path())

  // This comes first, since a cut may also leave half of a line.
  map_ends.check_whole(text) catch e {
    fail Failure.bad_input("{file.text()}: this map was cut short: {e.message}")
  }

  map_reader.read_map(text) catch e {
    fail Failure.bad_input("{file.text()}:{e.line_number}: {e.problem.message}")
  }
}

// These very maps have passed their check, and are from the build that was asked for.
spec fn are_checked(maps: [Mapping], build: Str?) -> Bool {
  builds.are_one_build(maps, build)
    and last builds.check_maps(checked, _) returned _
    and identical(checked, maps)
}

fn refusal_of(files: [cli.File], refusal: builds.Refusal) -> Failure {
  :refused("{files[refusal.map].text()}: {refusal.reason.message()}")
}

fn load_maps(files: [cli.File], build: Str?) -> List<Mapping> {
  claim if succeeds { result.size == files.size and are_checked(result, build) }

  maps = files.map(load_map)
  builds.check_maps(maps, build) catch e { fail refusal_of(files, e) }

  maps
}

// Prints the bytes if there's no path.
fn write_output(path: Path?, bytes: [u8]) {
  claim before io.save_or_print(out, _) { out == path }

  io.save_or_print(path, add => add(bytes)) catch e { fail Failure.write_failed(e.unquoted()) }
}

// The system has said of each map that it isn't the file at this path.
spec fn are_other_files(out: Path, maps: [cli.File]) -> Bool {
  every map in maps {
    any io.is_same_file(first, second) returned is_same {
      first == out and second == map.path() and not is_same
    }
  }
}

fn refuse_to_overwrite(out: cli.File, maps: [cli.File]) {
  claim if succeeds { are_other_files(out.path(), maps) }

  for map in maps {
    is_input = io.is_same_file(out.path(), map.path()) catch e {
      fail Failure.bad_input(e.unquoted())
    }

    if is_input {
      fail Failure.bad_input("{out.text()} is one of the maps to combine")
    }
  }
}

fn run_compose(options: Compose) {
  claim before compose.compose(maps) { are_checked(maps, options.build) }

  // The stamp is all that's added, and with none the map is written as it was combined.
  claim before map_writer.write_map(map) {
    last compose.compose returned plain
      and identical(map, Mapping { ..plain, build: options.stamp else plain.build })
  }

  claim before write_output(path, _) {
    if path is some(out) { are_other_files(out, options.maps) }
  }

  maps = load_maps(options.maps, options.build)
  if options.stamp is some(id) {
    builds.check_stamp(maps, id) catch e { fail refusal_of(options.maps, e) }
  }

  if options.out is some(out) { refuse_to_overwrite(out, options.maps) }
  var combined = compose.compose(maps)
  if options.stamp is some(id) { combined.build = id }
  write_output(options.out?.path(), map_writer.write_map(combined))
}

fn check_trace(maps: [Mapping], text: [u8]) {
  claim succeeds == build_marks.is_own_trace(text, maps)

  found = build_marks.build_marks_in(text)
  build_marks.check_build_marks(maps, found) catch e {
    fail Failure.refused("the trace is from {e.mark.description()}, not {e.expected}")
  }

  if found.first_where(mark => build_marks.expected_id(maps, mark) is none) is some(mark) {
    warning = "the trace is from {mark.description()}, but no map has an id to compare with"
    Log.line("namemap: warning: {system.unquoted_line(warning)}")
  }
}

fn run_restore(options: Restore) {
  claim before write_output(_, _) { build_marks.check_build_marks returned _ }
  claim before traces.restore_trace(maps, _, _) { are_checked(maps, options.build) }
  claim before traces.restore_trace(_, _, ignores_notes) { ignores_notes == options.ignore_notes }
  claim before write_output(path, _) { path is none }

  maps = load_maps(options.maps, options.build)
  text = read_input(options.trace?.path())
  check_trace(maps, text)
  write_output(none, traces.restore_trace(maps, text, options.ignore_notes))
}

fn run(command: Command) {
  match command {
    :compose(options) => run_compose(options)
    :restore(options) => run_restore(options)
  }
}

fn report_error(exit_code: u8, message: Str) -> u8 {
  io.report(exit_code, "namemap: {system.unquoted_line(message)}")
}

fn main() -> u8 {
  options = cli.read<Options>("namemap") catch e { return cli.report(e) }
  run(options.command) catch failure {
    return match failure {
      :refused(message) => report_error(1, message)
      :bad_input(message) => report_error(2, message)
      :write_failed(message) => report_error(3, message)
    }
  }

  0
}
