// The command line. This is the only module that reads or writes anything.
import cli
import io
import system
import ./map_reader
import ./mapping { Mapping }
import ./traces

// Combines the maps that code shrinkers leave, and restores crash traces with them.
// Give maps in the order that their tools ran.
data Options { command: Command }

type Command =
  | restore(Restore)  // print a trace with its original names and lines

type MapFiles = List<cli.File> where it.size > 0, "needs at least one map"

data Restore {
  maps: MapFiles,          // a map to apply; repeat it for each tool
  trace: cli.FileOrDash?,  // standard input if it's left out
}

Options is cli.Cli { command as "COMMAND" }
Restore is cli.Cli { maps as "-m --map MAP", trace as "TRACE" }

// Each holds the message for the user.
type Failure = bad_input(Text) | write_failed(Text)

fn read_input(path: Path?) -> List<u8> {
  io.reader_or_stdin(path).read_all() catch e { fail Failure.bad_input(e.unquoted()) }
}

fn load_map(file: cli.File) -> Mapping {
  text = read_input(file.path())
  map_reader.read_map(text) catch e {
    fail Failure.bad_input("{file.text()}:{e.line_number}: {e.problem.message}")
  }
}

fn print_output(bytes: [u8]) {
  io.with_stdout(add => add(bytes)) catch e { fail Failure.write_failed(e.unquoted()) }
}

fn run_restore(options: Restore) {
  maps = options.maps.map(load_map)
  text = read_input(options.trace?.path())
  print_output(traces.restore_trace(maps, text))
}

fn run(command: Command) {
  match command {
    :restore(options) => run_restore(options)
  }
}

fn report_error(exit_code: u8, message: Str) -> u8 {
  io.report(exit_code, "namemap: {system.unquoted_line(message)}")
}

fn main() -> u8 {
  options = cli.read<Options>("namemap") catch e { return cli.report(e) }
  run(options.command) catch failure {
    return match failure {
      :bad_input(message) => report_error(2, message)
      :write_failed(message) => report_error(3, message)
    }
  }

  0
}
