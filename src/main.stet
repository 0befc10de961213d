// The command line, files and exit codes. No other module uses a port.
import cli
import io
import system
import time
import ./dates { Day }
import ./gedcom { Document }
import ./listing
import ./living
import ./tree { Tree }

// Cuts one branch from a GEDCOM family tree, and withholds people who may be living.
type Command =
  // print each person's id, name and birth, and if they're withheld
  | list(file: cli.FileOrDash)

Command is cli.Cli

// The ways that a run can fail. Each one holds the message for the user.
type Failure = bad_tree(Text) | cannot_start(Text) | write_failed(Text)

fn read_input(file: cli.FileOrDash) -> List<u8> {
  io.reader_or_stdin(file.path()).read_all() catch e { fail Failure.cannot_start("{e}") }
}

fn parse(input: [u8]) -> Document {
  gedcom.parse(input) catch e {
    fail Failure.bad_tree("line {e.line_number}: {e.problem.message}")
  }
}

fn write_output(output: [u8]) {
  io.with_stdout(add => add(output)) catch e {
    fail Failure.write_failed("can't write the output: {e}")
  }
}

fn today() -> Day {
  date = time.date(Clock.now())
  Day { year: date.year, month: date.month, day: date.day }
}

fn run(command: Command) {
  match command {
    :list(file) => {
      input = read_input(file)
      tree = Tree.new(parse(input).records)
      write_output(listing.list_people(tree, living.judge_all(tree, today())))
    }
  }
}

// Prints the message on standard error, with any control characters escaped, and returns the code.
fn report_error(exit_code: u8, message: Str) -> u8 {
  io.report(exit_code, "branch: {system.unquoted_line(message)}")
}

fn main() -> u8 {
  command = cli.read<Command>("branch") catch e { return cli.report(e) }
  run(command) catch failure {
    return match failure {
      :bad_tree(message) => report_error(1, message)
      :cannot_start(message) => report_error(2, message)
      :write_failed(message) => report_error(3, message)
    }
  }

  0
}
