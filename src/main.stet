// The command line, files and exit codes. No other module uses a port.
import cli
import io
import system
import time
import ./branch { Selection }
import ./cut { Cut }
import ./dates { Day }
import ./encoding { Encoding }
import ./gedcom { Document, RecordId }
import ./listing
import ./living
import ./output
import ./report
import ./tree { Tree }

// Cuts one branch from a GEDCOM family tree, and withholds people who may be living.
type Command =
  // print each person's id, name and birth, and if they're withheld
  | list(file: cli.FileOrDash, OptionalBranch)
  // write a branch as a GEDCOM file of its own
  | cut(file: cli.FileOrDash, RequiredBranch, OutputOptions)

data BranchOptions {
  ancestors: List<Text>,      // take this person and their ancestors
  descendants: List<Text>,    // take this person, their descendants and their partners
  relatives: List<Text>,      // take this person, their ancestors and all who descend from them
  except: List<Text>,         // leave this person out, and follow no branch through them
  generations: Generations?,  // go no more than N generations from each, or N up for --relatives
}

fn BranchOptions.has_start(self) -> Bool {
  @ancestors.size > 0 or @descendants.size > 0 or @relatives.size > 0
}

type OptionalBranch = BranchOptions
  where it.has_start() or (it.except.is_empty() and it.generations is none),
    "--except and --generations need --ancestors, --descendants or --relatives"

type RequiredBranch = BranchOptions
  where it.has_start(), "give --ancestors, --descendants or --relatives"

data OutputOptions {
  drop_mentions: Bool,  // drop text that seems to name someone who's withheld or left out
  out: cli.File?,       // write to FILE instead of standard output
}

type Generations = Int where it >= 0, "can't be negative"

Command is cli.Cli

BranchOptions is cli.Cli {
  ancestors as "-a --ancestors ID",
  descendants as "-d --descendants ID",
  relatives as "-r --relatives ID",
  except as "-x --except ID",
  generations as "-g --generations N"
}

OutputOptions is cli.Cli { out as "-o --out FILE" }

// The ways that a run can fail. Each one holds the message for the user.
type Failure = bad_tree(Text) | cannot_start(Text) | write_failed(Text)

// Refuses a tree that's also the output, even if it was opened by the shell.
fn read_tree(path: Path?, out: Path?) -> List<u8> {
  redirected = if path is none { io.open_stdin() } else { none }
  if out is some(out_path) and io.stat(out_path) is some(existing) {
    input = if path is some(named) { io.stat(named) } else { redirected.map(file => file.stat()) }
    if input is some(tree) and tree.is_same_file(existing) {
      fail Failure.cannot_start("--out is the tree itself, which would be lost")
    }
  }

  if redirected is some(file) { file.read_all() } else { io.reader_or_stdin(path).read_all() }
}

fn read_input(file: cli.FileOrDash, out: Path? = none) -> (Encoding, List<u8>) {
  bytes = read_tree(file.path(), out) catch io.Error(e) { fail Failure.cannot_start("{e}") }
  encoding.decode(bytes) catch _ {
    fail Failure.bad_tree("the file ends inside a UTF-16 character")
  }
}

fn parse(input: [u8]) -> Document {
  gedcom.parse(input) catch e {
    fail Failure.bad_tree("line {e.line_number}: {e.problem.message}")
  }
}

fn write_output(out: Path?, bytes: [u8]) {
  io.save_or_print(out, add => add(bytes)) catch e {
    fail Failure.write_failed("can't write the output: {e}")
  }
}

fn today() -> Day {
  date = time.date(Clock.now())
  Day { year: date.year, month: date.month, day: date.day }
}

fn find_person(document: Document, id: Str) -> RecordId {
  document.person_with_id(id.trim_chars("@"))
    else fail Failure.bad_tree("no person has the id {id}. `branch list FILE` shows the ids")
}

fn find_selection(document: Document, options: BranchOptions) -> Selection {
  ancestors = options.ancestors.map(id => find_person(document, id))
  descendants = options.descendants.map(id => find_person(document, id))
  relatives = options.relatives.map(id => find_person(document, id))
  left_out = Set.of(options.except.map(id => find_person(document, id)))
  for start in ancestors + descendants + relatives {
    if left_out.has(start) {
      id = listing.printable(document.records[start].id else [])
      fail Failure.cannot_start("{id} can't both start a branch and be left out")
    }
  }

  Selection { ancestors, descendants, relatives, left_out, generations: options.generations }
}

fn list_people(file: cli.FileOrDash, options: BranchOptions) {
  (_, input) = read_input(file)
  document = parse(input)
  tree = Tree.new(document.records)
  selection: Selection? = if options.has_start() { find_selection(document, options) } else { none }
  people = listing.people_in(tree, selection)
  write_output(none, listing.list_people(tree, living.judge_all(tree, today()), people))
}

fn cut_branch(file: cli.FileOrDash, options: BranchOptions, drops_mentions: Bool, out: Path?) {
  (input_encoding, input) = read_input(file, out)
  document = parse(input)
  tree = Tree.new(document.records)
  selection = find_selection(document, options)
  cut = Cut.of_selection(tree, selection, today(), drops_mentions)
  write_output(out, input_encoding.encode(output.write(document, cut)))
  for message in report.describe(tree.records, cut) { io.print_error("branch: {message}") }
}

fn run(command: Command) {
  match command {
    :list(file, options) => list_people(file, options)
    :cut(file, options, writing) =>
      cut_branch(file, options, writing.drop_mentions, writing.out?.path())
  }
}

// Prints the message on standard error, with any control characters escaped, and returns the code.
fn report_error(exit_code: u8, message: Str) -> u8 {
  io.report(exit_code, "branch: {system.unquoted_line(message)}")
}

fn main() -> u8 {
  command = cli.read<Command>("branch") catch e { return cli.report(e) }
  run(command) catch failure {
    return match failure {
      :bad_tree(message) => report_error(1, message)
      :cannot_start(message) => report_error(2, message)
      :write_failed(message) => report_error(3, message)
    }
  }

  0
}
