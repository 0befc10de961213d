// Runs the real main on a simulated machine, for its options, files and exit codes. The tests of
// other subjects use these helpers to run it too.
import server/scenarios { CommandResult, check_all_or_nothing, read_file, run_command }
import ./samples { dead_tom, file_of, output_of, submitter, text_of, utf16_of }

// Runs a test's commands on a machine that has these records in tree.ged.
pub fn with_tree(records: Str, scene: fn()) {
  scenarios.run(main, autostart: false, files: [("tree.ged", file_of(records))], scene)
}

// Runs `cut` on these records, which begin at line 3, and checks all that it prints.
pub fn expect_cut(records: Str, options: Str, expected: Str, messages: [Str]) {
  with_tree("1 CHAR UTF-8|{records}", () => {
    expect run_command("cut tree.ged {options}") == CommandResult {
      stdout: file_of("1 CHAR UTF-8|{submitter()}|{expected}"),
      stderr: messages.map(message => "branch: {message}\n").join(""),
    }
  })
}

// Returns each warning from its line number on.
pub fn warnings_in(outcome: CommandResult) -> List<Text> {
  outcome.stderr.lines()
    .filter_map(line => line.strip_prefix("branch: line ").map(rest => "{rest}"))
}

const three_generations = """
  0 @I1@ INDI|1 NAME Ada|1 DEAT Y|1 FAMS @F1@
  0 @I2@ INDI|1 NAME Bob|1 FAMC @F1@|1 FAMS @F2@
  0 @I3@ INDI|1 NAME Cy|1 FAMC @F2@
  0 @F1@ FAM|1 WIFE @I1@|1 CHIL @I2@
  0 @F2@ FAM|1 HUSB @I2@|1 CHIL @I3@
  """

test "cut writes the chosen branches" with scenarios {
  first_two = output_of(
    "0 @I1@ INDI|1 NAME Ada|1 DEAT Y|1 FAMS @F1@|0 @I2@ INDI|1 FAMC @F1@"
      + "|0 @F1@ FAM|1 WIFE @I1@|1 CHIL @I2@"
  )
  with_tree(three_generations, () => {
    expect run_command("cut tree.ged --ancestors I2").stdout == first_two
    expect run_command("cut tree.ged --descendants @I1@ --generations 1").stdout == first_two
    expect run_command("cut tree.ged -a I2 -d I2").stdout
      == run_command("cut tree.ged -d I1").stdout
    expect run_command("cut tree.ged -a I2 --out side.ged")
      == CommandResult { stderr: "branch: wrote 2 people (1 withheld), 1 family and 0 sources\n" }
    expect read_file("side.ged") == first_two
  })
}

test "a mistake in the command writes nothing" with scenarios {
  with_tree(three_generations, () => {
    option = each("-d", "-r", "-x I1 -x", "-x I1 -r")
    for id in ["I9", "F1"] {
      expect run_command("cut tree.ged -a I1 {option} {id} -o side.ged") == CommandResult {
        exit_code: 1,
        stderr: "branch: no person has the id {id}. `branch list FILE` shows the ids\n",
      }
    }

    expect run_command("cut tree.ged -o side.ged").exit_code == 2
    expect run_command("cut tree.ged -x I1 -o side.ged").exit_code == 2
    expect run_command("cut tree.ged -a I1 -g -1 -o side.ged").exit_code == 2
    expect read_file("side.ged") is none
    expect run_command("cut tree.ged -a I1 -o nowhere/side.ged").exit_code == 3
  })
}

test "only cut takes --drop-mentions, and with no value" with scenarios {
  (command, message) = each(
    ("list tree.ged -a I1 --drop-mentions", "unknown option --drop-mentions"),
    ("cut tree.ged -a I1 --drop-mentions=yes", "--drop-mentions doesn't take a value"),
  )
  with_tree(three_generations, () => {
    expect run_command(command)
      == CommandResult { exit_code: 2, stderr: "branch: {message} (see --help)\n" }
  })
}

test "list prints nothing for an id that's no person's" with scenarios {
  id = each("I9", "F1")
  option = each("-a", "-d", "-r", "-r I1 -x", "-r I1 -x I1 -x")
  with_tree(three_generations, () => {
    expect run_command("list tree.ged {option} {id}") == CommandResult {
      exit_code: 1,
      stderr: "branch: no person has the id {id}. `branch list FILE` shows the ids\n",
    }
  })
}

test "-x and -g need a start" with scenarios {
  (command, message) = each(("list", "--except and --generations need"), ("cut", "give"))
  with_tree(three_generations, () => {
    expect run_command("{command} tree.ged {each("-x I1", "-x I9", "-g 0")}") == CommandResult {
      exit_code: 2,
      stderr: "branch: {message} --ancestors, --descendants or --relatives (see --help)\n",
    }
  })
}

test "a start can't be left out, however its id is spelled" with scenarios {
  option = each("-a", "-d", "-r")
  options = each("{option} I2 -x @I2@", "-x I3 -x I2 -a I1 {option} @I2@")
  with_tree(three_generations, () => {
    expect run_command("{each("cut", "list")} tree.ged {options}") == CommandResult {
      exit_code: 2,
      stderr: "branch: I2 can't both start a branch and be left out\n",
    }
  })
}

test "a damaged or missing file is reported" with scenarios {
  with_tree("oops", () => {
    expect run_command("list tree.ged") == CommandResult {
      exit_code: 1,
      stderr: "branch: line 2: expected a level number at the start of the line\n",
    }

    expect run_command("list x")
      == CommandResult { exit_code: 2, stderr: "branch: \"x\": no such file or folder\n" }
  })
}

test "a tree that's cut short isn't cut" with scenarios {
  with_tree("", () => {
    expect run_command("cut - -a I1", input: text_of("0 HEAD|1 CHAR UTF-8|{dead_tom}"))
      == CommandResult {
        exit_code: 1,
        stderr: "branch: line 5: the file ends without 0 TRLR, so it may have been cut short\n",
      }
  })
}

test "a file that ends inside a UTF-16 character is refused" with scenarios {
  with_tree("", () => {
    expect run_command("list -", input: utf16_of("\u{feff}{file_of("")}") + [0])
      == CommandResult { exit_code: 1, stderr: "branch: the file ends inside a UTF-16 character\n" }
  })
}

test "the tree itself is never overwritten" with scenarios {
  with_tree(three_generations, () => {
    expect run_command("cut tree.ged -a I1 -o ./tree.ged") == CommandResult {
      exit_code: 2,
      stderr: "branch: --out is the tree itself, which would be lost\n",
    }

    expect read_file("tree.ged") == file_of(three_generations)
  })
}

test "whatever fails, the output is whole or isn't there" with scenarios {
  with_tree(three_generations, () => check_all_or_nothing("cut tree.ged -d I1 -o side.ged"))
}
