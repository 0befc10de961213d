// These tests run the real main on a simulated machine.
import server/scenarios { CommandResult, run_command }
import ./samples { file_of }

// Runs a test's commands on a machine that has these records in tree.ged.
fn with_tree(records: Str, scene: fn()) {
  scenarios.run(main, autostart: false, files: [("tree.ged", file_of(records))], scene)
}

test "list prints each person, from a file or standard input" with scenarios {
  records = "0 @I1@ INDI|1 NAME Ann\t/Lee/|1 BIRT|2 DATE 1950|1 DEAT Y|0 @F1@ FAM|0 @I2@ INDI"
  expected = CommandResult {
    stdout: "I1\tAnn /Lee/\t1950\tshown: has died\nI2\t\t\twithheld: may be living\n",
  }

  with_tree(records, () => {
    expect run_command("list tree.ged") == expected
    expect run_command("list -", input: file_of(records)) == expected
  })
}

test "a damaged or missing file is reported" with scenarios {
  with_tree("oops", () => {
    expect run_command("list tree.ged") == CommandResult {
      exit_code: 1,
      stderr: "branch: line 2: expected a level number at the start of the line\n",
    }

    expect run_command("list x")
      == CommandResult { exit_code: 2, stderr: "branch: \"x\": no such file or folder\n" }
  })
}
