// These tests run the real main on a simulated machine.
import server/scenarios {
  CommandResult, check_all_or_nothing, read_file, read_file_bytes, run_command,
}
import ./branch_model { BranchModel, Request }
import ./notes_model { NotesModel }
import ./samples { dead_tom, file_of, output_of, submitter, text_of, utf16_of, wrote_one_person }

// Runs a test's commands on a machine that has these records in tree.ged.
pub fn with_tree(records: Str, scene: fn()) {
  scenarios.run(main, autostart: false, files: [("tree.ged", file_of(records))], scene)
}

// Runs `cut` on these records, which begin at line 3, and checks all that it prints.
pub fn expect_cut(records: Str, options: Str, expected: Str, messages: [Str]) {
  with_tree("1 CHAR UTF-8|{records}", () => {
    expect run_command("cut tree.ged {options}") == CommandResult {
      stdout: file_of("1 CHAR UTF-8|{submitter()}|{expected}"),
      stderr: messages.map(message => "branch: {message}\n").join(""),
    }
  })
}

// Returns each warning from its line number on.
pub fn warnings_in(outcome: CommandResult) -> List<Text> {
  outcome.stderr.lines()
    .filter_map(line => line.strip_prefix("branch: line ").map(rest => "{rest}"))
}

test "list prints each person, from a file or standard input" with scenarios {
  records = "0 @I1@ INDI|1 NAME Ann\t/Lee/|1 BIRT|2 DATE 1950|1 DEAT Y|0 @F1@ FAM|0 @I2@ INDI"
  expected = CommandResult {
    stdout: "I1\tAnn /Lee/\t1950\tshown: has died\nI2\t\t\twithheld: may be living\n",
  }

  with_tree(records, () => {
    expect run_command("list tree.ged") == expected
    expect run_command("list -", input: file_of(records)) == expected
  })
}

// The simulated clock is in 2027.
test "list judges by this year, and says why" with scenarios {
  records = "0 @I1@ INDI|1 BIRT|2 DATE 1906|0 @I2@ INDI|1 BIRT|2 DATE 1907|0 @I3@ INDI|1 DEAT Y|1 RESN privacy"
  with_tree(records, () => {
    expect run_command("list tree.ged").stdout == text_of(
      "I1\t\t1906\tshown: born by 1906|I2\t\t1907\twithheld: may be living"
        + "|I3\t\t\twithheld: marked as private"
    )
  })
}

test "someone who's called alive with no date is withheld" with scenarios {
  records = "0 @I1@ INDI|1 NAME Ann /Lee/|1 BIRT|2 DATE 1885|1 DEAT N|1 FAMC @F1@"
    + "|0 @I2@ INDI|1 NAME Bob /Lee/|1 FAMS @F1@|0 @I3@ INDI|1 NAME Cy /Hay/|1 DEAT Y|1 NO DEAT"
    + "|0 @I4@ INDI|1 NAME Di /Hay/|1 BIRT|2 DATE 1850|1 NO DEAT|2 DATE TO 1900"
    + "|0 @I5@ INDI|1 NAME Ed /Hay/|1 DEAT N|1 RESN privacy|0 @F1@ FAM|1 HUSB @I2@|1 CHIL @I1@"
  with_tree(records, () => {
    expect run_command("list tree.ged") == CommandResult {
      stdout: text_of(
        "I1\tAnn /Lee/\t1885\twithheld: may be living|I2\tBob /Lee/\t\twithheld: may be living"
          + "|I3\tCy /Hay/\t\twithheld: may be living|I4\tDi /Hay/\t1850\tshown: born by 1850"
          + "|I5\tEd /Hay/\t\twithheld: marked as private"
      ),
    }
  })
}

test "a death whose date can't be read is canceled by a later year" with scenarios {
  born = "1 BIRT|2 DATE 1960"
  records = """
    0 @I1@ INDI|1 NAME Ann /Lee/|{born}|1 DEAT Y|2 DATE 1990-05-03|1 RESI|2 DATE 2026
    0 @I2@ INDI|1 NAME Bob /Hay/|{born}|1 DEAT Y|2 DATE 1990-05-03|1 RESI|2 DATE 1990
    0 @I3@ INDI|1 NAME Cy /Fox/|{born}|1 DEAT Y|2 DATE 3 MAI 1990|1 FAMS @F1@
    0 @I4@ INDI|1 NAME Di /Fox/|1 BIRT|2 DATE 2015|1 FAMC @F1@
    0 @I5@ INDI|1 NAME Ed /Cole/|{born}|1 DEAT Y|2 DATE (1990 or 1996)|1 RESI|2 DATE 1995
    0 @I6@ INDI|1 NAME Flo /Marsh/|{born}|1 DEAT Y|2 DATE unknown|1 RESI|2 DATE 1995
    0 @I7@ INDI|1 NAME Gus /Webb/|{born}|1 DEAT|2 DATE 1990-05-03
    0 @F1@ FAM|1 HUSB @I3@|1 CHIL @I4@
    """
  with_tree(records, () => {
    expect run_command("list tree.ged") == CommandResult {
      stdout: text_of(
        "I1\tAnn /Lee/\t1960\twithheld: may be living|I2\tBob /Hay/\t1960\tshown: has died"
          + "|I3\tCy /Fox/\t1960\twithheld: may be living|I4\tDi /Fox/\t2015\twithheld: may be living"
          + "|I5\tEd /Cole/\t1960\tshown: has died|I6\tFlo /Marsh/\t1960\tshown: has died"
          + "|I7\tGus /Webb/\t1960\twithheld: may be living"
      ),
    }
  })
}

const both_sides = """
  0 @I1@ INDI|1 NAME Ann /Lee/|1 BIRT|2 DATE 1985|1 FAMC @F1@
  0 @I2@ INDI|1 NAME Tom /Lee/|1 DEAT Y|1 FAMC @F2@|1 FAMS @F1@
  0 @I3@ INDI|1 NAME Rosa /Diaz/|1 DEAT Y|1 FAMC @F5@|1 FAMS @F1@
  0 @I4@ INDI|1 NAME Walter /Lee/|1 DEAT Y|1 FAMC @F6@|1 FAMS @F2@|1 FAMS @F4@
  0 @I5@ INDI|1 NAME Edith /Marsh/|1 DEAT Y|1 FAMS @F2@
  0 @I6@ INDI|1 NAME Hugh /Lee/|1 DEAT Y|1 FAMC @F2@|1 FAMS @F3@
  0 @I7@ INDI|1 NAME Ivy /Cole/|1 DEAT Y|1 FAMS @F3@|1 FAMS @F7@
  0 @I8@ INDI|1 NAME Cy /Lee/|1 BIRT|2 DATE 1988|1 FAMC @F3@
  0 @I9@ INDI|1 NAME Nell /Fox/|1 DEAT Y|1 FAMS @F4@
  0 @I10@ INDI|1 NAME Ned /Lee/|1 DEAT Y|1 FAMC @F4@
  0 @I11@ INDI|1 NAME Luis /Diaz/|1 DEAT Y|1 FAMS @F5@
  0 @I12@ INDI|1 NAME Olive /Lee/|1 DEAT Y|1 FAMC @F6@
  0 @I13@ INDI|1 NAME Pat /Cole/|1 DEAT Y|1 FAMC @F7@
  0 @F1@ FAM|1 HUSB @I2@|1 WIFE @I3@|1 CHIL @I1@
  0 @F2@ FAM|1 HUSB @I4@|1 WIFE @I5@|1 CHIL @I2@|1 CHIL @I6@
  0 @F3@ FAM|1 HUSB @I6@|1 WIFE @I7@|1 CHIL @I8@
  0 @F4@ FAM|1 HUSB @I4@|1 WIFE @I9@|1 CHIL @I10@
  0 @F5@ FAM|1 HUSB @I11@|1 CHIL @I3@
  0 @F6@ FAM|1 CHIL @I4@|1 CHIL @I12@
  0 @F7@ FAM|1 WIFE @I7@|1 CHIL @I13@
  """

test "list shows who's on one side of the family" with scenarios {
  ann_and_tom = "I1\tAnn /Lee/\t1985\twithheld: may be living|I2\tTom /Lee/\t\tshown: has died"
  rosa = "I3\tRosa /Diaz/\t\tshown: has died"
  lees = "I4\tWalter /Lee/\t\tshown: has died|I5\tEdith /Marsh/\t\tshown: has died"
    + "|I6\tHugh /Lee/\t\tshown: has died|I7\tIvy /Cole/\t\tshown: has died"
    + "|I8\tCy /Lee/\t1988\twithheld: may be living|I9\tNell /Fox/\t\tshown: has died"
    + "|I10\tNed /Lee/\t\tshown: has died"
  with_tree(both_sides, () => {
    expect run_command("list tree.ged -r I2") == CommandResult {
      stdout: text_of("{ann_and_tom}|{rosa}|{lees}|I12\tOlive /Lee/\t\tshown: has died"),
    }

    expect run_command("list tree.ged --except I3 --relatives I1 -g 2 -d I11") == CommandResult {
      stdout: text_of("{ann_and_tom}|{lees}|I11\tLuis /Diaz/\t\tshown: has died"),
    }
  })
}

test "a partner who's also a relative is listed with their other family" with scenarios {
  records = """
    0 @I1@ INDI|1 NAME Walter /Lee/|1 DEAT Y|1 FAMS @F1@
    0 @I2@ INDI|1 NAME Tom /Lee/|1 DEAT Y|1 FAMC @F1@|1 FAMS @F2@
    0 @I3@ INDI|1 NAME Hugh /Lee/|1 DEAT Y|1 FAMC @F1@|1 FAMS @F3@
    0 @I4@ INDI|1 NAME Jo /Lee/|1 DEAT Y|1 FAMC @F3@|1 FAMS @F4@
    0 @I5@ INDI|1 NAME Ann /Lee/|1 DEAT Y|1 FAMC @F2@|1 FAMS @F4@|1 FAMS @F5@
    0 @I6@ INDI|1 NAME Kit /Lee/|1 DEAT Y|1 FAMC @F4@
    0 @I7@ INDI|1 NAME Sam /Fox/|1 DEAT Y|1 FAMS @F5@
    0 @I8@ INDI|1 NAME Una /Fox/|1 DEAT Y|1 FAMC @F5@
    0 @F1@ FAM|1 HUSB @I1@|1 CHIL @I2@|1 CHIL @I3@
    0 @F2@ FAM|1 HUSB @I2@|1 CHIL @I5@
    0 @F3@ FAM|1 HUSB @I3@|1 CHIL @I4@
    0 @F4@ FAM|1 HUSB @I4@|1 WIFE @I5@|1 CHIL @I6@
    0 @F5@ FAM|1 HUSB @I7@|1 WIFE @I5@|1 CHIL @I8@
    """
  people = "I1\tWalter /Lee/|I2\tTom /Lee/|I3\tHugh /Lee/|I4\tJo /Lee/|I5\tAnn /Lee/"
    + "|I6\tKit /Lee/|I8\tUna /Fox/"
  with_tree(records, () => {
    expect run_command("list tree.ged -r I4 -x I7")
      == CommandResult { stdout: text_of(people).replace("\n", "\t\tshown: has died\n") }
  })
}

test "a damaged or missing file is reported" with scenarios {
  with_tree("oops", () => {
    expect run_command("list tree.ged") == CommandResult {
      exit_code: 1,
      stderr: "branch: line 2: expected a level number at the start of the line\n",
    }

    expect run_command("list x")
      == CommandResult { exit_code: 2, stderr: "branch: \"x\": no such file or folder\n" }
  })
}

const three_generations = """
  0 @I1@ INDI|1 NAME Ada|1 DEAT Y|1 FAMS @F1@
  0 @I2@ INDI|1 NAME Bob|1 FAMC @F1@|1 FAMS @F2@
  0 @I3@ INDI|1 NAME Cy|1 FAMC @F2@
  0 @F1@ FAM|1 WIFE @I1@|1 CHIL @I2@
  0 @F2@ FAM|1 HUSB @I2@|1 CHIL @I3@
  """

test "cut writes the chosen branches" with scenarios {
  first_two = output_of(
    "0 @I1@ INDI|1 NAME Ada|1 DEAT Y|1 FAMS @F1@|0 @I2@ INDI|1 FAMC @F1@"
      + "|0 @F1@ FAM|1 WIFE @I1@|1 CHIL @I2@"
  )
  with_tree(three_generations, () => {
    expect run_command("cut tree.ged --ancestors I2").stdout == first_two
    expect run_command("cut tree.ged --descendants @I1@ --generations 1").stdout == first_two
    expect run_command("cut tree.ged -a I2 -d I2").stdout
      == run_command("cut tree.ged -d I1").stdout
    expect run_command("cut tree.ged -a I2 --out side.ged")
      == CommandResult { stderr: "branch: wrote 2 people (1 withheld), 1 family and 0 sources\n" }
    expect read_file("side.ged") == first_two
  })
}

test "an estranged line is dropped, with a warning where it's still named" with scenarios {
  tom = "0 @I2@ INDI|1 NAME Tom /Lee/|1 DEAT Y|1 NOTE He fell out with Hugh Lee"
  walter = "0 @I3@ INDI|1 NAME Walter /Lee/|1 DEAT Y|1 FAMS @F2@"
  others = "0 @I7@ INDI|1 NAME May /Lee/|1 DEAT Y|1 SOUR @S2@|1 FAMC @F2@|2 PEDI adopted"
    + "|0 @I8@ INDI|1 NAME Edith /Marsh/|1 DEAT Y|1 FAMS @F2@|0 @F1@ FAM|1 HUSB @I2@|1 CHIL @I1@"
    + "|0 @F2@ FAM|1 HUSB @I3@|1 WIFE @I8@|1 CHIL @I2@"
  register = "0 @S2@ SOUR|1 TITL Parish register"
  records = "0 @I1@ INDI|1 NAME Ann /Lee/|1 BIRT|2 DATE 1985|1 FAMC @F1@"
    + "|{tom}|1 ASSO @I4@|2 RELA Witness|1 FAMC @F2@|1 FAMS @F1@|{walter}"
    + "|0 @I4@ INDI|1 NAME Hugh /Lee/|1 DEAT Y|1 SOUR @S1@|1 FAMC @F2@|1 FAMS @F3@"
    + "|0 @I5@ INDI|1 NAME Ivy /Cole/|1 DEAT Y|1 FAMS @F3@"
    + "|0 @I6@ INDI|1 NAME Cy /Lee/|1 DEAT Y|1 FAMC @F3@|{others}|1 CHIL @I4@|1 CHIL @I7@"
    + "|0 @F3@ FAM|1 HUSB @I4@|1 WIFE @I5@|1 CHIL @I6@|0 @S1@ SOUR|1 TITL Army roll|{register}"
  with_tree(records, () => {
    expect run_command("cut tree.ged -r I2 -x I4") == CommandResult {
      stdout: output_of(
        "0 @I1@ INDI|1 FAMC @F1@|{tom}|1 FAMC @F2@|1 FAMS @F1@|{walter}|{others}|1 CHIL @I7@"
          + "|{register}"
      ),
      stderr: text_of(
        "branch: line 10: this text was kept, but seems to name Hugh /Lee/, who is left out"
          + "|branch: wrote 5 people (1 withheld), 2 families and 1 source"
      ),
    }
  })
}

test "the dates and the notes of someone who's left out still count" with scenarios {
  ann_and_bob = "0 @I3@ INDI|1 NAME Ann /Lee/|1 DEAT Y|1 FAMC @F1@"
    + "|0 @I4@ INDI|1 NAME Bob /Hay/|1 FAMS @F2@"
  expect_cut(
    "{dead_tom}|1 NOTE @N1@|1 FAMS @F1@"
      + "|0 @I2@ INDI|1 NAME Rosa /Diaz/|1 BIRT|2 DATE 1960|1 NOTE @N1@|1 FAMS @F1@|{ann_and_bob}"
      + "|0 @I5@ INDI|1 NAME Eve /Hay/|1 DEAT Y|1 BIRT|2 DATE 1850|1 FAMC @F2@"
      + "|0 @F1@ FAM|1 HUSB @I1@|1 WIFE @I2@|1 CHIL @I3@|1 MARR|2 DATE 1982"
      + "|0 @F2@ FAM|1 HUSB @I4@|1 CHIL @I5@|0 @N1@ NOTE They ran a shop",
    "-d I1 -d I4 -x I2 -x I5",
    "{dead_tom}|1 FAMS @F1@|{ann_and_bob}|0 @F1@ FAM|1 HUSB @I1@|1 CHIL @I3@|0 @F2@ FAM|1 HUSB @I4@",
    ["wrote 3 people (0 withheld), 2 families and 0 sources"],
  )
}

test "a note whose first line is a broken pointer is left out, with a warning" with scenarios {
  escaped = "0 @N2@ NOTE @@tom@@|1 CONT is his handle"
  with_tree(
    "{dead_tom}|1 NOTE @N1@|1 NOTE @N2@|0 @N1@ NOTE @tom@|1 CONT is his handle|{escaped}",
    () => {
      expect run_command("cut tree.ged -a I1") == CommandResult {
        stdout: output_of("{dead_tom}|1 NOTE @N2@|{escaped}"),
        stderr: text_of(
          "branch: line 7: left out a broken pointer, 0 @N1@ NOTE @tom@"
            + "|branch: wrote 1 person (0 withheld), 0 families and 0 sources"
        ),
      }
    },
  )
}

test "a record with a made-up tag is left out if it can't keep its first line" with scenarios {
  mill = "0 @Z2@ _STORY|1 TITL The mill"
  expect_cut(
    "{dead_tom}|1 _SEE @Z1@|1 _SEE @Z2@|0 @Z1@ _STORY @gone@|1 TITL The flood|{mill}",
    "-a I1 {each("", "--drop-mentions")}",
    "{dead_tom}|1 _SEE @Z2@|{mill}",
    ["line 8: left out a broken pointer, 0 @Z1@ _STORY @gone@", wrote_one_person],
  )
}

test "the header and the ids of placeholders say nothing about the living" with scenarios {
  format = "1 GEDC|2 VERS 5.5.1|1 CHAR UTF-8"
  tom = "0 @Tom@ INDI|1 NAME Tom /Lee/|1 DEAT Y"
  records = """
    1 SOUR Trees|2 VERS 9|2 CORP Ann Lee|1 FILE ann.ged|1 SUBM @U1@|{format}|1 NOTE Ann's own tree
    0 @U1@ SUBM|1 NAME Ann Lee|1 ADDR 12 Elm Street
    {tom}|1 FAMS @TomAndRosa@
    0 @Rosa@ INDI|1 NAME Rosa /Diaz/|1 FAMS @TomAndRosa@
    0 @X2@ INDI|1 NAME Ann /Lee/|1 FAMC @TomAndRosa@
    0 @TomAndRosa@ FAM|1 HUSB @Tom@|1 WIFE @Rosa@|1 CHIL @X2@|1 MARR|2 DATE 1980
    """
  with_tree(records, () => {
    expect run_command("cut tree.ged -d Tom") == CommandResult {
      stdout: file_of(
        "1 SOUR Trees|2 VERS 9|{format}|{submitter()}|{tom}|1 FAMS @X4@"
          + "|0 @X3@ INDI|1 FAMS @X4@|0 @X2@ INDI|1 FAMC @X4@"
          + "|0 @X4@ FAM|1 HUSB @Tom@|1 WIFE @X3@|1 CHIL @X2@"
      ),
      stderr: "branch: wrote 3 people (2 withheld), 1 family and 0 sources\n",
    }
  })
}

test "line endings and a note's spaces are kept, but not indentation or blank lines"
    with scenarios {
  note = "1 NOTE  He sold the hon|2 CONC ey  at |2 CONC the market.|2 CONT"
    + "|2 CONT   Write to mill@@farm"
  input = file_of("1 CHAR UTF-8||0 @I1@ INDI|  1 NAME Tom /Lee/|\t1 DEAT Y|{note}")
  expected = file_of("1 CHAR UTF-8|{submitter()}|{dead_tom}|{note}")
  with_tree("", () => {
    expect run_command("cut - -a I1", input: input.replace("\n", "\r\n")) == CommandResult {
      stdout: expected.replace("\n", "\r\n"),
      stderr: "branch: {wrote_one_person}\n",
    }
  })
}

test "list gives the latest birth that each kind of date allows" with scenarios {
  (date, verdict) = each(
    ("ABT 1850", "shown: born by 1860"),
    ("EST 1850", "shown: born by 1870"),
    ("2 FEB 1749/50", "shown: born by 1750"),
    ("@#DFRENCH R@ 18 BRUM 8", "shown: born by 1800"),
    ("@#DHEBREW@ 1 TSH 5600", "shown: born by 1840"),
    ("BEF 1850", "shown: born by 1850"),
    ("AFT 1700", "withheld: may be living"),
    ("BET 1850 AND 1990", "withheld: may be living"),
    ("12 MAR 85", "withheld: may be living"),
    ("1850-03-04", "withheld: may be living"),
  )
  with_tree("0 @I1@ INDI|1 NAME Jo /Lee/|1 BIRT|2 DATE {date}", () => {
    expect run_command("list tree.ged")
      == CommandResult { stdout: "I1\tJo /Lee/\t{date}\t{verdict}\n" }
  })
}

test "a tree that's cut short isn't cut" with scenarios {
  with_tree("", () => {
    expect run_command("cut - -a I1", input: text_of("0 HEAD|1 CHAR UTF-8|{dead_tom}"))
      == CommandResult {
        exit_code: 1,
        stderr: "branch: line 5: the file ends without 0 TRLR, so it may have been cut short\n",
      }
  })
}

test "only cut takes --drop-mentions, and with no value" with scenarios {
  (command, message) = each(
    ("list tree.ged -a I1 --drop-mentions", "unknown option --drop-mentions"),
    ("cut tree.ged -a I1 --drop-mentions=yes", "--drop-mentions doesn't take a value"),
  )
  with_tree(three_generations, () => {
    expect run_command(command)
      == CommandResult { exit_code: 2, stderr: "branch: {message} (see --help)\n" }
  })
}

test "any branches of a generated tree give exactly the model's file" (
  model: BranchModel,
  request: Request,
) with scenarios {
  with_tree("", () => {
    outcome = run_command("cut - {model.options(request)}", input: model.input())
    expect outcome.exit_code == 0
    expect outcome.stdout == model.output(request)
  })
}

test "list names just the people in the model's file, as the full list does" (
  model: BranchModel,
  request: Request,
) with scenarios {
  with_tree("", () => {
    full_list = run_command("list -", input: model.input()).stdout
    expect run_command("list - {model.options(request)}", input: model.input())
      == CommandResult { stdout: model.listing(request, full_list) }
  })
}

test "generated notes are sent with exactly their text, or not at all" (model: NotesModel)
    with scenarios {
  with_tree("", () => {
    outcome = run_command("cut - -a I1", input: model.input())
    expect outcome.stdout == model.output()
    reported = outcome.stderr.lines().filter_map(line => line.cut_text("broken pointer, ").1)
    expect reported.join("|") == model.broken_lines().join("|")
  })
}

test "a mistake in the command writes nothing" with scenarios {
  with_tree(three_generations, () => {
    option = each("-d", "-r", "-x I1 -x", "-x I1 -r")
    for id in ["I9", "F1"] {
      expect run_command("cut tree.ged -a I1 {option} {id} -o side.ged") == CommandResult {
        exit_code: 1,
        stderr: "branch: no person has the id {id}. `branch list FILE` shows the ids\n",
      }
    }

    expect run_command("cut tree.ged -o side.ged").exit_code == 2
    expect run_command("cut tree.ged -x I1 -o side.ged").exit_code == 2
    expect run_command("cut tree.ged -a I1 -g -1 -o side.ged").exit_code == 2
    expect read_file("side.ged") is none
    expect run_command("cut tree.ged -a I1 -o nowhere/side.ged").exit_code == 3
  })
}

test "list prints nothing for an id that's no person's" with scenarios {
  id = each("I9", "F1")
  option = each("-a", "-d", "-r", "-r I1 -x", "-r I1 -x I1 -x")
  with_tree(three_generations, () => {
    expect run_command("list tree.ged {option} {id}") == CommandResult {
      exit_code: 1,
      stderr: "branch: no person has the id {id}. `branch list FILE` shows the ids\n",
    }
  })
}

test "-x and -g need a start" with scenarios {
  (command, message) = each(("list", "--except and --generations need"), ("cut", "give"))
  with_tree(three_generations, () => {
    expect run_command("{command} tree.ged {each("-x I1", "-x I9", "-g 0")}") == CommandResult {
      exit_code: 2,
      stderr: "branch: {message} --ancestors, --descendants or --relatives (see --help)\n",
    }
  })
}

test "a start can't be left out, however its id is spelled" with scenarios {
  option = each("-a", "-d", "-r")
  options = each("{option} I2 -x @I2@", "-x I3 -x I2 -a I1 {option} @I2@")
  with_tree(three_generations, () => {
    expect run_command("{each("cut", "list")} tree.ged {options}") == CommandResult {
      exit_code: 2,
      stderr: "branch: I2 can't both start a branch and be left out\n",
    }
  })
}

test "the tree itself is never overwritten" with scenarios {
  with_tree(three_generations, () => {
    expect run_command("cut tree.ged -a I1 -o ./tree.ged") == CommandResult {
      exit_code: 2,
      stderr: "branch: --out is the tree itself, which would be lost\n",
    }

    expect read_file("tree.ged") == file_of(three_generations)
  })
}

test "whatever fails, the output is whole or isn't there" with scenarios {
  with_tree(three_generations, () => check_all_or_nothing("cut tree.ged -d I1 -o side.ged"))
}

// Returns UTF-16 with a byte order mark, in which < and > become the two halves of one character.
fn with_split_character(text: Str) -> List<u8> {
  units = utf16_of("\u{feff}{text}")
  units.replace(utf16_of("<"), [0x3c, 0xd8]).replace(utf16_of(">"), [0x33, 0xdf])
}

test "a file in UTF-16 is written in UTF-16" with scenarios {
  records = "0 @I1@ INDI|1 DEAT Y|1 NOTE <|2 CONC >"
  with_tree("", () => {
    expect run_command(
      "cut - -a I1 -o side.ged",
      input: with_split_character(file_of(records)),
    ).exit_code == 0
    expect read_file_bytes("side.ged") == with_split_character(output_of(records))
  })
}

test "a file that ends inside a UTF-16 character is refused" with scenarios {
  with_tree("", () => {
    expect run_command("list -", input: utf16_of("\u{feff}{file_of("")}") + [0])
      == CommandResult { exit_code: 1, stderr: "branch: the file ends inside a UTF-16 character\n" }
  })
}
