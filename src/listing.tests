// What `list` prints.
import server/scenarios { CommandResult, run_command }
import ./branch_model { BranchModel, Request }
import ./main { with_tree }
import ./samples { file_of, text_of }

test "list prints each person, from a file or standard input" with scenarios {
  records = "0 @I1@ INDI|1 NAME Ann\t/Lee/|1 BIRT|2 DATE 1950|1 DEAT Y|0 @F1@ FAM|0 @I2@ INDI"
  expected = CommandResult {
    stdout: "I1\tAnn /Lee/\t1950\tshown: has died\nI2\t\t\twithheld: may be living\n",
  }

  with_tree(records, () => {
    expect run_command("list tree.ged") == expected
    expect run_command("list -", input: file_of(records)) == expected
  })
}

// The simulated clock is in 2027.
test "list judges by this year, and says why" with scenarios {
  records = "0 @I1@ INDI|1 BIRT|2 DATE 1906|0 @I2@ INDI|1 BIRT|2 DATE 1907|0 @I3@ INDI|1 DEAT Y|1 RESN privacy"
  with_tree(records, () => {
    expect run_command("list tree.ged").stdout == text_of(
      "I1\t\t1906\tshown: born by 1906|I2\t\t1907\twithheld: may be living"
        + "|I3\t\t\twithheld: marked as private"
    )
  })
}

test "list gives the latest birth that each kind of date allows" with scenarios {
  (date, verdict) = each(
    ("ABT 1850", "shown: born by 1860"),
    ("EST 1850", "shown: born by 1870"),
    ("2 FEB 1749/50", "shown: born by 1750"),
    ("@#DFRENCH R@ 18 BRUM 8", "shown: born by 1800"),
    ("@#DHEBREW@ 1 TSH 5600", "shown: born by 1840"),
    ("BEF 1850", "shown: born by 1850"),
    ("AFT 1700", "withheld: may be living"),
    ("BET 1850 AND 1990", "withheld: may be living"),
    ("12 MAR 85", "withheld: may be living"),
    ("1850-03-04", "withheld: may be living"),
  )
  with_tree("0 @I1@ INDI|1 NAME Jo /Lee/|1 BIRT|2 DATE {date}", () => {
    expect run_command("list tree.ged")
      == CommandResult { stdout: "I1\tJo /Lee/\t{date}\t{verdict}\n" }
  })
}

test "someone who's called alive with no date is withheld" with scenarios {
  records = "0 @I1@ INDI|1 NAME Ann /Lee/|1 BIRT|2 DATE 1885|1 DEAT N|1 FAMC @F1@"
    + "|0 @I2@ INDI|1 NAME Bob /Lee/|1 FAMS @F1@|0 @I3@ INDI|1 NAME Cy /Hay/|1 DEAT Y|1 NO DEAT"
    + "|0 @I4@ INDI|1 NAME Di /Hay/|1 BIRT|2 DATE 1850|1 NO DEAT|2 DATE TO 1900"
    + "|0 @I5@ INDI|1 NAME Ed /Hay/|1 DEAT N|1 RESN privacy|0 @F1@ FAM|1 HUSB @I2@|1 CHIL @I1@"
  with_tree(records, () => {
    expect run_command("list tree.ged") == CommandResult {
      stdout: text_of(
        "I1\tAnn /Lee/\t1885\twithheld: may be living|I2\tBob /Lee/\t\twithheld: may be living"
          + "|I3\tCy /Hay/\t\twithheld: may be living|I4\tDi /Hay/\t1850\tshown: born by 1850"
          + "|I5\tEd /Hay/\t\twithheld: marked as private"
      ),
    }
  })
}

test "a death whose date can't be read is canceled by a later year" with scenarios {
  born = "1 BIRT|2 DATE 1960"
  records = """
    0 @I1@ INDI|1 NAME Ann /Lee/|{born}|1 DEAT Y|2 DATE 1990-05-03|1 RESI|2 DATE 2026
    0 @I2@ INDI|1 NAME Bob /Hay/|{born}|1 DEAT Y|2 DATE 1990-05-03|1 RESI|2 DATE 1990
    0 @I3@ INDI|1 NAME Cy /Fox/|{born}|1 DEAT Y|2 DATE 3 MAI 1990|1 FAMS @F1@
    0 @I4@ INDI|1 NAME Di /Fox/|1 BIRT|2 DATE 2015|1 FAMC @F1@
    0 @I5@ INDI|1 NAME Ed /Cole/|{born}|1 DEAT Y|2 DATE (1990 or 1996)|1 RESI|2 DATE 1995
    0 @I6@ INDI|1 NAME Flo /Marsh/|{born}|1 DEAT Y|2 DATE unknown|1 RESI|2 DATE 1995
    0 @I7@ INDI|1 NAME Gus /Webb/|{born}|1 DEAT|2 DATE 1990-05-03
    0 @F1@ FAM|1 HUSB @I3@|1 CHIL @I4@
    """
  with_tree(records, () => {
    expect run_command("list tree.ged") == CommandResult {
      stdout: text_of(
        "I1\tAnn /Lee/\t1960\twithheld: may be living|I2\tBob /Hay/\t1960\tshown: has died"
          + "|I3\tCy /Fox/\t1960\twithheld: may be living|I4\tDi /Fox/\t2015\twithheld: may be living"
          + "|I5\tEd /Cole/\t1960\tshown: has died|I6\tFlo /Marsh/\t1960\tshown: has died"
          + "|I7\tGus /Webb/\t1960\twithheld: may be living"
      ),
    }
  })
}

const both_sides = """
  0 @I1@ INDI|1 NAME Ann /Lee/|1 BIRT|2 DATE 1985|1 FAMC @F1@
  0 @I2@ INDI|1 NAME Tom /Lee/|1 DEAT Y|1 FAMC @F2@|1 FAMS @F1@
  0 @I3@ INDI|1 NAME Rosa /Diaz/|1 DEAT Y|1 FAMC @F5@|1 FAMS @F1@
  0 @I4@ INDI|1 NAME Walter /Lee/|1 DEAT Y|1 FAMC @F6@|1 FAMS @F2@|1 FAMS @F4@
  0 @I5@ INDI|1 NAME Edith /Marsh/|1 DEAT Y|1 FAMS @F2@
  0 @I6@ INDI|1 NAME Hugh /Lee/|1 DEAT Y|1 FAMC @F2@|1 FAMS @F3@
  0 @I7@ INDI|1 NAME Ivy /Cole/|1 DEAT Y|1 FAMS @F3@|1 FAMS @F7@
  0 @I8@ INDI|1 NAME Cy /Lee/|1 BIRT|2 DATE 1988|1 FAMC @F3@
  0 @I9@ INDI|1 NAME Nell /Fox/|1 DEAT Y|1 FAMS @F4@
  0 @I10@ INDI|1 NAME Ned /Lee/|1 DEAT Y|1 FAMC @F4@
  0 @I11@ INDI|1 NAME Luis /Diaz/|1 DEAT Y|1 FAMS @F5@
  0 @I12@ INDI|1 NAME Olive /Lee/|1 DEAT Y|1 FAMC @F6@
  0 @I13@ INDI|1 NAME Pat /Cole/|1 DEAT Y|1 FAMC @F7@
  0 @F1@ FAM|1 HUSB @I2@|1 WIFE @I3@|1 CHIL @I1@
  0 @F2@ FAM|1 HUSB @I4@|1 WIFE @I5@|1 CHIL @I2@|1 CHIL @I6@
  0 @F3@ FAM|1 HUSB @I6@|1 WIFE @I7@|1 CHIL @I8@
  0 @F4@ FAM|1 HUSB @I4@|1 WIFE @I9@|1 CHIL @I10@
  0 @F5@ FAM|1 HUSB @I11@|1 CHIL @I3@
  0 @F6@ FAM|1 CHIL @I4@|1 CHIL @I12@
  0 @F7@ FAM|1 WIFE @I7@|1 CHIL @I13@
  """

test "list shows who's on one side of the family" with scenarios {
  ann_and_tom = "I1\tAnn /Lee/\t1985\twithheld: may be living|I2\tTom /Lee/\t\tshown: has died"
  rosa = "I3\tRosa /Diaz/\t\tshown: has died"
  lees = "I4\tWalter /Lee/\t\tshown: has died|I5\tEdith /Marsh/\t\tshown: has died"
    + "|I6\tHugh /Lee/\t\tshown: has died|I7\tIvy /Cole/\t\tshown: has died"
    + "|I8\tCy /Lee/\t1988\twithheld: may be living|I9\tNell /Fox/\t\tshown: has died"
    + "|I10\tNed /Lee/\t\tshown: has died"
  with_tree(both_sides, () => {
    expect run_command("list tree.ged -r I2") == CommandResult {
      stdout: text_of("{ann_and_tom}|{rosa}|{lees}|I12\tOlive /Lee/\t\tshown: has died"),
    }

    expect run_command("list tree.ged --except I3 --relatives I1 -g 2 -d I11") == CommandResult {
      stdout: text_of("{ann_and_tom}|{lees}|I11\tLuis /Diaz/\t\tshown: has died"),
    }
  })
}

test "a partner who's also a relative is listed with their other family" with scenarios {
  records = """
    0 @I1@ INDI|1 NAME Walter /Lee/|1 DEAT Y|1 FAMS @F1@
    0 @I2@ INDI|1 NAME Tom /Lee/|1 DEAT Y|1 FAMC @F1@|1 FAMS @F2@
    0 @I3@ INDI|1 NAME Hugh /Lee/|1 DEAT Y|1 FAMC @F1@|1 FAMS @F3@
    0 @I4@ INDI|1 NAME Jo /Lee/|1 DEAT Y|1 FAMC @F3@|1 FAMS @F4@
    0 @I5@ INDI|1 NAME Ann /Lee/|1 DEAT Y|1 FAMC @F2@|1 FAMS @F4@|1 FAMS @F5@
    0 @I6@ INDI|1 NAME Kit /Lee/|1 DEAT Y|1 FAMC @F4@
    0 @I7@ INDI|1 NAME Sam /Fox/|1 DEAT Y|1 FAMS @F5@
    0 @I8@ INDI|1 NAME Una /Fox/|1 DEAT Y|1 FAMC @F5@
    0 @F1@ FAM|1 HUSB @I1@|1 CHIL @I2@|1 CHIL @I3@
    0 @F2@ FAM|1 HUSB @I2@|1 CHIL @I5@
    0 @F3@ FAM|1 HUSB @I3@|1 CHIL @I4@
    0 @F4@ FAM|1 HUSB @I4@|1 WIFE @I5@|1 CHIL @I6@
    0 @F5@ FAM|1 HUSB @I7@|1 WIFE @I5@|1 CHIL @I8@
    """
  people = "I1\tWalter /Lee/|I2\tTom /Lee/|I3\tHugh /Lee/|I4\tJo /Lee/|I5\tAnn /Lee/"
    + "|I6\tKit /Lee/|I8\tUna /Fox/"
  with_tree(records, () => {
    expect run_command("list tree.ged -r I4 -x I7")
      == CommandResult { stdout: text_of(people).replace("\n", "\t\tshown: has died\n") }
  })
}

test "list names just the people in the model's file, as the full list does" (
  model: BranchModel,
  request: Request,
) with scenarios {
  with_tree("", () => {
    full_list = run_command("list -", input: model.input()).stdout
    expect run_command("list - {model.options(request)}", input: model.input())
      == CommandResult { stdout: model.listing(request, full_list) }
  })
}
