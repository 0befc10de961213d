// What's sent of people and families, and of the records that they point to.
import server/scenarios { CommandResult, run_command }
import ./cut_helpers { lines_sent }
import ./main { expect_cut, with_tree }
import ./notes_model { NotesModel }
import ./samples { dead_tom, output_of, text_of, wrote_one_person }

test "someone who may be living keeps only family links" {
  expect lines_sent("1 NAME Ann|1 SEX F|1 FAMS @F@|2 NOTE Eloped|1 SOUR @S@|0 @F@ FAM|0 @S@ SOUR")
    == "[P]|1 FAMS @F@|[F]"
}

test "a dead person's record is kept whole, with what it needs in turn" {
  needed = "1 DEAT Y|2 SOUR @S@|3 PAGE 4|1 _OWN x|0 @S@ SOUR|1 REPO @R@|0 @R@ REPO|1 NOTE @N@"
    + "|0 @N@ NOTE a|1 CONC b|1 SOUR @S@"
  expect lines_sent("{needed}|0 @unused@ SOUR") == needed
}

test "a pointer that can't be followed goes, with the lines under it" {
  pointer = each("1 FAMC @F@", "1 ASSO @O@", "1 SOUR @gone@", "1 SOUR @VOID@", "1 SUBM @U@")
  expect lines_sent("{pointer}|2 NOTE a|3 CONT b|1 DEAT Y|0 @F@ FAM|0 @O@ INDI|1 DEAT Y|0 @U@ SUBM")
    == "1 DEAT Y"
}

test "a marriage is kept only if both partners are dead" {
  family = "0 @F@ FAM|1 HUSB @P@|1 WIFE @W@|1 MARR|2 DATE 1990"
  both_dead = "1 DEAT Y|1 FAMS @F@|2 NOTE Eloped|{family}|0 @W@ INDI|1 DEAT Y"
  expect lines_sent(both_dead) == both_dead
  expect lines_sent(both_dead.trim_suffix("|1 DEAT Y"))
    == "1 DEAT Y|1 FAMS @F@|[F]|1 HUSB @P@|1 WIFE @W@|[W]"
}

test "a partner who has no record may be living too" {
  family = "1 DEAT Y|0 @F@ FAM|1 HUSB @P@|1 MARR|2 DATE"
  expect lines_sent("{family} 1990") == "1 DEAT Y|[F]|1 HUSB @P@"
  expect lines_sent("{family} 1890") == "{family} 1890"
}

test "a dead person's own copy of their marriage to a living one is left out" {
  expect lines_sent("1 DEAT Y|1 MARR|2 DATE 1990|0 @F@ FAM|1 HUSB @P@|1 WIFE @W@|0 @W@ INDI")
    == "1 DEAT Y|[F]|1 HUSB @P@|1 WIFE @W@|[W]"
}

test "the dead say nothing about the living, apart from family links" {
  expect lines_sent(
    "1 BIRT|2 DATE 1900|1 ASSO @C@|2 RELA Godson|0 @F@ FAM|1 WIFE @P@|1 MARR|2 DATE 1918"
      + "|1 CHIL @C@|2 _MREL Adopted|0 @C@ INDI|1 NAME Tom"
  ) == "1 BIRT|2 DATE 1900|0 @F@ FAM|1 WIFE @P@|1 MARR|2 DATE 1918|1 CHIL @C@|[C]"
}

test "text can't get into a placeholder by continuing a link" {
  parents = "1 DEAT Y|0 @W@ INDI|1 DEAT Y|0 @F@ FAM|1 HUSB @P@|1 WIFE @W@"
  expect lines_sent("{parents}|0 @C@ INDI Tim|1 CONT Lee|1 FAMC @F@|2 CONT 1990")
    == "{parents}|[C]|1 FAMC @F@"
}

test "a note whose first line is a broken pointer is left out, with a warning" with scenarios {
  escaped = "0 @N2@ NOTE @@tom@@|1 CONT is his handle"
  with_tree(
    "{dead_tom}|1 NOTE @N1@|1 NOTE @N2@|0 @N1@ NOTE @tom@|1 CONT is his handle|{escaped}",
    () => {
      expect run_command("cut tree.ged -a I1") == CommandResult {
        stdout: output_of("{dead_tom}|1 NOTE @N2@|{escaped}"),
        stderr: text_of(
          "branch: line 7: left out a broken pointer, 0 @N1@ NOTE @tom@"
            + "|branch: wrote 1 person (0 withheld), 0 families and 0 sources"
        ),
      }
    },
  )
}

test "a record with a made-up tag is left out if it can't keep its first line" with scenarios {
  mill = "0 @Z2@ _STORY|1 TITL The mill"
  expect_cut(
    "{dead_tom}|1 _SEE @Z1@|1 _SEE @Z2@|0 @Z1@ _STORY @gone@|1 TITL The flood|{mill}",
    "-a I1 {each("", "--drop-mentions")}",
    "{dead_tom}|1 _SEE @Z2@|{mill}",
    ["line 8: left out a broken pointer, 0 @Z1@ _STORY @gone@", wrote_one_person],
  )
}

test "generated notes are sent with exactly their text, or not at all" (model: NotesModel)
    with scenarios {
  with_tree("", () => {
    outcome = run_command("cut - -a I1", input: model.input())
    expect outcome.stdout == model.output()
    reported = outcome.stderr.lines().filter_map(line => line.cut_text("broken pointer, ").1)
    expect reported.join("|") == model.broken_lines().join("|")
  })
}
