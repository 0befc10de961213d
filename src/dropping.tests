// What `--drop-mentions` drops, and what goes with it.
import server/scenarios { run_command }
import ./cut_helpers { lines_sent }
import ./dropping_model { DroppingModel }
import ./main { expect_cut, warnings_in, with_tree }
import ./samples { dead_tom, dropped_for_ann, living_ann }

// Ann Lee may be living, and is outside the branch.
fn sent_without_mentions(records: Str) -> Text {
  lines_sent("{records}|0 @A@ INDI|1 NAME Ann /Lee/", drops_mentions: true)
}

const dead_couple = "0 @W@ INDI|1 DEAT Y|0 @F@ FAM|1 HUSB @P@|1 WIFE @W@"

const tom_and_ann = "1 FAMS @F1@|0 @F1@ FAM|1 HUSB @I1@|1 CHIL @I2@"

// Each of these follows a tag at this level, and names Ann.
fn each_mention(level: Int) -> Text {
  each("Ann Lee", "Ann|{level + 1} CONC  Lee", "a|{level + 1} CONT b|{level + 2} CONT Ann Lee")
}

test "an obituary that names the living is dropped, but only on request" with scenarios {
  tom = "1 FAMC @F1@|0 @I1@ INDI|1 NAME Tom /Lee/|1 DEAT|2 DATE 9 MAR 2011|1 OCCU Miller"
  obituary = "1 NOTE Obituary: he leaves a daughter, Ann Lee."
  rest = "1 NOTE He kept bees.|{tom_and_ann}"
  (option, expected, warning) = each(
    ("--drop-mentions", "{tom}|{rest}", "{dropped_for_ann}"),
    (
      "",
      "{tom}|{obituary}|{rest}",
      "this text was kept, but seems to name Ann /Lee/, who is withheld",
    ),
  )
  expect_cut("{living_ann}|{tom}|{obituary}|{rest}", "-a I2 {option}", "0 @I2@ INDI|{expected}", [
    "line 13: {warning}",
    "wrote 2 people (1 withheld), 1 family and 0 sources",
  ])
}

test "text that names someone who's left out is dropped" with scenarios {
  fond = "1 NOTE He was fond of May Lee.|1 FAMC @F1@"
  may = "0 @I3@ INDI|1 NAME May /Lee/|1 DEAT Y|1 FAMC @F1@|0 @F1@ FAM|1 CHIL @I1@"
  expect_cut(
    "{dead_tom}|1 NOTE He never forgave Hugh Lee.|{fond}"
      + "|0 @I2@ INDI|1 NAME Hugh /Lee/|1 DEAT Y|1 FAMC @F1@|{may}|1 CHIL @I2@|1 CHIL @I3@",
    "-r I1 -x I2 --drop-mentions",
    "{dead_tom}|{fond}|{may}|1 CHIL @I3@",
    [
      "line 6: this text was dropped, since it seems to name Hugh /Lee/, who is left out",
      "wrote 2 people (0 withheld), 1 family and 0 sources",
    ],
  )
}

test "a dead namesake keeps his own name, and a given name alone isn't dropped" with scenarios {
  tom = "0 @I1@ INDI|1 NAME Tom /Lee/|2 GIVN Tom|2 SURN Lee|1 DEAT Y"
  grandson = "1 NOTE It passed to his grandson Tom."
  expect_cut(
    "{tom}|1 NOTE Tom Lee built the mill.|{grandson}|0 @I2@ INDI|1 NAME Tom /Lee/|1 BIRT|2 DATE 2001",
    "-a I1 --drop-mentions",
    "{tom}|{grandson}",
    [
      "line 8: this text was dropped, since it seems to name Tom /Lee/, who is withheld",
      "wrote 1 person (0 withheld), 0 families and 0 sources",
    ],
  )
}

test "mentions are dropped from a citation, a source and a repository" with scenarios {
  tom = "{dead_tom}|1 SOUR @S1@"
  bible = "2 QUAY 2|0 @S1@ SOUR|1 TITL Family Bible"
  repository = "1 REPO @R1@|0 @R1@ REPO|1 NAME Private collection"
  expect_cut(
    "{living_ann}|{tom}|2 PAGE As told by Ann Lee|{bible}|1 TEXT Births|2 CONT Ann Lee, 4 June 1985"
      + "|{repository}|1 ADDR c/o Ann Lee|2 CONT 12 Elm Street|2 CITY York",
    "-a I1 --drop-mentions",
    "{tom}|{bible}|{repository}",
    [
      "line 11: {dropped_for_ann}",
      "line 15: {dropped_for_ann}",
      "line 20: {dropped_for_ann}",
      "wrote 1 person (0 withheld), 0 families and 1 source",
    ],
  )
}

test "what's under a dropped line goes too, with the records that only it led to" with scenarios {
  tom = "1 FAMC @F1@|0 @I1@ INDI|1 NAME Tom /Lee/|1 DEAT|2 DATE 2011"
  burial = "2 SOUR @S2@|3 PAGE Entry 7|1 BURI"
  register = "0 @S2@ SOUR|1 TITL Register of deaths"
  expect_cut(
    "{living_ann}|{tom}|2 NOTE He died at home.|3 CONT With him was Ann L|3 CONC ee.|3 CONT He was 80."
      + "|3 SOUR @S1@|3 SOUR @S2@|{burial}|2 NOTE The plot belongs to Ann M. Lee.|{tom_and_ann}"
      + "|0 @S1@ SOUR|1 TITL The Gazette|1 NOTE @N1@|{register}|0 @N1@ NOTE Printed weekly.",
    "--drop-mentions -d I1",
    "0 @I2@ INDI|{tom}|{burial}|{tom_and_ann}|{register}",
    [
      "line 12: {dropped_for_ann}",
      "line 21: {dropped_for_ann}",
      "wrote 2 people (1 withheld), 1 family and 1 source",
    ],
  )
}

test "a note is dropped whole, even if the warning numbers a CONT in the middle of it" {
  note = each("1 NOTE a", "1 NOTE @N@")
  expect sent_without_mentions("{note}|2 CONT b|3 CONT Ann Lee|2 CONC c|1 DEAT Y|0 @N@ NOTE d")
    == "1 DEAT Y"
}

test "a note keeps its text if only some other line under it is dropped" {
  expect sent_without_mentions("1 DEAT Y|1 NOTE a|2 CONT b|3 _BY Ann Lee|2 _BY Ann Lee|2 CONT c")
    == "1 DEAT Y|1 NOTE a|2 CONT b|2 CONT c"
}

test "a family link stays when the text that continues it is dropped" {
  text = each("2 CONT Ann Lee", "2 CONT a|3 CONT Ann Lee")
  expect sent_without_mentions("1 DEAT Y|1 FAMS @F@|{text}|2 NOTE b|3 CONT c|{dead_couple}")
    == "1 DEAT Y|1 FAMS @F@|{dead_couple}"
}

test "a person or a family whose first line is dropped keeps just its links" {
  text = each(" of Ann Lee", "|1 CONT Ann Lee", "|1 CONT a|2 CONT Ann Lee")
  expect sent_without_mentions(
    "1 DEAT Y|1 ASSO @W@|0 @W@ INDI{text}|1 DEAT Y|1 FAMS @F@|2 NOTE a|1 SOUR @S@"
      + "|0 @F@ FAM{text}|1 HUSB @P@|1 WIFE @W@|1 MARR|0 @S@ SOUR"
  ) == "1 DEAT Y|1 ASSO @W@|[W]|1 FAMS @F@|[F]|1 HUSB @P@|1 WIFE @W@"
}

test "any other record whose first line is dropped is left out, and so are pointers to it" {
  tag = each("NOTE", "SNOTE", "SOUR", "REPO", "OBJE", "_OWN")
  text = each("Ann Lee", "Ann|1 CONT Lee", "a|1 CONT b|2 CONT Ann Lee", "@K@|1 CONT Ann Lee")
  expect sent_without_mentions(
    "1 DEAT Y|2 _SEE @R@|3 PAGE 4|2 NOTE @K@|0 @R@ {tag} {text}|1 TITL a|1 SOUR @S@|0 @S@ SOUR"
      + "|0 @K@ NOTE Kept"
  ) == "1 DEAT Y|2 NOTE @K@|0 @K@ NOTE Kept"
}

test "a note that begins with a pointer to a dropped one is left out" {
  expect sent_without_mentions(
    "1 DEAT Y|1 NOTE @N1@|0 @N1@ NOTE @N2@|1 CONT a|0 @N2@ NOTE @N3@|0 @N3@ NOTE Ann Lee"
  ) == "1 DEAT Y"
}

test "a repository or a picture that's named for the living is dropped whole" with scenarios {
  bible = "0 @S1@ SOUR|1 TITL Family Bible"
  mill = "0 @O2@ OBJE|1 FILE mill.jpg"
  warnings = [11, 21, 25, 28].map(number => "line {number}: {dropped_for_ann}")
  expect_cut(
    "{dead_tom}|1 SOUR @S1@|1 OBJE @O1@|1 OBJE @O2@|1 OBJE|2 FILE p/17.jpg|2 TITL With Ann Lee"
      + "|{living_ann}|{bible}|1 REPO @R1@|2 CALN Top shelf"
      + "|0 @R1@ REPO|1 NAME Ann Lee|1 ADDR 4 High St|1 PHON 555|0 @O1@ OBJE|1 FILE Ann_Lee.jpg"
      + "|{mill}|1 NOTE Scanned by Ann Lee",
    "-a I1 --drop-mentions",
    "{dead_tom}|1 SOUR @S1@|1 OBJE @O2@|{bible}|{mill}",
    warnings + ["wrote 1 person (0 withheld), 0 families and 1 source"],
  )
}

test "a picture goes whole just if its FILE or its TITL is dropped" {
  (start, level) = each(("1 OBJE", 2), ("1 BURI|2 OBJE", 3), ("1 OBJE @O@|0 @O@ OBJE", 1))
  picture = "1 DEAT Y|{start}|{level} FILE a.jpg"
  (tag, depth, is_whole) = each(
    ("FILE", 0, true),
    ("TITL", 0, true),
    ("TITL", 1, true),
    ("NAME", 0, false),
    ("NOTE", 0, false),
    ("NOTE", 1, false),
  )
  rest = if level == 3 { "1 DEAT Y|1 BURI" } else { "1 DEAT Y" }
  expect sent_without_mentions("{picture}|{level + depth} {tag} {each_mention(level + depth)}")
    == if is_whole { rest } else { picture }
}

test "a repository goes whole just if its NAME is dropped" {
  source = "1 DEAT Y|1 SOUR @S@|0 @S@ SOUR"
  (start, level) = each(("1 REPO", 2), ("1 REPO @R@|0 @R@ REPO", 1))
  repository = "{source}|{start}|{level} PHON 555"
  tag = each("NAME", "TITL", "ADDR")
  expect sent_without_mentions("{repository}|{level} {tag} {each_mention(level)}")
    == if tag == "NAME" { source } else { repository }
}

test "a title on a pointer to a picture takes just that pointer with it" {
  kept = "1 DEAT Y|2 OBJE @O@|0 @O@ OBJE|1 FILE a.jpg"
  expect sent_without_mentions("1 OBJE @O@|2 TITL Ann Lee|{kept}") == kept
}

test "a dropped title takes one copy of a picture, and a first line takes a NAME" with scenarios {
  mill = "1 OBJE|2 FILE 17.jpg|2 TITL The mill|1 FAMS @F1@"
  family = "1 FAMS @F1@|0 @F1@ FAM|1 HUSB @I1@|1 WIFE @I3@|1 MARR|2 DATE 1980"
  expect_cut(
    "{dead_tom}|1 OBJE|2 FILE 17.jpg|2 TITL With Ann Lee|{mill}|{living_ann}"
      + "|0 @I3@ INDI mother of Ann Lee|1 NAME Rosa /Diaz/|1 DEAT Y|{family}",
    "-d I1 --drop-mentions",
    "{dead_tom}|{mill}|0 @I3@ INDI|{family}",
    [
      "line 8: {dropped_for_ann}",
      "line 17: {dropped_for_ann}",
      "wrote 2 people (0 withheld), 1 family and 0 sources",
    ],
  )
}

test "a dropped line still shows that someone has died" with scenarios {
  tom = "1 FAMC @F1@|0 @I1@ INDI|1 NAME Tom /Lee/|1 BIRT|2 DATE 1931"
  expect_cut(
    "{living_ann}|{tom}|1 PROB Granted to Ann Lee|2 DATE 5 MAY 2012|{tom_and_ann}",
    "-a I2 --drop-mentions",
    "0 @I2@ INDI|{tom}|{tom_and_ann}",
    ["line 12: {dropped_for_ann}", "wrote 2 people (1 withheld), 1 family and 0 sources"],
  )
}

test "a dropped line still ties a source or a note to the living" {
  expect sent_without_mentions(
    "1 DEAT Y|1 SOUR @S@|1 NOTE @N@|0 @S@ SOUR|1 TITL Ann Lee's Bible|2 NOTE @N@|2 _OWNER @A@"
      + "|1 AUTH Tom|1 TEXT Births|0 @N@ NOTE Hers"
  ) == "1 DEAT Y|1 SOUR @S@|[S]|1 AUTH Tom"
}

test "just the generated text that gets a warning is dropped, with the same warnings" (
  model: DroppingModel,
) with scenarios {
  with_tree("", () => {
    warnings = warnings_in(run_command("cut - -d R0", input: model.input()))
    warned = warnings.map(warning => warning.cut(':').0.to_int() else panic("it has a number"))
    outcome = run_command("cut - -d R0 --drop-mentions", input: model.input())
    expect outcome.stdout == model.output(warned)
    expect warnings_in(outcome)
      == warnings.map(warning => warning.replace("was kept, but", "was dropped, since it"))

    // Nothing that's left would get a warning.
    with_ann = outcome.stdout.replace("0 TRLR", "0 @R6@ INDI\n1 NAME Ann /Lee/\n0 TRLR")
    again = run_command("cut - -d R0", input: with_ann)
    expect again.exit_code == 0 and warnings_in(again).is_empty()
  })
}
