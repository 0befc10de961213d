// What a private mark holds back, on a line, a record or a link.
import server/scenarios
import ./cut_helpers { lines_sent }
import ./main { expect_cut }
import ./samples { wrote_one_person }

test "an event or a picture that's marked as private is left out" {
  expect lines_sent(
    "1 DEAT Y|1 EVEN Prison|2 RESN confidential|1 OBJE @O@|0 @O@ OBJE|1 RESN privacy"
  ) == "1 DEAT Y"
}

test "a person or a family that's marked as private keeps its links" {
  expect lines_sent("1 DEAT Y|1 FAMS @F@|1 RESN privacy|0 @F@ FAM|1 HUSB @P@|1 RESN privacy")
    == "[P]|1 FAMS @F@|[F]|1 HUSB @P@"
}

test "a mark under a CONC or a CONT counts as one on the line that it continues" {
  // The ~ is where a mark goes, at this level.
  (records, level) = each(
    ("~|1 DEAT Y", 1),
    ("1 DEAT Y|1 NOTE a|~|2 CONT z|1 NOTE b", 2),
    ("1 DEAT Y|2 SOUR Book|3 TEXT a|~|3 PAGE 4", 4),
    ("1 DEAT Y|1 NOTE @N@|~|0 @N@ NOTE a", 2),
    ("1 DEAT Y|1 _SEE @R@|0 @R@ {each("NOTE", "SOUR", "REPO", "OBJE")} a|~|1 CONT z", 1),
    ("1 DEAT Y|1 SOUR @S@|0 @S@ SOUR|1 TITL a|~|0 @L@ INDI|1 SOUR @S@", 2),
    ("1 DEAT Y|1 FAMS @F@|~|0 @F@ FAM|1 HUSB @P@", 2),
    ("1 DEAT Y|0 @F@ FAM|1 HUSB @P@|1 CHIL @C@|~|0 @C@ INDI|1 FAMC @F@", 2),
    ("1 DEAT Y|0 @F@ FAM|~|1 HUSB @P@|1 MARR|2 DATE 1800", 1),
  )
  tag = each("CONC", "CONT")
  depth = each(1..4)
  continued = List.filled_by(depth, n => "{level + n} {tag} b").join("|")
  marked = lines_sent(records.replace("~", "{level} RESN privacy"))
  expect lines_sent(records.replace("~", "{continued}|{level + depth} RESN privacy")) == marked
  expect lines_sent(records.replace("~", continued)) != marked
}

test "a note that's marked as private under a CONC or a CONT isn't sent" with scenarios {
  ann = "0 @I1@ INDI|1 NAME Ann /Lee/|1 DEAT Y"
  expect_cut(
    "{ann}|1 NOTE a|2 CONT b|3 RESN confidential|1 NOTE @N1@|1 NOTE c|2 CONT d"
      + "|0 @N1@ NOTE e|1 CONC f|2 RESN privacy|1 CONT g",
    "-a I1",
    "{ann}|1 NOTE c|2 CONT d",
    [wrote_one_person],
  )
}

test "a link that's marked as private is left out, even of a placeholder" {
  link = "1 FAMS @F@|2 RESN privacy|0 @F@ FAM"
  expect lines_sent("1 DEAT Y|{link}") == "1 DEAT Y"
  expect lines_sent(link) == "[P]"
}

test "a mark on an event, on a pointer in one or on a link's note doesn't mark the link" {
  marked = each(
    "1 FAMC @F@|1 ADOP|2 FAMC @F@|2 RESN privacy",
    "1 FAMC @F@|1 ADOP|2 FAMC @F@|3 RESN privacy",
    "1 FAMC @F@|2 NOTE a|3 RESN privacy",
  )
  expect lines_sent("1 DEAT Y|0 @F@ FAM|1 HUSB @P@|1 CHIL @C@|0 @C@ INDI|{marked}")
    == "1 DEAT Y|[F]|1 HUSB @P@|1 CHIL @C@|[C]|1 FAMC @F@"
}

test "a parent whose link is marked isn't sent" with scenarios {
  ann = "0 @I1@ INDI|1 NAME Ann /Lee/|1 DEAT Y"
  bob = "0 @I2@ INDI|1 NAME Bob /Hay/|1 DEAT Y|1 FAMS @F1@|0 @F1@ FAM|1 HUSB @I2@|1 CHIL @I1@"
  expect_cut("{ann}|1 FAMC @F1@|2 RESN confidential|{bob}", "-a I1", ann, [wrote_one_person])
}

test "records that are sent anyway don't point to each other across a marked link" with scenarios {
  ann = "0 @I1@ INDI|1 NAME Ann /Lee/|1 BIRT|2 DATE 1950"
  bob_and_cy = "0 @I2@ INDI|1 NAME Bob /Hay/|1 DEAT Y|1 FAMS @F1@"
    + "|0 @I3@ INDI|1 NAME Cy /Hay/|1 DEAT Y|1 FAMC @F1@"
  expect_cut(
    "{ann}|2 FAMC @F1@|1 DEAT Y|1 FAMC @F1@|{bob_and_cy}"
      + "|0 @I4@ INDI|1 NAME Di /Lee/|1 BIRT|2 DATE 1960|1 FAMC @F1@"
      + "|0 @F1@ FAM|1 HUSB @I2@|1 CHIL @I1@|2 RESN privacy|1 CHIL @I3@|1 CHIL @I4@|2 RESN privacy",
    "-d I2 -a I1 -a I4",
    "{ann}|1 DEAT Y|{bob_and_cy}|0 @I4@ INDI|0 @F1@ FAM|1 HUSB @I2@|1 CHIL @I3@",
    ["wrote 4 people (1 withheld), 1 family and 0 sources"],
  )
}

test "no partner comes through a marked link, but dates still count across it" with scenarios {
  ann = "0 @I1@ INDI|1 NAME Ann /Lee/|1 BIRT|2 DATE 1850|1 FAMC @F1@"
  bob = "0 @I2@ INDI|1 NAME Bob /Hay/"
  may = "0 @I3@ INDI|1 NAME May /Lee/|1 FAMS @F1@"
  records = "{ann}|{bob}|1 FAMS @F1@|2 RESN confidential|{may}"
    + "|0 @F1@ FAM|1 HUSB @I2@|1 WIFE @I3@|1 CHIL @I1@"
  (start, expected, summary) = each(
    (
      "I3",
      "{ann}|{may}|0 @F1@ FAM|1 WIFE @I3@|1 CHIL @I1@",
      "wrote 2 people (0 withheld), 1 family and 0 sources",
    ),
    ("I2", "{bob}", wrote_one_person),
  )
  expect_cut(records, "-d {start}", expected, [summary])
}

test "relatives aren't found through a marked link, going up or coming down" with scenarios {
  ann = "0 @I1@ INDI|1 NAME Ann /Lee/|1 DEAT Y|1 FAMC @F1@"
  may_and_cy = "0 @I3@ INDI|1 NAME May /Lee/|1 DEAT Y|1 FAMS @F1@"
    + "|0 @I4@ INDI|1 NAME Cy /Lee/|1 DEAT Y|1 FAMC @F1@"
  expect_cut(
    "{ann}|0 @I2@ INDI|1 NAME Bob /Hay/|1 DEAT Y|1 FAMS @F1@|2 RESN confidential|1 FAMS @F2@"
      + "|{may_and_cy}|0 @I5@ INDI|1 NAME Di /Lee/|1 DEAT Y|1 FAMC @F1@|1 FAMS @F3@"
      + "|0 @I6@ INDI|1 NAME Ed /Hay/|1 DEAT Y|1 FAMC @F2@"
      + "|0 @I7@ INDI|1 NAME Flo /Lee/|1 DEAT Y|1 FAMC @F3@"
      + "|0 @F1@ FAM|1 HUSB @I2@|1 WIFE @I3@|1 CHIL @I1@|1 CHIL @I4@|1 CHIL @I5@|2 RESN privacy"
      + "|0 @F2@ FAM|1 HUSB @I2@|1 CHIL @I6@|0 @F3@ FAM|1 WIFE @I5@|1 CHIL @I7@",
    "-r I1",
    "{ann}|{may_and_cy}|0 @F1@ FAM|1 WIFE @I3@|1 CHIL @I1@|1 CHIL @I4@",
    ["wrote 3 people (0 withheld), 1 family and 0 sources"],
  )
}
