import ./cuts { lines_sent }

test "someone who may be living keeps only family links" {
  expect lines_sent("1 NAME Ann|1 SEX F|1 FAMS @F@|2 NOTE Eloped|1 SOUR @S@|0 @F@ FAM|0 @S@ SOUR")
    == "[P]|1 FAMS @F@|[F]"
}

test "a dead person's record is kept whole, with what it needs in turn" {
  needed = "1 DEAT Y|2 SOUR @S@|3 PAGE 4|1 _OWN x|0 @S@ SOUR|1 REPO @R@|0 @R@ REPO|1 NOTE @N@"
    + "|0 @N@ NOTE a|1 CONC b|1 SOUR @S@"
  expect lines_sent("{needed}|0 @unused@ SOUR") == needed
}

test "a pointer that can't be followed goes, with the lines under it" {
  pointer = each("1 FAMC @F@", "1 ASSO @O@", "1 SOUR @gone@", "1 SOUR @VOID@", "1 SUBM @U@")
  expect lines_sent("{pointer}|2 NOTE a|3 CONT b|1 DEAT Y|0 @F@ FAM|0 @O@ INDI|1 DEAT Y|0 @U@ SUBM")
    == "1 DEAT Y"
}

test "a marriage is kept only if both partners are dead" {
  family = "0 @F@ FAM|1 HUSB @P@|1 WIFE @W@|1 MARR|2 DATE 1990"
  both_dead = "1 DEAT Y|1 FAMS @F@|2 NOTE Eloped|{family}|0 @W@ INDI|1 DEAT Y"
  expect lines_sent(both_dead) == both_dead
  expect lines_sent(both_dead.trim_suffix("|1 DEAT Y"))
    == "1 DEAT Y|1 FAMS @F@|[F]|1 HUSB @P@|1 WIFE @W@|[W]"
}

test "a partner who has no record may be living too" {
  family = "1 DEAT Y|0 @F@ FAM|1 HUSB @P@|1 MARR|2 DATE"
  expect lines_sent("{family} 1990") == "1 DEAT Y|[F]|1 HUSB @P@"
  expect lines_sent("{family} 1890") == "{family} 1890"
}

test "the dead say nothing about the living, apart from family links" {
  expect lines_sent(
    "1 BIRT|2 DATE 1900|1 ASSO @C@|2 RELA Godson|0 @F@ FAM|1 WIFE @P@|1 MARR|2 DATE 1918"
      + "|1 CHIL @C@|2 _MREL Adopted|0 @C@ INDI|1 NAME Tom"
  ) == "1 BIRT|2 DATE 1900|0 @F@ FAM|1 WIFE @P@|1 MARR|2 DATE 1918|1 CHIL @C@|[C]"
}

test "an event or a picture that's marked as private is left out" {
  expect lines_sent(
    "1 DEAT Y|1 EVEN Prison|2 RESN confidential|1 OBJE @O@|0 @O@ OBJE|1 RESN privacy"
  ) == "1 DEAT Y"
}

test "a link that's marked as private is left out, even of a placeholder" {
  link = "1 FAMS @F@|2 RESN privacy|0 @F@ FAM"
  expect lines_sent("1 DEAT Y|{link}") == "1 DEAT Y"
  expect lines_sent(link) == "[P]"
}

test "a mark on an event, on a pointer in one or on a link's note doesn't mark the link" {
  marked = each(
    "1 FAMC @F@|1 ADOP|2 FAMC @F@|2 RESN privacy",
    "1 FAMC @F@|1 ADOP|2 FAMC @F@|3 RESN privacy",
    "1 FAMC @F@|2 NOTE a|3 RESN privacy",
  )
  expect lines_sent("1 DEAT Y|0 @F@ FAM|1 HUSB @P@|1 CHIL @C@|0 @C@ INDI|{marked}")
    == "1 DEAT Y|[F]|1 HUSB @P@|1 CHIL @C@|[C]|1 FAMC @F@"
}

test "a mark under a CONC or a CONT counts as one on the line that it continues" {
  // The ~ is where a mark goes, at this level.
  (records, level) = each(
    ("~|1 DEAT Y", 1),
    ("1 DEAT Y|1 NOTE a|~|2 CONT z|1 NOTE b", 2),
    ("1 DEAT Y|2 SOUR Book|3 TEXT a|~|3 PAGE 4", 4),
    ("1 DEAT Y|1 NOTE @N@|~|0 @N@ NOTE a", 2),
    ("1 DEAT Y|1 _SEE @R@|0 @R@ {each("NOTE", "SOUR", "REPO", "OBJE")} a|~|1 CONT z", 1),
    ("1 DEAT Y|1 SOUR @S@|0 @S@ SOUR|1 TITL a|~|0 @L@ INDI|1 SOUR @S@", 2),
    ("1 DEAT Y|1 FAMS @F@|~|0 @F@ FAM|1 HUSB @P@", 2),
    ("1 DEAT Y|0 @F@ FAM|1 HUSB @P@|1 CHIL @C@|~|0 @C@ INDI|1 FAMC @F@", 2),
    ("1 DEAT Y|0 @F@ FAM|~|1 HUSB @P@|1 MARR|2 DATE 1800", 1),
  )
  tag = each("CONC", "CONT")
  depth = each(1..4)
  continued = List.filled_by(depth, n => "{level + n} {tag} b").join("|")
  marked = lines_sent(records.replace("~", "{level} RESN privacy"))
  expect lines_sent(records.replace("~", "{continued}|{level + depth} RESN privacy")) == marked
  expect lines_sent(records.replace("~", continued)) != marked
}

test "a person or a family that's marked as private keeps its links" {
  expect lines_sent("1 DEAT Y|1 FAMS @F@|1 RESN privacy|0 @F@ FAM|1 HUSB @P@|1 RESN privacy")
    == "[P]|1 FAMS @F@|[F]|1 HUSB @P@"
}

test "text can't get into a placeholder by continuing a link" {
  parents = "1 DEAT Y|0 @W@ INDI|1 DEAT Y|0 @F@ FAM|1 HUSB @P@|1 WIFE @W@"
  expect lines_sent("{parents}|0 @C@ INDI Tim|1 CONT Lee|1 FAMC @F@|2 CONT 1990")
    == "{parents}|[C]|1 FAMC @F@"
}

test "a note or a picture that's shared with a living person is left out" {
  shared = each(
    "0 @N@ NOTE|0 @L@ INDI|1 BIRT|2 NOTE @N@",
    "0 @N@ OBJE|0 @L@ INDI|0 @F@ FAM|1 WIFE @L@|1 OBJE @N@",
    "0 @N@ NOTE|0 @L@ INDI|1 OBJE @O@|0 @O@ OBJE|1 NOTE @N@",
    "0 @N@ OBJE|1 _FACE @L@|0 @L@ INDI",
  )
  expect lines_sent("1 DEAT Y|1 _SEE @N@|{shared}") == "1 DEAT Y"
}

// Each of these is a picture of a.jpg, with these lines at its level 1. Any record comes last.
fn each_picture(lines: Str = "") -> Text {
  written_out = "1 OBJE|2 FILE a.jpg|{lines.replace("2 ", "3 ").replace("1 ", "2 ")}"
  each(written_out, "1 OBJE @O@|0 @O@ OBJE|1 FILE a.jpg|{lines}")
}

test "a picture is left out if its FILE is tied to the living through another record" {
  tie = each(
    "0 @L@ INDI|1 SOUR @S@|0 @S@ SOUR|1 OBJE|2 FILE a.jpg",
    "0 @L@ INDI|1 SOUR @S@|0 @S@ SOUR|1 OBJE @T@|0 @T@ OBJE|1 FILE a.jpg",
    "0 @L@ INDI|0 @T@ OBJE|1 FILE a.jpg|1 _FACE @L@",
    "0 @L@ INDI|1 DEAT Y|1 RESN privacy|1 OBJE|2 FILE a.jpg",
  )
  expect lines_sent("1 DEAT Y|{each_picture()}|{tie}") == "1 DEAT Y"
}

test "what a shared picture leads to is shared too" {
  picture = each_picture("1 NOTE @N@|1 SOUR @S@|1 SOUR Album|2 OBJE @B@")
  expect lines_sent(
    "1 DEAT Y|1 NOTE @N@|1 SOUR @S@|1 OBJE|2 FILE b.jpg|{picture}|0 @N@ NOTE Her christening"
      + "|0 @S@ SOUR|1 TEXT 1985|0 @B@ OBJE|1 FILE b.jpg|0 @L@ INDI|1 OBJE|2 FILE a.jpg"
  ) == "1 DEAT Y|1 SOUR @S@|[S]"
}

test "a picture that's written out inside a shared one is shared too" {
  expect lines_sent(
    "1 DEAT Y|1 OBJE|2 FILE b.jpg|1 OBJE|2 SOUR Album|3 OBJE|4 FILE b.jpg|2 FILE a.jpg"
      + "|0 @L@ INDI|1 OBJE|2 FILE a.jpg"
  ) == "1 DEAT Y"
}

test "a private mark on one copy of a picture removes only that copy" {
  kept = "1 DEAT Y|1 OBJE|2 FILE a.jpg"
  expect lines_sent("{kept}|{each_picture("1 RESN privacy")}") == kept
}

test "a FILE that isn't a picture's is only text" {
  kept = "1 DEAT Y|1 _DOC|2 FILE a.jpg|1 OBJE|2 FILE b.jpg"
  expect lines_sent("{kept}|0 @L@ INDI|1 OBJE|2 FILE a.jpg|1 _DOC|2 FILE b.jpg") == kept
}

test "a note that's shared only with the dead is kept" {
  needed = "1 DEAT Y|1 NOTE @N@|0 @N@ NOTE Twins"
  expect lines_sent("{needed}|0 @T@ INDI|1 DEAT Y|1 NOTE @N@") == needed
}

test "a source that's shared with a living person is named, but not quoted" {
  named =
    "1 DEAT Y|1 SOUR @S@|2 PAGE 3|0 @R@ REPO|0 @S@ SOUR|1 TITL Family|2 CONC  Bible|1 REPO @R@"
  expect lines_sent("{named}|1 TEXT Tom, born|2 CONT 1990|1 NOTE Tom's|0 @L@ INDI|1 SOUR @S@")
    == named.replace("0 @S@ SOUR", "[S]")
}

test "a shared source loses what's under its title and its repository, but for a call number" {
  source = "0 @S@ SOUR|1 TITL Bible|2 NOTE Tim|1 REPO @R@|2 NOTE Tim|3 CONT 1990|2 CALN 7|3 _X Tim"
  expect lines_sent("1 DEAT Y|1 SOUR @S@|{source}|0 @R@ REPO|0 @L@ INDI|1 SOUR @S@")
    == "1 DEAT Y|1 SOUR @S@|[S]|1 TITL Bible|1 REPO @R@|2 CALN 7|0 @R@ REPO"
}

test "a dead person's own copy of their marriage to a living one is left out" {
  expect lines_sent("1 DEAT Y|1 MARR|2 DATE 1990|0 @F@ FAM|1 HUSB @P@|1 WIFE @W@|0 @W@ INDI")
    == "1 DEAT Y|[F]|1 HUSB @P@|1 WIFE @W@|[W]"
}
