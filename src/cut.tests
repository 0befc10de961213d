import ./cuts { cut_of }
import ./gedcom
import ./samples { file_of }

// Cuts @P@'s descendants, and returns the lines that are taken from the input. If a record's first
// line isn't one of them, it's shown as its id in brackets.
fn sent(records: Str, drops_mentions: Bool = false) -> Text {
  input = file_of("0 @P@ INDI|{records}")
  document = gedcom.parse(input)
  cut = cut_of(document, drops_mentions: drops_mentions)
  var lines = List<Text>()
  for id, record in document.records {
    is_sent = cut.extract.get(id) else continue
    if not is_sent[0] { lines.push("[{(record.id else []).utf8_lossy()}]") }
    for at, line in record.lines {
      if is_sent[at] { lines.push(line.raw.utf8_lossy()) }
    }
  }

  lines.join("|").trim_prefix("0 @P@ INDI|")
}

test "someone who may be living keeps only family links" {
  expect sent("1 NAME Ann|1 SEX F|1 FAMS @F@|2 NOTE Eloped|1 SOUR @S@|0 @F@ FAM|0 @S@ SOUR")
    == "[P]|1 FAMS @F@|[F]"
}

test "a dead person's record is kept whole, with what it needs in turn" {
  needed = "1 DEAT Y|2 SOUR @S@|3 PAGE 4|1 _OWN x|0 @S@ SOUR|1 REPO @R@|0 @R@ REPO|1 NOTE @N@"
    + "|0 @N@ NOTE a|1 CONC b|1 SOUR @S@"
  expect sent("{needed}|0 @unused@ SOUR") == needed
}

test "a pointer that can't be followed goes, with the lines under it" {
  pointer = each("1 FAMC @F@", "1 ASSO @O@", "1 SOUR @gone@", "1 SOUR @VOID@", "1 SUBM @U@")
  expect sent("{pointer}|2 NOTE a|3 CONT b|1 DEAT Y|0 @F@ FAM|0 @O@ INDI|1 DEAT Y|0 @U@ SUBM")
    == "1 DEAT Y"
}

test "a marriage is kept only if both partners are dead" {
  family = "0 @F@ FAM|1 HUSB @P@|1 WIFE @W@|1 MARR|2 DATE 1990"
  both_dead = "1 DEAT Y|1 FAMS @F@|2 NOTE Eloped|{family}|0 @W@ INDI|1 DEAT Y"
  expect sent(both_dead) == both_dead
  expect sent(both_dead.trim_suffix("|1 DEAT Y"))
    == "1 DEAT Y|1 FAMS @F@|[F]|1 HUSB @P@|1 WIFE @W@|[W]"
}

test "a partner who has no record may be living too" {
  family = "1 DEAT Y|0 @F@ FAM|1 HUSB @P@|1 MARR|2 DATE"
  expect sent("{family} 1990") == "1 DEAT Y|[F]|1 HUSB @P@"
  expect sent("{family} 1890") == "{family} 1890"
}

test "the dead say nothing about the living, apart from family links" {
  expect sent(
    "1 BIRT|2 DATE 1900|1 ASSO @C@|2 RELA Godson|0 @F@ FAM|1 WIFE @P@|1 MARR|2 DATE 1918"
      + "|1 CHIL @C@|2 _MREL Adopted|0 @C@ INDI|1 NAME Tom"
  ) == "1 BIRT|2 DATE 1900|0 @F@ FAM|1 WIFE @P@|1 MARR|2 DATE 1918|1 CHIL @C@|[C]"
}

test "an event or a picture that's marked as private is left out" {
  expect sent("1 DEAT Y|1 EVEN Prison|2 RESN confidential|1 OBJE @O@|0 @O@ OBJE|1 RESN privacy")
    == "1 DEAT Y"
}

test "a link that's marked as private is left out, even of a placeholder" {
  link = "1 FAMS @F@|2 RESN privacy|0 @F@ FAM"
  expect sent("1 DEAT Y|{link}") == "1 DEAT Y"
  expect sent(link) == "[P]"
}

test "a mark on an event, on a pointer in one or on a link's note doesn't mark the link" {
  marked = each(
    "1 FAMC @F@|1 ADOP|2 FAMC @F@|2 RESN privacy",
    "1 FAMC @F@|1 ADOP|2 FAMC @F@|3 RESN privacy",
    "1 FAMC @F@|2 NOTE a|3 RESN privacy",
  )
  expect sent("1 DEAT Y|0 @F@ FAM|1 HUSB @P@|1 CHIL @C@|0 @C@ INDI|{marked}")
    == "1 DEAT Y|[F]|1 HUSB @P@|1 CHIL @C@|[C]|1 FAMC @F@"
}

test "a mark under a CONC or a CONT counts as one on the line that it continues" {
  // The ~ is where a mark goes, at this level.
  (records, level) = each(
    ("~|1 DEAT Y", 1),
    ("1 DEAT Y|1 NOTE a|~|2 CONT z|1 NOTE b", 2),
    ("1 DEAT Y|2 SOUR Book|3 TEXT a|~|3 PAGE 4", 4),
    ("1 DEAT Y|1 NOTE @N@|~|0 @N@ NOTE a", 2),
    ("1 DEAT Y|1 _SEE @R@|0 @R@ {each("NOTE", "SOUR", "REPO", "OBJE")} a|~|1 CONT z", 1),
    ("1 DEAT Y|1 SOUR @S@|0 @S@ SOUR|1 TITL a|~|0 @L@ INDI|1 SOUR @S@", 2),
    ("1 DEAT Y|1 FAMS @F@|~|0 @F@ FAM|1 HUSB @P@", 2),
    ("1 DEAT Y|0 @F@ FAM|1 HUSB @P@|1 CHIL @C@|~|0 @C@ INDI|1 FAMC @F@", 2),
    ("1 DEAT Y|0 @F@ FAM|~|1 HUSB @P@|1 MARR|2 DATE 1800", 1),
  )
  tag = each("CONC", "CONT")
  depth = each(1..4)
  continued = List.filled_by(depth, n => "{level + n} {tag} b").join("|")
  marked = sent(records.replace("~", "{level} RESN privacy"))
  expect sent(records.replace("~", "{continued}|{level + depth} RESN privacy")) == marked
  expect sent(records.replace("~", continued)) != marked
}

test "a person or a family that's marked as private keeps its links" {
  expect sent("1 DEAT Y|1 FAMS @F@|1 RESN privacy|0 @F@ FAM|1 HUSB @P@|1 RESN privacy")
    == "[P]|1 FAMS @F@|[F]|1 HUSB @P@"
}

test "text can't get into a placeholder by continuing a link" {
  parents = "1 DEAT Y|0 @W@ INDI|1 DEAT Y|0 @F@ FAM|1 HUSB @P@|1 WIFE @W@"
  expect sent("{parents}|0 @C@ INDI Tim|1 CONT Lee|1 FAMC @F@|2 CONT 1990")
    == "{parents}|[C]|1 FAMC @F@"
}

test "a note or a picture that's shared with a living person is left out" {
  shared = each(
    "0 @N@ NOTE|0 @L@ INDI|1 BIRT|2 NOTE @N@",
    "0 @N@ OBJE|0 @L@ INDI|0 @F@ FAM|1 WIFE @L@|1 OBJE @N@",
    "0 @N@ NOTE|0 @L@ INDI|1 OBJE @O@|0 @O@ OBJE|1 NOTE @N@",
    "0 @N@ OBJE|1 _FACE @L@|0 @L@ INDI",
  )
  expect sent("1 DEAT Y|1 _SEE @N@|{shared}") == "1 DEAT Y"
}

// Each of these is a picture of a.jpg, with these lines at its level 1. Any record comes last.
fn each_picture(lines: Str = "") -> Text {
  written_out = "1 OBJE|2 FILE a.jpg|{lines.replace("2 ", "3 ").replace("1 ", "2 ")}"
  each(written_out, "1 OBJE @O@|0 @O@ OBJE|1 FILE a.jpg|{lines}")
}

test "a picture is left out if its FILE is tied to the living through another record" {
  tie = each(
    "0 @L@ INDI|1 SOUR @S@|0 @S@ SOUR|1 OBJE|2 FILE a.jpg",
    "0 @L@ INDI|1 SOUR @S@|0 @S@ SOUR|1 OBJE @T@|0 @T@ OBJE|1 FILE a.jpg",
    "0 @L@ INDI|0 @T@ OBJE|1 FILE a.jpg|1 _FACE @L@",
    "0 @L@ INDI|1 DEAT Y|1 RESN privacy|1 OBJE|2 FILE a.jpg",
  )
  expect sent("1 DEAT Y|{each_picture()}|{tie}") == "1 DEAT Y"
}

test "what a shared picture leads to is shared too" {
  picture = each_picture("1 NOTE @N@|1 SOUR @S@|1 SOUR Album|2 OBJE @B@")
  expect sent(
    "1 DEAT Y|1 NOTE @N@|1 SOUR @S@|1 OBJE|2 FILE b.jpg|{picture}|0 @N@ NOTE Her christening"
      + "|0 @S@ SOUR|1 TEXT 1985|0 @B@ OBJE|1 FILE b.jpg|0 @L@ INDI|1 OBJE|2 FILE a.jpg"
  ) == "1 DEAT Y|1 SOUR @S@|[S]"
}

test "a picture that's written out inside a shared one is shared too" {
  expect sent(
    "1 DEAT Y|1 OBJE|2 FILE b.jpg|1 OBJE|2 SOUR Album|3 OBJE|4 FILE b.jpg|2 FILE a.jpg"
      + "|0 @L@ INDI|1 OBJE|2 FILE a.jpg"
  ) == "1 DEAT Y"
}

test "a private mark on one copy of a picture removes only that copy" {
  kept = "1 DEAT Y|1 OBJE|2 FILE a.jpg"
  expect sent("{kept}|{each_picture("1 RESN privacy")}") == kept
}

test "a FILE that isn't a picture's is only text" {
  kept = "1 DEAT Y|1 _DOC|2 FILE a.jpg|1 OBJE|2 FILE b.jpg"
  expect sent("{kept}|0 @L@ INDI|1 OBJE|2 FILE a.jpg|1 _DOC|2 FILE b.jpg") == kept
}

test "a note that's shared only with the dead is kept" {
  needed = "1 DEAT Y|1 NOTE @N@|0 @N@ NOTE Twins"
  expect sent("{needed}|0 @T@ INDI|1 DEAT Y|1 NOTE @N@") == needed
}

test "a source that's shared with a living person is named, but not quoted" {
  named =
    "1 DEAT Y|1 SOUR @S@|2 PAGE 3|0 @R@ REPO|0 @S@ SOUR|1 TITL Family|2 CONC  Bible|1 REPO @R@"
  expect sent("{named}|1 TEXT Tom, born|2 CONT 1990|1 NOTE Tom's|0 @L@ INDI|1 SOUR @S@")
    == named.replace("0 @S@ SOUR", "[S]")
}

test "a shared source loses what's under its title and its repository, but for a call number" {
  source = "0 @S@ SOUR|1 TITL Bible|2 NOTE Tim|1 REPO @R@|2 NOTE Tim|3 CONT 1990|2 CALN 7|3 _X Tim"
  expect sent("1 DEAT Y|1 SOUR @S@|{source}|0 @R@ REPO|0 @L@ INDI|1 SOUR @S@")
    == "1 DEAT Y|1 SOUR @S@|[S]|1 TITL Bible|1 REPO @R@|2 CALN 7|0 @R@ REPO"
}

test "a dead person's own copy of their marriage to a living one is left out" {
  expect sent("1 DEAT Y|1 MARR|2 DATE 1990|0 @F@ FAM|1 HUSB @P@|1 WIFE @W@|0 @W@ INDI")
    == "1 DEAT Y|[F]|1 HUSB @P@|1 WIFE @W@|[W]"
}

// Ann Lee may be living, and is outside the branch.
fn sent_without_mentions(records: Str) -> Text {
  sent("{records}|0 @A@ INDI|1 NAME Ann /Lee/", drops_mentions: true)
}

test "a note is dropped whole, even if the warning numbers a CONT in the middle of it" {
  note = each("1 NOTE a", "1 NOTE @N@")
  expect sent_without_mentions("{note}|2 CONT b|3 CONT Ann Lee|2 CONC c|1 DEAT Y|0 @N@ NOTE d")
    == "1 DEAT Y"
}

test "a note keeps its text if only some other line under it is dropped" {
  expect sent_without_mentions("1 DEAT Y|1 NOTE a|2 CONT b|3 _BY Ann Lee|2 _BY Ann Lee|2 CONT c")
    == "1 DEAT Y|1 NOTE a|2 CONT b|2 CONT c"
}

const dead_couple = "0 @W@ INDI|1 DEAT Y|0 @F@ FAM|1 HUSB @P@|1 WIFE @W@"

test "a family link stays when the text that continues it is dropped" {
  text = each("2 CONT Ann Lee", "2 CONT a|3 CONT Ann Lee")
  expect sent_without_mentions("1 DEAT Y|1 FAMS @F@|{text}|2 NOTE b|3 CONT c|{dead_couple}")
    == "1 DEAT Y|1 FAMS @F@|{dead_couple}"
}

test "a person or a family whose first line is dropped keeps just its links" {
  text = each(" of Ann Lee", "|1 CONT Ann Lee", "|1 CONT a|2 CONT Ann Lee")
  expect sent_without_mentions(
    "1 DEAT Y|1 ASSO @W@|0 @W@ INDI{text}|1 DEAT Y|1 FAMS @F@|2 NOTE a|1 SOUR @S@"
      + "|0 @F@ FAM{text}|1 HUSB @P@|1 WIFE @W@|1 MARR|0 @S@ SOUR"
  ) == "1 DEAT Y|1 ASSO @W@|[W]|1 FAMS @F@|[F]|1 HUSB @P@|1 WIFE @W@"
}

test "a dropped line still ties a source or a note to the living" {
  expect sent_without_mentions(
    "1 DEAT Y|1 SOUR @S@|1 NOTE @N@|0 @S@ SOUR|1 TITL Ann Lee's Bible|2 NOTE @N@|2 _OWNER @A@"
      + "|1 AUTH Tom|1 TEXT Births|0 @N@ NOTE Hers"
  ) == "1 DEAT Y|1 SOUR @S@|[S]|1 AUTH Tom"
}

test "any other record whose first line is dropped is left out, and so are pointers to it" {
  tag = each("NOTE", "SNOTE", "SOUR", "REPO", "OBJE", "_OWN")
  text = each("Ann Lee", "Ann|1 CONT Lee", "a|1 CONT b|2 CONT Ann Lee", "@K@|1 CONT Ann Lee")
  expect sent_without_mentions(
    "1 DEAT Y|2 _SEE @R@|3 PAGE 4|2 NOTE @K@|0 @R@ {tag} {text}|1 TITL a|1 SOUR @S@|0 @S@ SOUR"
      + "|0 @K@ NOTE Kept"
  ) == "1 DEAT Y|2 NOTE @K@|0 @K@ NOTE Kept"
}

// Each of these follows a tag at this level, and names Ann.
fn each_mention(level: Int) -> Text {
  each("Ann Lee", "Ann|{level + 1} CONC  Lee", "a|{level + 1} CONT b|{level + 2} CONT Ann Lee")
}

test "a picture goes whole just if its FILE or its TITL is dropped" {
  (start, level) = each(("1 OBJE", 2), ("1 BURI|2 OBJE", 3), ("1 OBJE @O@|0 @O@ OBJE", 1))
  picture = "1 DEAT Y|{start}|{level} FILE a.jpg"
  (tag, depth, is_whole) = each(
    ("FILE", 0, true),
    ("TITL", 0, true),
    ("TITL", 1, true),
    ("NAME", 0, false),
    ("NOTE", 0, false),
    ("NOTE", 1, false),
  )
  rest = if level == 3 { "1 DEAT Y|1 BURI" } else { "1 DEAT Y" }
  expect sent_without_mentions("{picture}|{level + depth} {tag} {each_mention(level + depth)}")
    == if is_whole { rest } else { picture }
}

test "a repository goes whole just if its NAME is dropped" {
  source = "1 DEAT Y|1 SOUR @S@|0 @S@ SOUR"
  (start, level) = each(("1 REPO", 2), ("1 REPO @R@|0 @R@ REPO", 1))
  repository = "{source}|{start}|{level} PHON 555"
  tag = each("NAME", "TITL", "ADDR")
  expect sent_without_mentions("{repository}|{level} {tag} {each_mention(level)}")
    == if tag == "NAME" { source } else { repository }
}

test "a title on a pointer to a picture takes just that pointer with it" {
  kept = "1 DEAT Y|2 OBJE @O@|0 @O@ OBJE|1 FILE a.jpg"
  expect sent_without_mentions("1 OBJE @O@|2 TITL Ann Lee|{kept}") == kept
}

test "a note that begins with a pointer to a dropped one is left out" {
  expect sent_without_mentions(
    "1 DEAT Y|1 NOTE @N1@|0 @N1@ NOTE @N2@|1 CONT a|0 @N2@ NOTE @N3@|0 @N3@ NOTE Ann Lee"
  ) == "1 DEAT Y"
}
