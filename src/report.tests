import ./cuts { cut_of }
import ./gedcom
import ./samples { file_of }

// The branch is one dead person, whose record has these lines from line 4 on. Ann is outside it.
fn warnings(lines: Str, except: Str = "", drops_mentions: Bool = false) -> List<Text> {
  input = file_of("0 @P@ INDI|1 DEAT Y|{lines}|0 @A@ INDI|1 NAME Ann Marie /Lee/|1 NAME Ann Roy")
  document = gedcom.parse(input)
  describe(document.records, cut_of(document, except, drops_mentions))
    .filter(message => message.starts_with("line"))
}

test "kept text that names a withheld person is pointed out" {
  text = each(
    "1 NOTE Survived by ANN LEE (Ann Lee).",
    "1 NOTE From A|2 CONC nn M.|2 CONT Lee’s album",
    "1 EVEN Met Ann Roy",
  )
  expect warnings(text)
    == ["line 4: this text was kept, but seems to name Ann Marie /Lee/, who is withheld"]
}

test "a long name, or one with its surname first, is pointed out" {
  name = each("Rosa María /Díaz García/", "/Wang/ Wei")
  expect warnings("1 NOTE He leaves {name.replace("/", "")}.|0 @L@ INDI|1 NAME {name}")
    == ["line 4: this text was kept, but seems to name {name}, who is withheld"]
}

test "a name that's written in full is pointed out, whatever its length and form" {
  given = ["Eva", "Ida", "Una", "Zoe"][..each(1..5)].join(" ")
  surname = ["de", "la", "Cruz"][each(0..3)..].join(" ")
  (recorded, written) = each(
    ("{given} /{surname}/", "{given} {surname}"),
    ("{given} /{surname}/ Jr", "{given} {surname}"),
    ("{given} {surname}", "{given} {surname}"),
    ("/{surname}/ {given}", "{surname} {given}"),
    ("/{surname}/ {given}", "{given} {surname}"),
    ("|2 GIVN {given}|2 SURN {surname}", "{given} {surname}"),
  )
  expect warnings("1 NOTE He leaves {written}.|0 @L@ INDI|1 NAME {recorded}").size == 1
  expect warnings("1 NOTE {given} went to see {surname}|0 @L@ INDI|1 NAME {recorded}").is_empty()
}

test "other text isn't" {
  text = each(
    "1 NOTE Ann went to sea with Mr Lee",
    "1 NOTE Joann Leeson",
    "1 NAME Ann /Lee/|1 NOTE She was a miller",
    "1 FAMS @F@|0 @F@ FAM|1 WIFE @P@|1 CHIL @C@|0 @C@ INDI|1 NAME Ann Lee|1 FAMC @F@|2 CONT Ann Lee",
    "1 ASSO @A@|2 NOTE Ann Lee",
  )
  expect warnings(text).is_empty()
}

test "a person's own name is only excused in their NAME lines, outside notes and citations" {
  tags = ["NAME", "ROMN", "_AKA", "OCCU", "NOTE", "SNOTE", "SOUR"]
  path = List.filled_by(each(1..4), _ => each(tags))
  lines = List.filled_by(path.size, at => "{at + 1} {path[at]}").join("|")
  is_excused = path[0] == "NAME" and not path.any(tag => tag is "NOTE" | "SNOTE" | "SOUR")
  warning = "line {path.size + 4}: this text was kept, but seems to name"
  expect warnings("1 NAME Ann /Lee/|{lines} Ann Lee")
    == if is_excused { [] } else { ["{warning} Ann Marie /Lee/, who is withheld"] }

  // Someone else's name never is, unless that line makes it their own.
  if path == ["NAME"] { return }
  expect warnings("1 NAME Ann /Lee/|{lines} Bo Hay|0 @B@ INDI|1 NAME Bo /Hay/")
    == ["{warning} Bo /Hay/, who is withheld"]
}

// There are so few of these that generated names often overlap.
type NameWord = ann | lee | mary | rose

type Form = usual | with_suffix | surname_first | no_slashes | split | in_parts

data FullName {
  given: (NameWord, NameWord?, NameWord?),
  surname: (NameWord, NameWord?),
  form: Form,
}

fn spelled(words: [NameWord?]) -> Text { words.filter_map(word => word?.name).join(" ") }

fn FullName.lines(self) -> Text {
  given = spelled([@given.0, @given.1, @given.2])
  surname = spelled([@surname.0, @surname.1])
  match @form {
    :usual => "1 NAME {given} /{surname}/"
    :with_suffix => "1 NAME {given} /{surname}/ Jr"
    :surname_first => "1 NAME /{surname}/ {given}"
    :no_slashes => "1 NAME {given} {surname} Jr"
    :split => "1 NAME {given} /{surname[..1]}|2 CONC {surname[1..]}/"
    :in_parts => "1 NAME|2 GIVN {given}|2 SURN {surname}|2 _AKA {given} {surname}"
  }
}

test "no part of a person's own name is a mention, whoever is living or left out" (
  own: [FullName; 2],
  others: [FullName; 4],
) {
  names = own.map(name => name.lines()).join("|")
  living = others[1..].map(name => "0 INDI|{name.lines()}").join("|")
  expect warnings("{names}|{living}|0 @H@ INDI|1 DEAT Y|{others[0].lines()}", except: "H")
    .is_empty()
}

test "someone else's name is a mention after any form of a person's own" (own: FullName) {
  if own.form is :split | :in_parts { return }
  text = each(" father of Bo Hay", "|2 CONC , Wife Of Bo Hay", "|2 CONT Bo Hay")
  expect warnings("{own.lines()}{text}|0 @B@ INDI|1 NAME Bo /Hay/")
    == ["line 4: this text was kept, but seems to name Bo /Hay/, who is withheld"]
}

test "part of a person's own name is a mention in other text, but not as another form of it" {
  (text, is_excused) = each(
    ("|2 _AKA Mrs Ann Lee", true),
    (" (Ann Lee)", true),
    (" mother of Ann Lee", false),
    ("|2 _AKA Ann Marie Lee", false),
    ("|2 NOTE Ann Lee", false),
    ("|1 EVEN Ann Lee", false),
  )
  expect warnings("1 NAME Mary Ann /Lee/{text}").is_empty() == is_excused
}

test "text in the place of the given names counts as a person's own name" {
  expect warnings("1 NAME Baby of Ann /Lee/").is_empty()
}

test "a record that isn't a person has no name of its own to excuse" {
  expect warnings("1 SOUR @S@|0 @S@ SOUR|1 REPO @R@|0 @R@ REPO|1 NAME Ann Lee")
    == ["line 8: this text was kept, but seems to name Ann Marie /Lee/, who is withheld"]
}

const hugh = "0 @H@ INDI|1 NAME Hugh /Lee/|1 DEAT Y"

test "kept text that names someone who's left out is pointed out, even if they're no relation" {
  text = each("1 NOTE He fell out with HUGH J. LEE", "1 NOTE Hu|2 CONC gh|2 CONT Lee")
  expect warnings("{text}|{hugh}").is_empty()
  expect warnings("{text}|{hugh}", except: "H")
    == ["line 4: this text was kept, but seems to name Hugh /Lee/, who is left out"]
}

test "a namesake's own name, and text that goes with a pointer, don't name the one who's left out" {
  text = each("1 NAME Hugh /Lee/", "1 ASSO @H@|2 NOTE Hugh Lee")
  expect warnings("{text}|{hugh}", except: "H").is_empty()
}

test "someone who's withheld and left out gets one warning, in line order with the others" {
  expect warnings("1 NOTE Hugh Lee|1 NOTE Ann Lee|1 NOTE Hugh Lee|{hugh}", except: "A H") == [
    "line 4: this text was kept, but seems to name Hugh /Lee/, who is left out",
    "line 5: this text was kept, but seems to name Ann Marie /Lee/, who is withheld",
    "line 6: this text was kept, but seems to name Hugh /Lee/, who is left out",
  ]
}

test "a name that's shared by someone withheld and someone left out gets both warnings" {
  living = "0 @L@ INDI|1 NAME Hugh /Lee/ Jr"
  expect warnings("1 NOTE Hugh Lee|{each("{hugh}|{living}", "{living}|{hugh}")}", except: "H") == [
    "line 4: this text was kept, but seems to name Hugh /Lee/ Jr, who is withheld",
    "line 4: this text was kept, but seems to name Hugh /Lee/, who is left out",
  ]
}

test "a broken pointer in the branch is pointed out" {
  expect warnings("1 SOUR @S9@|1 SOUR @VOID@|0 @O@ INDI|1 FAMC @F9@")
    == ["line 4: left out a broken pointer, 1 SOUR @S9@"]
}

test "there are still warnings about what goes with a dropped line" {
  dropped = "this text was dropped, since it seems to name Ann Marie /Lee/, who is withheld"
  expect warnings(
    "1 EVEN Ann Lee|2 NOTE Ann Lee|2 SOUR @S@|0 @S@ SOUR|1 TITL Ann Lee|1 REPO @R9@",
    drops_mentions: true,
  )
    == [
      "line 4: {dropped}",
      "line 5: {dropped}",
      "line 9: left out a broken pointer, 1 REPO @R9@",
      "line 8: {dropped}",
    ]
}
