// Which forms of a NAME are looked for, and where a person's own name is excused.
import server/scenarios
import ./cut_helpers { warnings_for }
import ./main { expect_cut }
import ./samples { dropped_for_ann, living_ann, wrote_one_person }

test "a long name, or one with its surname first, is pointed out" {
  name = each("Rosa María /Díaz García/", "/Wang/ Wei")
  expect warnings_for("1 NOTE He leaves {name.replace("/", "")}.|0 @L@ INDI|1 NAME {name}")
    == ["line 4: this text was kept, but seems to name {name}, who is withheld"]
}

test "a name that's written in full is pointed out, whatever its length and form" {
  given = ["Eva", "Ida", "Una", "Zoe"][..each(1..5)].join(" ")
  surname = ["de", "la", "Cruz"][each(0..3)..].join(" ")
  (recorded, written) = each(
    ("{given} /{surname}/", "{given} {surname}"),
    ("{given} /{surname}/ Jr", "{given} {surname}"),
    ("{given} {surname}", "{given} {surname}"),
    ("/{surname}/ {given}", "{surname} {given}"),
    ("/{surname}/ {given}", "{given} {surname}"),
    ("|2 GIVN {given}|2 SURN {surname}", "{given} {surname}"),
  )
  expect warnings_for("1 NOTE He leaves {written}.|0 @L@ INDI|1 NAME {recorded}").size == 1
  expect warnings_for("1 NOTE {given} went to see {surname}|0 @L@ INDI|1 NAME {recorded}")
    .is_empty()
}

test "a person's own name is only excused in their NAME lines, outside notes and citations" {
  tags = ["NAME", "ROMN", "_AKA", "OCCU", "NOTE", "SNOTE", "SOUR"]
  path = List.filled_by(each(1..4), _ => each(tags))
  lines = List.filled_by(path.size, at => "{at + 1} {path[at]}").join("|")
  is_excused = path[0] == "NAME" and not path.any(tag => tag is "NOTE" | "SNOTE" | "SOUR")
  warning = "line {path.size + 4}: this text was kept, but seems to name"
  expect warnings_for("1 NAME Ann /Lee/|{lines} Ann Lee")
    == if is_excused { [] } else { ["{warning} Ann Marie /Lee/, who is withheld"] }

  // Someone else's name never is, unless that line makes it their own.
  if path == ["NAME"] { return }
  expect warnings_for("1 NAME Ann /Lee/|{lines} Bo Hay|0 @B@ INDI|1 NAME Bo /Hay/")
    == ["{warning} Bo /Hay/, who is withheld"]
}

// There are so few of these that generated names often overlap.
type NameWord = ann | lee | mary | rose

type Form = usual | with_suffix | surname_first | no_slashes | split | in_parts

data FullName {
  given: (NameWord, NameWord?, NameWord?),
  surname: (NameWord, NameWord?),
  form: Form,
}

fn spelled(words: [NameWord?]) -> Text { words.filter_map(word => word?.name).join(" ") }

fn FullName.lines(self) -> Text {
  given = spelled([@given.0, @given.1, @given.2])
  surname = spelled([@surname.0, @surname.1])
  match @form {
    :usual => "1 NAME {given} /{surname}/"
    :with_suffix => "1 NAME {given} /{surname}/ Jr"
    :surname_first => "1 NAME /{surname}/ {given}"
    :no_slashes => "1 NAME {given} {surname} Jr"
    :split => "1 NAME {given} /{surname[..1]}|2 CONC {surname[1..]}/"
    :in_parts => "1 NAME|2 GIVN {given}|2 SURN {surname}|2 _AKA {given} {surname}"
  }
}

test "no part of a person's own name is a mention, whoever is living or left out" (
  own: [FullName; 2],
  others: [FullName; 4],
) {
  names = own.map(name => name.lines()).join("|")
  living = others[1..].map(name => "0 INDI|{name.lines()}").join("|")
  expect warnings_for("{names}|{living}|0 @H@ INDI|1 DEAT Y|{others[0].lines()}", except: "H")
    .is_empty()
}

test "someone else's name is a mention after any form of a person's own" (own: FullName) {
  if own.form is :split | :in_parts { return }
  text = each(" father of Bo Hay", "|2 CONC , Wife Of Bo Hay", "|2 CONT Bo Hay")
  expect warnings_for("{own.lines()}{text}|0 @B@ INDI|1 NAME Bo /Hay/")
    == ["line 4: this text was kept, but seems to name Bo /Hay/, who is withheld"]
}

test "part of a person's own name is a mention in other text, but not as another form of it" {
  (text, is_excused) = each(
    ("|2 _AKA Mrs Ann Lee", true),
    (" (Ann Lee)", true),
    (" mother of Ann Lee", false),
    ("|2 _AKA Ann Marie Lee", false),
    ("|2 NOTE Ann Lee", false),
    ("|1 EVEN Ann Lee", false),
  )
  expect warnings_for("1 NAME Mary Ann /Lee/{text}").is_empty() == is_excused
}

test "text in the place of the given names counts as a person's own name" {
  expect warnings_for("1 NAME Baby of Ann /Lee/").is_empty()
}

test "a record that isn't a person has no name of its own to excuse" {
  expect warnings_for("1 SOUR @S@|0 @S@ SOUR|1 REPO @R@|0 @R@ REPO|1 NAME Ann Lee")
    == ["line 8: this text was kept, but seems to name Ann Marie /Lee/, who is withheld"]
}

test "an ancestor keeps a name that has a living person's inside it" with scenarios {
  mary = "0 @I1@ INDI|1 NAME Mary Ann /Lee/|2 SOUR @S1@"
  death = "1 DEAT|2 DATE 1890"
  register = "0 @S1@ SOUR|1 TITL Register"
  expect_cut(
    "{mary}|2 NOTE Ann Lee found this spelling.|{death}|{living_ann}|{register}",
    "-a I1 --drop-mentions",
    "{mary}|{death}|{register}",
    ["line 6: {dropped_for_ann}", "wrote 1 person (0 withheld), 0 families and 1 source"],
  )
}

test "other text in a NAME is still a mention" with scenarios {
  maria = "0 @I1@ INDI|1 NAME Maria /Garcia Lopez/"
  expect_cut(
    "{maria}|1 NAME Mia /Garcia/ mother of Ann Lee|1 DEAT Y|{living_ann}"
      + "|0 @I3@ INDI|1 NAME Maria /Garcia/",
    "-a I1 --drop-mentions",
    "{maria}|1 DEAT Y",
    ["line 5: {dropped_for_ann}", wrote_one_person],
  )
}
