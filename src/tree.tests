import ./gedcom
import ./samples { file_of }

// The family is record 1, and the person is record 2.
fn links_of(in_family: Str, in_person: Str) -> List<Links> {
  input = file_of("0 @F@ FAM|{in_family}|0 @I@ INDI|{in_person}")
  Tree.new(gedcom.parse(input).records).links
}

test "a link counts once, whichever side states it" {
  (in_family, in_person) = each(
    ("1 HUSB @I@|1 CHIL @I@", ""),
    ("", "1 FAMS @F@|1 FAMC @F@"),
    ("1 WIFE @I@|1 CHIL @I@|1 CHIL @I@", "1 FAMS @F@|1 FAMC @F@|2 PEDI Birth"),
  )
  expect links_of(in_family, in_person) == [
    Links {},
    Links { partners: [2], children: [Child { person: 2, is_by_birth: true }] },
    Links { as_child: [1], as_partner: [1] },
  ]
}

test "either side can say that a child isn't by birth" {
  (in_family, in_person) = each(
    ("1 CHIL @I@", "1 FAMC @F@|2 PEDI adopted"),
    ("1 CHIL @I@|2 _FREL Natural|2 _MREL Step", "1 FAMC @F@"),
  )
  expect links_of(in_family, in_person)[1].children == [Child { person: 2, is_by_birth: false }]
}

test "a link is by birth if it's proven, or if the adoption was by another family" {
  in_person = each("1 FAMC @F@|2 STAT proven", "1 ADOP|2 FAMC @G@|0 @G@ FAM")
  expect links_of("1 CHIL @I@", in_person)[1].children == [Child { person: 2, is_by_birth: true }]
}

test "a pointer inside an event, or a broken one, isn't a link" {
  expect links_of("1 CHIL @gone@", "1 ADOP|2 FAMC @F@") == [Links {}, Links {}, Links {}]
}
