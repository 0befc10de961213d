// The GEDCOM tags that the program acts on. Lines with any other tag are carried along unread.

pub type Tag =
  // Records
  | head
  | trlr
  | indi
  | fam
  | sour
  | repo
  | subm
  | subn
  // Links
  | famc
  | fams
  | husb
  | wife
  | chil
  | asso
  | pedi
  | frel
  | mrel
  // Text
  | name
  | cont
  | conc
  | other

// An attachment is a note, a picture or a record of some program's own kind.
pub type Kind = person | family | source | repository | attachment | about_the_file

// Ignores case, so that a person's record can't pass for some other kind. _FREL and _MREL aren't
// in the standard, but are how several programs mark a step child.
pub fn Tag.parse(spelling: [u8]) -> Tag {
  match spelling.lower_ascii().utf8_lossy()[..] {
    "_frel" => :frel
    "_mrel" => :mrel
    name => Tag.from_name(name) else :other
  }
}

pub table Tag.record_kind(self) -> Kind {
  :indi                   => :person
  :fam                    => :family
  :sour                   => :source
  :repo                   => :repository
  :head or :subm or :subn => :about_the_file
  else                    => :attachment
}

// Returns the only kind of record that a line with this tag can point to, if there's just one.
pub table Tag.points_to(self) -> Kind? {
  :famc or :fams                   => :family
  :husb or :wife or :chil or :asso => :person
  else                             => none
}

pub fn Tag.is_continuation(self) -> Bool { self is :cont | :conc }
