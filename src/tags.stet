// The GEDCOM tags that the program acts on. Lines with any other tag are carried along unread.

pub type Tag =
  // Records
  | head
  | trlr
  | indi
  | fam
  | sour
  | repo
  | subm
  | subn
  // The header
  | gedc
  | char
  | lang
  | dest
  | plac
  | schma
  | vers
  | form
  | tag
  // Links
  | famc
  | fams
  | husb
  | wife
  | chil
  | asso
  | pedi
  | frel
  | mrel
  // Events
  | birt
  | chr
  | bapm
  | bles
  | adop
  | barm
  | basm
  | chra
  | conf
  | fcom
  | ordn
  | grad
  | educ
  | occu
  | resi
  | cens
  | emig
  | immi
  | natu
  | reti
  | enga
  | marb
  | marc
  | marl
  | mars
  | marr
  | div
  | divf
  | anul
  | deat
  | buri
  | crem
  | prob
  // Details
  | date
  | resn
  // What identifies a source
  | titl
  | auth
  | publ
  | abbr
  | caln
  // Text
  | name
  | cont
  | conc
  | other

// An attachment is a note, a picture or a record of some program's own kind.
pub type Kind = person | family | source | repository | attachment | about_the_file

pub type Event = birth | in_life | marriage | death

// Ignores case, so that a person's record can't pass for some other kind. _FREL and _MREL aren't
// in the standard, but are how several programs mark a step child.
pub fn Tag.parse(spelling: [u8]) -> Tag {
  match spelling.lower_ascii().utf8_lossy()[..] {
    "_frel" => :frel
    "_mrel" => :mrel
    name => Tag.from_name(name) else :other
  }
}

pub table Tag.record_kind(self) -> Kind {
  :indi                   => :person
  :fam                    => :family
  :sour                   => :source
  :repo                   => :repository
  :head or :subm or :subn => :about_the_file
  else                    => :attachment
}

// Returns the only kind of record that a line with this tag can point to, if there's just one.
pub table Tag.points_to(self) -> Kind? {
  :famc or :fams                   => :family
  :husb or :wife or :chil or :asso => :person
  else                             => none
}

pub fn Tag.spelling(self) -> Text { @name.upper_ascii() }

pub fn Tag.joins_family(self) -> Bool { self is :famc | :fams | :husb | :wife | :chil }

pub fn Tag.is_continuation(self) -> Bool { self is :cont | :conc }

// Leaves out what may be dated before a birth or after a death, such as a will, a church ordinance,
// a general event or the record's last change.
pub table Tag.event(self) -> Event? {
  :birt                            => :birth
  :chr or :bapm or :bles or :adop or :barm or :basm or :chra or :conf or :fcom => :in_life
  :ordn or :grad or :educ or :occu or :resi or :cens or :emig or :immi or :natu or :reti => :in_life
  :enga or :marb or :marc or :marl or :mars or :marr or :div or :divf or :anul => :marriage
  :deat or :buri or :crem or :prob => :death
  else                             => none
}
