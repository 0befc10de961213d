// The GEDCOM tags that the program acts on. Lines with any other tag are carried along unread.

pub type Tag =
  // Records
  | head
  | trlr
  | indi
  | fam
  | sour
  | repo
  | subm
  | subn
  // The header
  | gedc
  | char
  | lang
  | dest
  | plac
  | schma
  | vers
  | form
  | tag
  // Links
  | famc
  | fams
  | husb
  | wife
  | chil
  | asso
  | pedi
  | stat
  | frel
  | mrel
  // Events
  | birt
  | chr
  | bapm
  | bles
  | adop
  | barm
  | basm
  | chra
  | conf
  | fcom
  | ordn
  | grad
  | educ
  | occu
  | resi
  | cens
  | emig
  | immi
  | natu
  | reti
  | enga
  | marb
  | marc
  | marl
  | mars
  | marr
  | div
  | divf
  | anul
  | deat
  | buri
  | crem
  | prob
  // What has a date, but didn't happen in anyone's life
  | chan
  | crea
  | todo
  | note
  | obje
  | no
  | bapl
  | conl
  | endl
  | inil
  | slgc
  | slgs
  // Details
  | date
  | resn
  | file
  // What identifies a source
  | titl
  | auth
  | publ
  | abbr
  | caln
  // Text
  | name
  | givn
  | surn
  | snote
  | cont
  | conc
  | other

// An attachment is a note, a picture or a record of some program's own kind.
pub type Kind = person | family | source | repository | attachment | about_the_file

// A general event may be from before a birth or after a death, as an obituary is.
pub type Event = birth | in_life | marriage | death | general

// Ignores case, so that a person's record can't pass for some other kind. _FREL and _MREL aren't
// in the standard, but are how several programs mark a step child. Nor are _CREA and _TODO.
pub fn Tag.parse(spelling: [u8]) -> Tag {
  match spelling.lower_ascii().utf8_lossy()[..] {
    "_frel" => :frel
    "_mrel" => :mrel
    "_crea" => :crea
    "_todo" => :todo
    name => Tag.from_name(name) else :other
  }
}

pub table Tag.record_kind(self) -> Kind {
  :indi                   => :person
  :fam                    => :family
  :sour                   => :source
  :repo                   => :repository
  :head or :subm or :subn => :about_the_file
  else                    => :attachment
}

// Returns the only kind of record that a line with this tag can point to, if there's just one.
pub table Tag.points_to(self) -> Kind? {
  :famc or :fams                   => :family
  :husb or :wife or :chil or :asso => :person
  else                             => none
}

pub fn Tag.spelling(self) -> Text { @name.upper_ascii() }

pub fn Tag.joins_family(self) -> Bool { self is :famc | :fams | :husb | :wife | :chil }

// SNOTE is GEDCOM 7's tag for a note that's a record of its own.
pub fn Tag.is_note(self) -> Bool { self is :note | :snote }

pub fn Tag.is_continuation(self) -> Bool { self is :cont | :conc }

// A tag that isn't known counts as a general event, since programs make up their own. What's left
// out is the researcher's work, and the ordinances that are performed for the long dead.
pub table Tag.event(self) -> Event? {
  :birt                            => :birth
  :chr or :bapm or :bles or :adop or :barm or :basm or :chra or :conf or :fcom => :in_life
  :ordn or :grad or :educ or :occu or :resi or :cens or :emig or :immi or :natu or :reti => :in_life
  :enga or :marb or :marc or :marl or :mars or :marr or :div or :divf or :anul => :marriage
  :deat or :buri or :crem or :prob => :death
  :chan or :crea or :todo or :note or :obje or :sour or :no => none
  :bapl or :conl or :endl or :inil or :slgc or :slgs => none
  else                             => :general
}

claim every tag: Tag { (tag.event() == :birth) == (tag == :birt) }
