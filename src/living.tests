import ./gedcom
import ./samples { file_of, test_day }

// Judges @P@, whose record has these lines. More records may follow them.
fn verdict(lines: Str) -> Verdict {
  input = file_of("0 @P@ INDI|{lines}")
  judge_all(Tree.new(gedcom.parse(input).records), test_day)[1]
}

test "with no dates, a person may be living" {
  expect verdict(each("1 NAME Ann", "1 BIRT|2 DATE 12 MAR 85", "1 BIRT|2 DATE AFT 1700"))
    == :may_be_living
}

test "a date that doesn't fit its calendar shows nobody" {
  date = each(
    "@#DHEBREW@ 1 TSH 750",
    "@#DHEBREW@ 12 MAR 1985",
    "@#DHEBREW@ AFT 5660",
    "@#DFRENCH R@ 12 MAR 85",
    "Victoria 1985 BC",
  )
  expect verdict("1 BIRT|2 DATE {date}") == :may_be_living
}

test "someone is too old once they would surely be over 120" {
  expect verdict("1 BIRT|2 DATE 1906") == :too_old(1906)
  expect verdict("1 BIRT|2 DATE 1 JAN 1907") == :may_be_living
  expect verdict("1 BIRT|2 DATE ABT 1900") == :may_be_living
  expect verdict("1 BIRT|2 DATE BET 1850 AND 1950") == :may_be_living
}

test "other events in a life limit the year of birth" {
  expect verdict(each("1 CHR|2 DATE 1900", "1 CENS|2 DATE 1900")) == :too_old(1900)
  expect verdict("0 @F@ FAM|1 WIFE @P@|1 MARR|2 DATE 1915") == :too_old(1903)
  expect verdict("1 DEAT|2 DATE EST 1880") == :too_old(1900)
}

test "a date that isn't about the person's life is ignored" {
  expect verdict(each("1 EVEN|2 DATE 1800", "1 BIRT|2 SOUR Book|3 DATA|4 DATE 1800"))
    == :may_be_living
  expect verdict("1 BIRT|2 DATE 1800|1 CHAN|2 DATE 2020|1 BAPL|2 DATE 1990") == :too_old(1800)
}

test "a death counts if it's stated, or has a date that's past" {
  death = each(
    "1 DEAT Y",
    "1 DEAT|2 DATE 6 JAN 2027",
    "1 DEAT|2 DATE ABT 2025",
    "1 BURI|2 DATE BEF 2001",
    "1 CREM|2 DATE 1980",
  )
  expect verdict("1 BIRT|2 DATE 1980|{death}") == :died
}

test "a doubtful death doesn't count" {
  death = each(
    "1 DEAT",
    "1 BURI|2 PLAC A plot bought in advance",
    "1 DEAT N|2 DATE 2000",
    "1 DEAT|2 DATE 7 JAN 2027",
    "1 DEAT Y|2 DATE 2080",
    "1 DEAT|2 DATE AFT 2000",
    "1 DEAT|2 DATE EST 2000",
    "1 DEAT|2 DATE BET 1980 AND 2090",
    "1 DEAT Y|2 DATE 1890",
    "1 DEAT|2 DATE 2000|1 RESI|2 DATE FROM 1990 TO 2020",
    "1 DEAT|2 DATE 2000|0 @F@ FAM|1 HUSB @P@|1 MARR|2 DATE 2010",
  )
  expect verdict("1 BIRT|2 DATE 1980|{death}") == :may_be_living
}

test "a death that's denied or isn't believed still casts doubt on a birth" {
  death = each(
    "1 DEAT N|2 DATE AFT 2020",
    "1 DEAT|2 DATE EST 2075",
    "1 DEAT|2 DATE AFT 2020|1 BURI|2 DATE 1800",
    "1 NO DEAT|2 DATE TO 2020",
  )
  expect verdict("1 BIRT|2 DATE 1885|{death}") == :may_be_living
}

test "only a denial of death that has no date of its own withholds the long dead" {
  denial = "1 BIRT|2 DATE 1800|1 {each("DEAT N", "NO DEAT")}"
  expect verdict("{denial}|2 DATE {each("TO 1850", "unknown")}") == :too_old(1800)
  expect verdict("{denial}|{each("2 DATE", "2 SOUR Book|3 DATE 1850", "1 DEAT|2 DATE 1850")}")
    == :may_be_living
  expect verdict("1 BIRT|2 DATE 1800|{each("1 NO MARR", "1 DEAT", "1 EVEN|2 DEAT N")}")
    == :too_old(1800)
}

test "a mistyped birth is outweighed by a later event" {
  later = each(
    "1 BIRT|2 DATE 1985",
    "1 BIRT|2 DATE 1985-03-12",
    "1 GRAD|2 DATE 2003",
    "0 @F@ FAM|1 HUSB @P@|1 MARR|2 DATE 2010",
  )
  expect verdict("1 BIRT|2 DATE 1885|{later}").is_withheld()
}

test "a christening casts doubt on a birth that's a century before it" {
  expect verdict("1 BIRT|2 DATE 2 MAR 1885|1 CHR|2 DATE 9 MAY 1985") == :may_be_living
}

test "any date that's typed a century early is given away by any event after it" {
  tags = ["BIRT", "CHR", "RESI", "MARR", "EVEN"]
  mistyped = "1 {each(tags)}|2 DATE {each("", "ABT", "EST", "BEF", "JULIAN", "BET 1870 AND")} 1880"
  later = each(tags)
  for year in 1980..=2026 {
    expect verdict("{mistyped}|1 {later}|2 DATE {year}") == :may_be_living
  }
}

// Each of these is followed by its date.
fn each_general_event() -> Str {
  each(
    "1 EVEN",
    "1 FACT",
    "1 WILL",
    "1 TITL Dr",
    "1 _MILT",
    "0 @G@ FAM|1 HUSB @P@|1 EVEN",
    "0 @G@ FAM|1 HUSB @P@|1 CENS",
  )
}

test "being 100 or more at an event of any kind casts doubt on a birth" {
  event = each_general_event()
  expect verdict("1 BIRT|2 DATE 1890|{event}|2 DATE 1989") == :too_old(1890)
  expect verdict("1 BIRT|2 DATE 1890|{event}|2 DATE {each(1990, 1991, 2010)}") == :may_be_living
}

test "a general event neither proves a birth nor cancels a death" {
  event = each_general_event()
  expect verdict("{event}|2 DATE 1800") == :may_be_living
  expect verdict("1 DEAT|2 DATE 1950|{event}|2 DATE 2010") == :died
  expect verdict("1 DEAT|2 DATE EST 1880|{event}|2 DATE 2010") == :may_be_living
}

test "research and ordinances aren't events" {
  for tag in "CHAN CREA _CREA _TODO NOTE OBJE SOUR NO BAPL CONL ENDL INIL SLGC SLGS".words() {
    expect verdict("1 BIRT|2 DATE 1890|1 {tag}|2 DATE 2010") == :too_old(1890)
  }
}

test "a record that's marked as private is withheld, even after a death" {
  expect verdict("1 DEAT Y|1 RESN {each("privacy", "LOCKED, CONFIDENTIAL")}") == :marked
  expect verdict("1 DEAT Y|1 RESN locked") == :died
}

// Each of these is a record for @R@, and the families that make them @P@'s relative.
const father = "0 @F@ FAM|1 HUSB @R@|1 CHIL @P@|0 @R@ INDI"
const daughter = "0 @F@ FAM|1 HUSB @P@|1 CHIL @R@|0 @R@ INDI"
const wife = "0 @F@ FAM|1 HUSB @P@|1 WIFE @R@|0 @R@ INDI"
const sister = "0 @F@ FAM|1 CHIL @P@|1 CHIL @R@|0 @R@ INDI"

const grandfather =
  "0 @F@ FAM|1 HUSB @M@|1 CHIL @P@|0 @M@ INDI|0 @G@ FAM|1 HUSB @R@|1 CHIL @M@|0 @R@ INDI"

test "a close relative's birth can settle it, but only by a wide margin" {
  (relative, year) =
    each((father, 1826), (daughter, 1918), (wife, 1826), (sister, 1846), (grandfather, 1746))
  expect verdict("{relative}|1 BIRT|2 DATE {year}") == :too_old(1906)
  expect verdict("{relative}|1 BIRT|2 DATE {year + 1}") == :may_be_living
}

test "nobody is born more than a year after a parent's death" {
  expect verdict("{father}|1 DEAT|2 DATE 1905") == :too_old(1906)
  expect verdict("{father}|1 DEAT|2 DATE 1906") == :may_be_living
}

test "a child who was born long after a death casts doubt on it" {
  expect verdict("1 DEAT|2 DATE 1990|{daughter}|1 BIRT|2 DATE 1991") == :died
  expect verdict("1 DEAT|2 DATE 1990|{daughter}|1 BIRT|2 DATE 1992") == :may_be_living
}

test "a parent who was born long after a death casts doubt on it" {
  expect verdict("1 DEAT|2 DATE 1890|{father}|1 BIRT|2 DATE 1960") == :may_be_living
}

// Each of these has its year where the * is.
fn each_unreadable_date() -> Str {
  each("*-05-03", "3/5/*", "MAY 3, *", "3 MAI *", "(*)", "(1850 or *)", "BET * AND 1850", "AFT *?")
}

test "a death whose date can't be read is canceled just when one in its year is" {
  death = "1 DEAT Y|1 {each("DEAT", "BURI", "CREM", "PROB")}|2 DATE"
  date = each_unreadable_date()
  other = each(
    "1 BIRT",
    "1 RESI",
    "1 EVEN",
    "1 BURI",
    "0 @F@ FAM|1 HUSB @P@|1 MARR",
    "{father}|1 BIRT",
    "{daughter}|1 BIRT",
  )
  for year in [1989, 1990, 1991, 2001, 2002, 2027, 2028] {
    expect verdict("{death} {date.replace("*", "{year}")}|{other}|2 DATE 1990")
      == verdict("{death} {year}|{other}|2 DATE 1990")
  }
}

test "a death whose date can't be read shows neither the person nor their child" {
  death = "1 DEAT|2 DATE {each_unreadable_date().replace("*", "1860")}"
  expect verdict(each("{death}", "{father}|{death}")) == :may_be_living
}

test "a death that's after some year isn't canceled by a later one" {
  expect verdict("1 DEAT Y|2 DATE AFT 1990|1 RESI|2 DATE 2000") == :died
}

test "a memorial to someone long dead doesn't revive their children" {
  expect verdict("{father}|1 DEAT|2 DATE 1850|1 EVEN Plaque|2 DATE 2010") == :too_old(1851)
}

test "a relative's death doesn't make anyone else dead" {
  expect verdict("{each(father, daughter, wife, sister)}|1 DEAT Y") == :may_be_living
}

test "a parent who isn't one by birth may be any age" {
  expect verdict("{daughter}|1 FAMC @F@|2 PEDI foster|1 BIRT|2 DATE 1900") == :may_be_living
}

test "an adoption that's only recorded as an event doesn't show the parent" {
  expect verdict("{daughter}|1 ADOP|2 FAMC @F@|1 BIRT|2 DATE 1918") == :may_be_living
}

test "an adoptive parent casts doubt on a mistyped birth" {
  expect verdict("1 BIRT|2 DATE 1890|1 FAMC @F@|2 PEDI adopted|{father}|1 BIRT|2 DATE 1960")
    == :may_be_living
}

// Each of these says that a child isn't, or may not be, @F@'s by birth.
fn each_other_link() -> Str {
  each(
    "1 FAMC @F@|2 PEDI adopted",
    "1 FAMC @F@|2 PEDI foster",
    "1 FAMC @F@|2 _FREL Step",
    "1 FAMC @F@|2 _MREL Unknown",
    "1 FAMC @F@|2 STAT challenged",
    "1 FAMC @F@|2 STAT disproven",
    "1 FAMC @F@|2 ADOP",
    "1 ADOP|2 FAMC @F@",
    "1 ADOP Y",
  )
}

// Each of these makes @R@ a close relative of @P@'s by such a link, and ends in @R@'s record.
fn each_relative_not_by_birth() -> Text {
  link = each_other_link()
  each("{link}|{father}", "{daughter}|{link}", "{link}|{sister}", "{sister}|{link}")
}

test "a link that may not be by birth shows nobody" {
  expect verdict("{each_relative_not_by_birth()}|1 {each("BIRT", "DEAT")}|2 DATE 1800")
    == :may_be_living
}

test "a young parent or child casts doubt on a death, whatever the link" {
  link = each_other_link()
  relative = each("{link}|{father}", "{daughter}|{link}")
  expect verdict("1 DEAT|2 DATE 1890|{relative}|1 BIRT|2 DATE 1960") == :may_be_living
}

test "a young relative casts doubt on a mistyped birth, whatever the link" {
  relative = each_relative_not_by_birth()
  expect verdict("1 BIRT|2 DATE 1885|{relative}|1 BIRT|2 DATE 1960") == :may_be_living
  expect verdict("1 BIRT|2 DATE 1885|{relative}|1 BIRT|2 DATE 1935") == :too_old(1885)
}

test "an old relative doesn't outweigh a person's own recent birth" {
  expect verdict("1 BIRT|2 DATE 1950|{each(father, daughter, wife, sister)}|1 BIRT|2 DATE 1750")
    == :may_be_living
}

test "a young relative casts doubt on a mistyped birth" {
  relative = each(father, daughter, wife, sister)
  expect verdict("1 BIRT|2 DATE 1885|{relative}|1 BIRT|2 DATE 1960") == :may_be_living
}

test "a mistake that's been found doesn't show the mistyped person's parent" {
  grandchild = "0 @G@ FAM|1 WIFE @R@|1 CHIL @C@|0 @C@ INDI|1 BIRT|2 DATE 1985"
  expect verdict("{daughter}|1 BIRT|2 DATE 1860|{grandchild}") == :may_be_living
}

test "a mistake that's been found doesn't show the mistyped person's grandparent" {
  grandson = "{daughter}|0 @G@ FAM|1 WIFE @R@|1 CHIL @C@|0 @C@ INDI|1 BIRT|2 DATE 1890"
  his_baby = "0 @H@ FAM|1 HUSB @C@|1 CHIL @B@|0 @B@ INDI|1 BIRT|2 DATE 2020"
  expect verdict("{grandson}|{his_baby}") == :may_be_living
}

test "a wedding that's before one partner's birth doesn't show the other" {
  expect verdict("0 @F@ FAM|1 HUSB @R@|1 WIFE @P@|1 MARR|2 DATE 1915|0 @R@ INDI|1 BIRT|2 DATE 1950")
    == :may_be_living
}

test "a conflict among long-dead people doesn't revive them" {
  expect verdict("1 BIRT|2 DATE 1650|{daughter}|1 BIRT|2 DATE 1780") == :too_old(1768)
}

// @P@ is this many generations above someone who was born in 1990, and nobody between has a date.
fn verdict_on_ancestor(generations: Int) -> Verdict {
  var lines = "1 FAMS @F{generations}@|0 @I0@ INDI|1 BIRT|2 DATE 1990"
  for n in 1..=generations {
    lines.add("|0 @F{n}@ FAM|1 CHIL @I{n - 1}@|0 @I{n}@ INDI|1 FAMS @F{n}@")
  }

  verdict(lines)
}

test "a distant enough ancestor needs no dates" {
  expect verdict_on_ancestor(6) == :may_be_living
  expect verdict_on_ancestor(7) == :too_old(1906)
}

test "someone who's their own ancestor doesn't grow older and older" {
  expect verdict("1 BIRT|2 DATE BEF 1990|0 @F@ FAM|1 HUSB @P@|1 CHIL @P@") == :may_be_living
}

// The tests below make up a true history, and write down only some of it. Its gaps and its rough
// dates go right up to the limits in NOTES.md.

table Gap          | years: Int {
  most_older       | -80
  older            | -60
  a_little_older   | -12
  twin             | 0
  a_little_younger | 12
  younger          | 60
  most_younger     | 80
}

type Role = parent | child | partner | sibling
type Recorded = nothing | birth | about | estimated | before | after | baptism | wedding | death
data Addition { to: u8, role: Role, gap: Gap, recorded: Recorded }

data Person { born: Int, recorded: Recorded }
data Family { partners: List<Int> = [], children: List<Int> = [] }
data History { people: List<Person>, families: List<Family> = [] }

fn History.is_possible(self) -> Bool {
  @families.all(family => {
    parents = family.partners.map(n => @people[n].born)
    children = family.children.map(n => @people[n].born)
    parents.all(a => parents.all(b => b - a <= 80) and children.all(b => 12 <= b - a <= 80))
      and children.all(a => children.all(b => b - a <= 60))
  }) and @people.all(person => person.born <= 2014)
}

// Adds a relative of someone who's already there, in one of their families if they have one.
fn History.plus(self, addition: Addition) -> History {
  var next = self
  known = Int(addition.to) % @people.size
  is_child = addition.role is :parent | :sibling
  at = @families.find_where(family => if is_child {
    family.children.has(known)
  } else {
    family.partners.has(known)
  })

  if at is none {
    next.families.push(
      if is_child { Family { children: [known] } } else { Family { partners: [known] } }
    )
  }

  edit family = next.families[at else @families.size]
  edit place = if addition.role is :parent | :partner { family.partners } else { family.children }
  place.push(@people.size)
  next.people.push(Person {
    born: @people[known].born + addition.gap.years,
    recorded: addition.recorded,
  })

  next
}

// Everything happens as early as it can, so that everyone looks as old as possible.
fn History.events_of(self, n: Int) -> Text {
  born = @people[n].born
  children = @families.filter(family => family.partners.has(n)).flat_map(family => family.children)
  match @people[n].recorded {
    :nothing => "1 SEX F"
    :birth => "1 BIRT|2 DATE {born}"
    :about => "1 BIRT|2 DATE ABT {born - 10}"
    :estimated => "1 BIRT|2 DATE EST {born - 20}"
    :before => "1 BIRT|2 DATE BEF DEC {born}"
    :after => "1 BIRT|2 DATE AFT {born - 100}"
    :baptism => "1 BAPM|2 DATE {born}"
    :wedding => "1 MARR|2 DATE {born + 12}"
    :death => "1 DEAT|2 DATE {children.map(child => @people[child].born - 1).max() else born}"
  }
}

// Adds `lines_to_add` to the record that begins with the line `under`.
fn History.verdicts(self, under: Str = "0 @I0@ INDI", lines_to_add: Str = "") -> List<Verdict> {
  var lines = List.filled_by(@people.size, n => "0 @I{n}@ INDI|{@events_of(n)}")
  for n, family in @families {
    lines.push("0 @F{n}@ FAM")
    lines.append(family.partners.map(person => "1 WIFE @I{person}@"))
    lines.append(family.children.map(person => "1 CHIL @I{person}@"))
  }

  at = lines.find_where(line => line.starts_with(under)) else panic("the history has that record")
  lines[at].add("|{lines_to_add}")
  input = file_of(lines.join("|"))
  copy judge_all(Tree.new(gedcom.parse(input).records), test_day)[1..]
}

test "relatives' true dates never show someone who's undated and could be alive" (
  additions: [Addition; 24],
) {
  // The first person is as old as anyone living can be, or just too old.
  var history = History { people: [Person { born: each(1907, 1906), recorded: :nothing }] }
  for addition in additions {
    larger = history.plus(addition)
    if not larger.is_possible() { continue }
    history = larger
    verdicts = history.verdicts()
    for n, person in history.people {
      expect (verdicts[n] == :died) == (person.recorded == :death)
      if person.born >= 1907 and person.recorded != :death { expect verdicts[n] == :may_be_living }
      if verdicts[n] is :too_old(year) { expect person.born <= year }
    }
  }
}

// Starts from one recorded birth, and makes those of the additions that are possible.
fn History.around(born: Int, additions: [Addition]) -> History {
  var history = History { people: [Person { born, recorded: :birth }] }
  for addition in additions {
    larger = history.plus(addition)
    if larger.is_possible() { history = larger }
  }

  history
}

fn History.expect_living_withheld(self, verdicts: [Verdict]) {
  for n, person in @people {
    if person.born >= 1907 and person.recorded != :death { expect verdicts[n] == :may_be_living }
  }
}

test "a wrong date that's found out shows nobody who could be alive" (additions: [Addition; 24]) {
  history = History.around(each(1907, 1960), additions)
  for n, person in history.people {
    for year in [person.born - 30, person.born - 100] {
      verdicts = history.verdicts("0 @I{n}@ INDI", "1 BIRT|2 DATE {year}")
      if year < 1907 and verdicts[n] == :may_be_living { history.expect_living_withheld(verdicts) }

      if person.recorded == :birth
          and history.families.find_where(family => family.partners.has(n)) is some(at) {
        history.expect_living_withheld(history.verdicts("0 @F{at}@ FAM", "1 MARR|2 DATE {year}"))
      }
    }
  }
}

// Returns the year that the date of their birth begins in, as it's written.
fn Person.written_birth(self) -> Int? {
  match @recorded {
    :birth => @born
    :about => @born - 10
    :estimated => @born - 20
    :after => @born - 100
    else => none
  }
}

// Returns the latest year that the record of this person, a parent or a child has them reach.
fn History.last_known_year(self, n: Int) -> Int? {
  var years = List<Int>()
  if @people[n].recorded is :birth | :baptism { years.push(@people[n].born) }
  for family in @families {
    for other, person in @people {
      born = person.written_birth() else continue
      if family.partners.has(n) and family.children.has(other) { years.push(born - 1) }
      if family.children.has(n) and family.partners.has(other) { years.push(born + 12) }
    }
  }

  years.max()
}

test "a death is believed just if it's no earlier than the births around it allow" (
  additions: [Addition; 24],
) {
  history = History.around(1960, additions)
  for n, person in history.people {
    if person.recorded is not :nothing | :birth | :baptism { continue }
    year = history.last_known_year(n) else continue
    expect history.verdicts("0 @I{n}@ INDI", "1 DEAT|2 DATE {year}")[n] == :died
    expect history.verdicts("0 @I{n}@ INDI", "1 DEAT|2 DATE {year - 1}")[n] != :died
    expect history.verdicts("0 @I{n}@ INDI", "1 DEAT Y|2 DATE {year}-05-03")[n] == :died
    expect history.verdicts("0 @I{n}@ INDI", "1 DEAT Y|2 DATE {year - 1}-05-03")[n] != :died
  }
}

test "anyone who's called alive is withheld, and counts as not having died this year" (
  additions: [Addition; 24],
) {
  history = History.around(each(1700, 1885), additions)
  denial = each("1 DEAT N", "1 NO DEAT")
  for n in 0..history.people.size {
    verdicts = history.verdicts("0 @I{n}@ INDI", denial)
    expect verdicts[n] == :may_be_living
    expect verdicts == history.verdicts("0 @I{n}@ INDI", "1 DEAT N|2 DATE {test_day.year}")
  }
}
