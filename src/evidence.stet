// What a person's own events say about when they were born, and whether they have died.
import ./dates { Date, Day, Span }
import ./gedcom { Line, Record, RecordId }
import ./tags { Event }
import ./tree { Tree }
import ./years { Years, settle }

pub const youngest_parent = 12

pub data Evidence { born: Years = Years {}, has_died: Bool = false, died_by: Int? = none }

// Forgets the limits that have to be wrong, given when other dates put the birth.
pub fn Evidence.checked_against(self, estimate: Years) -> Evidence {
  latest = estimate.unless_too_early(@born.latest)
  Evidence { ..self, born: Years { ..@born, latest }, died_by: estimate.unless_too_early(@died_by) }
}

// The least and greatest age at an event. The greatest is only used to notice dates that conflict,
// which makes a person count as younger. So it's the greatest likely age, and not the greatest
// possible.
table ages_at(event: Event) -> (Int, Int) {
  :birth                         => (0, 0)
  :marriage                      => (12, 85)
  :in_life or :death or :general => (0, 100)
}

data Dated { event: Event, date: Date }

// A date with no end can make someone count as younger, but never as older.
fn Dated.without_end(self) -> Dated {
  Dated { ..self, date: :within(Span { first_year: @date.first_year() }) }
}

// This goes by the year as it's written, since a rough date's slack would hide a wrong century.
fn Dated.is_a_century_before(self, year: Int?) -> Bool {
  year is some(later) and @date.span().written_year() is some(written) and later - written >= 100
}

fn Dated.birth_clue(self) -> Years {
  // A general event can raise doubt, but can't show that anyone had been born.
  claim if @event == :general { result.latest is none }

  (youngest, oldest) = ages_at(@event)
  latest = if @event == :general { none } else { @date.span().latest_year() }
  Years { earliest: @date.first_year(), latest }.shifted(-oldest, -youngest)
}

fn birth_from(events: [Dated]) -> Years {
  claim every dated in events {
    if dated.date.first_year() is some(year) {
      result.earliest is some(born) and year - born <= if dated.event == :birth { 0 } else { 100 }
    }
  }

  newest = events.filter_map(dated => dated.date.first_year()).max()
  settle(events.map(dated => {
    believed = if dated.is_a_century_before(newest) { dated.without_end() } else { dated }
    believed.birth_clue()
  }))
}

pub spec fn mentions_death(person: Record) -> Bool {
  any line in person.lines { line.tag is :deat | :buri | :crem | :prob }
}

// The record has a DEAT N or a NO DEAT with no date.
pub spec fn is_called_alive(person: Record) -> Bool {
  any at, line in person.lines {
    line.level == 1
      and ((line.tag == :deat and line.says("N")) or (line.tag == :no and line.says("DEAT")))
      and every under in person.lines {
        if under.parent == at and under.tag == :date { under.says("") }
      }
  }
}

pub spec fn event_dated_by(record: Record, line: Line) -> Event? {
  if line.level == 2 and line.tag == :date and line.parent < record.lines.size {
    record.lines[line.parent].event()
  } else {
    none
  }
}

// A date that can't be read goes by its year.
spec fn is_before(death: Date, year: Int) -> Bool {
  match death {
    :unreadable(latest_year) => latest_year is some(written) and written < year
    :within(span) => span.latest_year() is some(died) and died < year
  }
}

// The record has a birth, a wedding or another event in life that's in a year after a death.
pub spec fn outlives_a_death(person: Record) -> Bool {
  any later in person.lines {
    event_dated_by(person, later) is some(:birth | :in_life | :marriage)
      and dates.parse(later.value).first_year() is some(year)
      and any line in person.lines {
        event_dated_by(person, line) == :death and is_before(dates.parse(line.value), year)
      }
  }
}

fn dated_events(record: Record) -> List<Dated> {
  claim every dated in result {
    if dated.event == :death { mentions_death(record) }
  }

  claim every line in record.lines {
    if event_dated_by(record, line) is some(event) {
      result.has(Dated { event, date: dates.parse(line.value) })
    }
  }

  record.lines.filter_map(line => {
    if line.level != 2 or line.tag != :date { return none }
    Dated { event: try record.lines[line.parent].event(), date: dates.parse(line.value) }
  })
}

// All but a marriage count as general, since even a census may be from after one partner's death.
fn family_events(family: Record) -> List<Dated> {
  claim every dated in result { dated.event != :death }

  dated_events(family)
    .map(dated => if dated.event == :marriage { dated } else { Dated { ..dated, event: :general } })
}

// Here a wedding only raises doubt, since the other partner's dates may show that it's wrong.
fn events_with_partners(tree: Tree, person: RecordId) -> List<Dated> {
  claim every dated in result { dated.event != :death }

  tree.links[person].as_partner
    .flat_map(family => family_events(tree.records[family]))
    .map(dated => dated.without_end())
}

// Returns an item for each record. A family's marriage says when its partners were born.
pub fn about_all(tree: Tree, today: Day) -> List<Evidence> {
  lived_until = years_lived_until(tree)
  List.filled_by(tree.records.size, id => match tree.records[id].kind {
    :person => about_person(tree, id, lived_until[id], today)
    :family => Evidence { born: birth_from(family_events(tree.records[id])) }
    else => Evidence {}
  })
}

fn about_person(tree: Tree, person: RecordId, lived_until: Int?, today: Day) -> Evidence {
  claim if result.has_died { mentions_death(tree.records[person]) }

  claim if outlives_a_death(tree.records[person]) { not result.has_died }

  claim if is_called_alive(tree.records[person]) {
    not result.has_died and result.born.earliest is some(born) and today.year - born <= 100
  }

  // No date in the record is overlooked.
  claim every line in tree.records[person].lines {
    if not result.has_died
        and event_dated_by(tree.records[person], line) is some(event)
        and dates.parse(line.value).first_year() is some(year) {
      result.born.earliest is some(born) and year - born <= if event == :birth { 0 } else { 100 }
    }
  }

  record = tree.records[person]
  events = dated_events(record) + events_with_partners(tree, person)
  if has_undated_denial(record) {
    return with_death_canceled(events + [Dated.still_alive(today)])
  }

  if death_says(record, "N") or has_impossible_death(events, lived_until, today) {
    return with_death_canceled(events)
  }

  deaths = events.filter(dated => dated.event == :death).map(dated => dated.date.span())
  has_died = death_says(record, "Y") or deaths.any(span => is_surely_past(span, today))
  died_by = deaths.filter_map(span => span.latest_year()).max()
  in_lifetime = events.filter(dated => not (has_died and dated.is_posthumous(died_by)))
  Evidence { born: birth_from(in_lifetime), has_died, died_by }
}

// Being called alive counts as an event in this year of the person's life. Like any recent event,
// that casts doubt on an old birth, which then shows neither them nor their relatives.
fn Dated.still_alive(today: Day) -> Dated {
  Dated { event: :in_life, date: :within(Span { first_year: today.year }) }
}

// The dates of a canceled death show nobody, but they can still raise doubt about the birth.
fn with_death_canceled(events: [Dated]) -> Evidence {
  doubted = events.map(dated => if dated.event == :death { dated.without_end() } else { dated })
  Evidence { born: birth_from(doubted) }
}

// A memorial says nothing about when someone was born.
fn Dated.is_posthumous(self, died_by: Int?) -> Bool {
  @event == :general and died_by is some(died) and @date.first_year() is some(year) and died < year
}

// Returns the earliest year in which each person can have died, going by their relatives' births.
// That's no sooner than a parent could have had them, or than the year before a child was born.
fn years_lived_until(tree: Tree) -> List<Int?> {
  births = tree.records.map(record => stated_birth(record))
  var years = List<Int?>.filled(births.size, none)
  for family in tree.links {
    children = family.all_children()
    conceived = latest_of(children.map(child => births[child])).map(year => year - 1)
    for parent in family.partners { years[parent] = latest_of([years[parent], conceived]) }

    born =
      latest_of(family.partners.map(parent => births[parent])).map(year => year + youngest_parent)
    for child in children { years[child] = latest_of([years[child], born]) }
  }

  years
}

fn stated_birth(person: Record) -> Int? {
  births = dated_events(person).filter(dated => dated.event == :birth)
  latest_of(births.map(dated => dated.date.first_year()))
}

fn latest_of(years: [Int?]) -> Int? { years.filter_map(year => year).max() }

// A DEAT line with nothing in it isn't evidence, since some programs write one for everybody.
fn death_says(person: Record, word: Str) -> Bool {
  person.lines.any(line => line.level == 1 and line.tag == :deat and line.says(word))
}

// A DEAT N or a NO DEAT with no date says that the person hasn't died as of this year.
fn has_undated_denial(person: Record) -> Bool {
  claim if is_called_alive(person) { result }

  for at, line in person.lines {
    is_denial = (line.tag == :deat and line.says("N")) or (line.tag == :no and line.says("DEAT"))
    if line.level != 1 or not is_denial { continue }
    if person.lines_under(at).all(under => under.tag != :date or under.says("")) { return true }
  }

  false
}

fn has_impossible_death(events: [Dated], lived_until: Int?, today: Day) -> Bool {
  claim every death in events {
    every later in events {
      if death.event == :death
          and later.event is :birth | :in_life | :marriage
          and later.date.first_year() is some(year)
          and is_before(death.date, year) {
        result
      }
    }
  }

  years_alive = events
    .filter(dated => dated.event is not :death | :general)
    .filter_map(dated => dated.date.first_year())
  last_seen = latest_of([years_alive.max(), lived_until])
  events.any(dated => dated.event == :death and is_impossible_death(dated.date, last_seen, today))
}

fn is_impossible_death(death: Date, last_seen: Int?, today: Day) -> Bool {
  if death.first_year() is some(year) and year > today.year { return true }
  death.apparent_latest_year() is some(died) and last_seen is some(seen) and died < seen
}

// An estimated death is only someone's guess at a life's length.
fn is_surely_past(death: Span, today: Day) -> Bool {
  death.accuracy != :estimated and death.last_day is some(day) and day <= today
}
