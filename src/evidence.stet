// What a person's own events say about when they were born, and whether they have died.
import ./dates { Day, Span }
import ./gedcom { Record, RecordId }
import ./tags { Event }
import ./tree { Tree }
import ./years { Years, settle }

pub data Evidence { born: Years = Years {}, has_died: Bool = false, died_by: Int? = none }

// The least and greatest age at an event. The greatest is only used to notice dates that conflict,
// which makes a person count as younger. So it's the greatest likely age, and not the greatest
// possible.
table ages_at(event: Event) -> (Int, Int) {
  :birth             => (0, 0)
  :marriage          => (12, 85)
  :in_life or :death => (0, 100)
}

data Dated { event: Event, span: Span }

fn Dated.birth_clue(self) -> Years {
  (youngest, oldest) = ages_at(@event)
  Years { earliest: @span.first_year, latest: @span.latest_year() }.shifted(-oldest, -youngest)
}

fn dated_events(record: Record) -> List<Dated> {
  record.lines.filter_map(line => {
    if line.level != 2 or line.tag != :date { return none }
    Dated { event: try record.lines[line.parent].tag.event(), span: dates.parse(line.value) }
  })
}

// A family's other events, such as a census, may be from after one partner's death.
fn marriages(family: Record) -> List<Dated> {
  dated_events(family).filter(dated => dated.event == :marriage)
}

// A family's marriage says when its partners were born.
pub fn about(tree: Tree, id: RecordId, today: Day) -> Evidence {
  match tree.records[id].kind {
    :person => about_person(tree, id, today)
    :family => Evidence {
      born: settle(marriages(tree.records[id]).map(dated => dated.birth_clue())),
    }
    else => Evidence {}
  }
}

fn about_person(tree: Tree, person: RecordId, today: Day) -> Evidence {
  record = tree.records[person]
  events = dated_events(record)
    + tree.links[person].as_partner.flat_map(family => marriages(tree.records[family]))
  life = events.filter(dated => dated.event != :death)
  deaths = events.filter(dated => dated.event == :death).map(dated => dated.span)

  years_alive = life.filter_map(dated => dated.span.first_year) + years_of_conception(tree, person)
  last_seen = years_alive.max()
  if death_says(record, "N") or deaths.any(span => is_impossible_death(span, last_seen, today)) {
    return Evidence { born: settle(life.map(dated => dated.birth_clue())) }
  }

  Evidence {
    born: settle(events.map(dated => dated.birth_clue())),
    has_died: death_says(record, "Y") or deaths.any(span => is_surely_past(span, today)),
    died_by: deaths.filter_map(span => span.latest_year()).max(),
  }
}

// A parent was alive in the year before each child's birth.
fn years_of_conception(tree: Tree, parent: RecordId) -> List<Int> {
  tree.links[parent].as_partner
    .flat_map(family => tree.links[family].children_by_birth())
    .flat_map(child => dated_events(tree.records[child]))
    .filter(dated => dated.event == :birth)
    .filter_map(dated => dated.span.first_year.map(year => year - 1))
}

// A DEAT line with nothing in it isn't evidence, since some programs write one for everybody.
fn death_says(person: Record, word: Str) -> Bool {
  person.lines.any(line => line.level == 1 and line.tag == :deat and line.says(word))
}

fn is_impossible_death(death: Span, last_seen: Int?, today: Day) -> Bool {
  if death.first_year is some(year) and year > today.year { return true }
  death.latest_year() is some(died) and last_seen is some(seen) and died < seen
}

// An estimated death is only someone's guess at a life's length.
fn is_surely_past(death: Span, today: Day) -> Bool {
  death.accuracy != :estimated and death.last_day is some(day) and day <= today
}
