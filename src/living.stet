// Decides who may still be alive.
import ./dates { Day }
import ./evidence { Evidence, event_dated_by, is_called_alive, mentions_death, outlives_a_death }
import ./gedcom { Record, is_marked }
import ./history { is_possible }
import ./relatives
import ./tree { Links, Tree }
import ./years { Years }

const longest_life = 120

// The year is the latest in which the person could have been born.
pub type Verdict = died | too_old(Int) | may_be_living | marked

pub fn Verdict.is_withheld(self) -> Bool { self is :may_be_living | :marked }

fn judge(has_died: Bool, born: Years, this_year: Int) -> Verdict {
  if has_died { return :died }
  if born.latest is some(year) and year + longest_life < this_year { return :too_old(year) }
  :may_be_living
}

fn judge_by_dates(links: [Links], own: [Evidence], this_year: Int) -> List<Verdict> {
  claim result.size == own.size
  claim every id, person in own { (result[id] == :died) == person.has_died }

  // Nobody is taken for dead by their age unless they'd be over 120.
  claim every id, born in relatives.estimate_births(links, own) {
    if result[id] is :too_old(_) { born.latest is some(year) and this_year - year > 120 }
  }

  // No relative's date, however wrong, can show someone whose own dates make them young enough.
  claim every id, person in own {
    if not person.has_died and person.born.earliest is some(year) and this_year - year <= 120 {
      result[id] == :may_be_living
    }
  }

  births = relatives.estimate_births(links, own)
  List.filled_by(own.size, id => judge(own[id].has_died, births[id], this_year))
}

pub spec fn looks_alive(person: Record, today: Day) -> Bool {
  is_called_alive(person) or (not mentions_death(person) and has_recent_date(person, today))
}

// The record has a birth in the last 120 years, or another event in the last 20.
spec fn has_recent_date(person: Record, today: Day) -> Bool {
  any line in person.lines {
    event_dated_by(person, line) is some(event)
      and dates.parse(line.value).first_year() is some(year)
      and today.year - year <= if event == :birth { 120 } else { 20 }
  }
}

// Returns a verdict for each record. A family's is for a partner in it who has no record.
pub fn judge_all(tree: Tree, today: Day) -> List<Verdict> {
  claim result.size == tree.records.size
  claim every id, record in tree.records { (result[id] == :marked) == is_marked(record.lines, 0) }

  claim every id, record in tree.records {
    (result[id] == :died)
      == (evidence.about_all(tree, today)[id].has_died and not is_marked(record.lines, 0))
  }

  claim every id, record in tree.records {
    if result[id] == :died { mentions_death(record) }
  }

  // A death that the person's own record contradicts never counts, even if its date can't be read.
  claim every id, record in tree.records {
    if outlives_a_death(record) { result[id] != :died }
  }

  claim every verdict in result {
    if verdict is :too_old(year) { today.year - year > 120 }
  }

  // Whatever else the tree says, nobody with a recent date in their own record is too old.
  claim every id, record in tree.records {
    if record.kind == :person and has_recent_date(record, today) { result[id] is not :too_old(_) }
  }

  // Nobody whom the tree calls alive, without a date, is shown.
  claim every id, record in tree.records {
    if record.kind == :person and is_called_alive(record) { result[id].is_withheld() }
  }

  // If the dates that were read are true, however few they are, then whoever is shown for their age
  // really would be over 120.
  claim every truth: List<Int> {
    if is_possible(truth, tree.links, evidence.about_all(tree, today)) {
      every id, verdict in result {
        if verdict is :too_old(_) { today.year - truth[id] > 120 }
      }
    }
  }

  var verdicts = judge_by_dates(tree.links, evidence.about_all(tree, today), today.year)
  for id, record in tree.records {
    if record.is_marked() { verdicts[id] = :marked }
  }

  verdicts
}
