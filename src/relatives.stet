// Estimates births from the dates of close relatives.
import ./evidence { Evidence, youngest_parent }
import ./gedcom { RecordId }
import ./history { allow_all, allows, fits_children, fits_partners, is_in_order, is_possible }
import ./tree { Links }
import ./years { Years, settle }

// How many years after someone their relative was born. `most` can show that the relative is too
// old to be alive, so it's about the widest gap on record. `least` can only raise doubt about the
// relative's other dates, so it leaves out the gaps that are more likely to be mistakes.
table Relative | least: Int      | most: Int {
  parent       | -70             | -youngest_parent
  child        | youngest_parent | 80
  partner      | -50             | 80
  sibling      | -35             | 60
}

fn births_of(relative: Relative, people: [RecordId], known: [Years]) -> List<Years> {
  people.map(person => known[person].shifted(relative.least, relative.most))
}

// Those who share a family may not be related by birth, so their dates can only raise doubt.
fn doubt_from(relative: Relative, people: [RecordId], known: [Years]) -> Years {
  claim result.latest is none

  Years { earliest: settle(births_of(relative, people, known)).earliest }
}

// The estimate neither begins nor ends before the person's own dates begin.
pub spec fn respects(estimate: Years, own: Years) -> Bool {
  if own.earliest is some(year) {
    estimate.earliest is some(first)
      and year <= first
      and if estimate.latest is some(last) { first <= last }
  }
}

// Returns when each person was born. For a family, it's when any partner was, even one with no
// record. `links` and `own` have an item for each record.
pub fn estimate_births(links: [Links], own: [Evidence]) -> List<Years> {
  claim result.size == own.size
  claim every id, evidence in own { respects(result[id], evidence.born) }
  claim every truth: List<Int> {
    if is_possible(truth, links, own) { allow_all(result, truth) }
  }

  believed = with_weddings(links, without_mistakes(links, own))
  limit_by_descendants(links, ask_close_relatives(links, believed))
}

// Drops the dates that close relatives show to be too early. That's done before any date is used,
// since a wrong one can reach further than the doubt about it does.
fn without_mistakes(links: [Links], own: [Evidence]) -> List<Evidence> {
  claim keeps_doubts(result, own)
  claim every truth: List<Int> {
    if is_possible(truth, links, own) { is_possible(truth, links, result) }
  }

  births = ask_close_relatives(links, own)
  List.filled_by(own.size, id => {
    // A family's wedding has to suit each of its partners.
    of_partners = links[id].partners.map(person => births[person])
    own[id].checked_against(settle([births[id]] + of_partners))
  })
}

// Gives each partner the latest birth that their family's wedding allows.
fn with_weddings(links: [Links], take own: List<Evidence>) -> List<Evidence> {
  claim keeps_doubts(result, old own)
  claim every truth: List<Int> {
    if is_possible(truth, links, old own) { is_possible(truth, links, result) }
  }

  for id, family in links {
    for person in family.partners {
      own[person].born.latest =
        settle([own[person].born, Years { latest: own[id].born.latest }]).latest
    }
  }

  own
}

spec fn keeps_doubts(after: [Evidence], before: [Evidence]) -> Bool {
  after.size == before.size
    and every id, evidence in before { after[id].born.earliest == evidence.born.earliest }
}

// Takes in the dates of relatives up to two steps away.
fn ask_close_relatives(links: [Links], own: [Evidence]) -> List<Years> {
  claim result.size == own.size
  claim every id, evidence in own { respects(result[id], evidence.born) }
  claim every truth: List<Int> {
    if is_possible(truth, links, own) { allow_all(result, truth) }
  }

  one_step = ask_relatives(links, own, own.map(evidence => evidence.born))
  ask_relatives(links, own, one_step)
}

// Combines each person's own dates with what's `known` of their parents, siblings, partners and
// children. It starts again from their own dates, so that a clue from a relative whose mistake has
// since been found doesn't linger.
fn ask_relatives(links: [Links], own: [Evidence], known: [Years]) -> List<Years> {
  claim result.size == own.size
  claim every id, evidence in own { respects(result[id], evidence.born) }
  claim every truth: List<Int> {
    if is_possible(truth, links, own) and allow_all(known, truth) { allow_all(result, truth) }
  }

  clues = clues_from_relatives(links, own, known)
  List.filled_by(own.size, id => settle([own[id].born] + clues[id]))
}

spec fn are_true_clues(clues: [List<Years>], truth: [Int]) -> Bool {
  clues.size == truth.size and every id, about_one in clues {
    every clue in about_one { allows(clue, truth[id]) }
  }
}

fn clues_from_relatives(links: [Links], own: [Evidence], known: [Years]) -> List<List<Years>> {
  claim result.size == links.size
  claim every truth: List<Int> {
    if is_possible(truth, links, own) and allow_all(known, truth) { are_true_clues(result, truth) }
  }

  var clues = List.filled(links.size, List<Years>())
  for id, family in links {
    invariant every truth: List<Int> {
      if is_possible(truth, links, own) and allow_all(known, truth) { are_true_clues(clues, truth) }
    }

    partner = birth_of_partner(family, known)
    clues[id].push(partner)
    for person in family.partners { clues[person].push(partner) }

    child = birth_of_child(family, own, known)
    for person in family.children_by_birth() { clues[person].push(child) }

    if family.children.all(member => member.is_by_birth) { continue }
    children = family.all_children()
    as_parent = doubt_from(:parent, children, known)
    for person in family.partners + [id] { clues[person].push(as_parent) }

    // A step-parent may be younger than the child, so this allows the wide gap between partners.
    as_child = doubt_from(:partner, family.partners + children, known)
    for person in children { clues[person].push(as_child) }
  }

  clues
}

fn birth_of_partner(family: Links, known: [Years]) -> Years {
  claim every truth: List<Int> {
    every youngest: Int {
      if fits_partners(truth, youngest, family) and allow_all(known, truth) {
        allows(result, youngest)
      }
    }
  }

  by_partners = births_of(:partner, family.partners, known)
  by_children = births_of(:parent, family.children_by_birth(), known)
  settle(by_partners + by_children)
}

fn birth_of_child(family: Links, own: [Evidence], known: [Years]) -> Years {
  claim every truth: List<Int> {
    if fits_children(truth, family, own) and allow_all(known, truth) {
      every child in family.children_by_birth() { allows(result, truth[child]) }
    }
  }

  by_parents = births_of(:child, family.partners, known)
  by_siblings = births_of(:sibling, family.children_by_birth(), known)
  by_deaths =
    family.partners.map(person => Years { latest: own[person].died_by.map(year => year + 1) })
  settle(by_parents + by_siblings + by_deaths)
}

// Every ancestor is older than their descendants, however distant. This works up from the youngest,
// and takes each person once their children are done. So it never goes around a loop, as there is
// when a mistake makes someone their own ancestor.
fn limit_by_descendants(links: [Links], take births: List<Years>) -> List<Years> {
  claim result.size == (old births).size
  claim every id, before in old births { result[id] == before or respects(result[id], before) }
  claim every truth: List<Int> {
    if is_in_order(truth, links) and allow_all(old births, truth) { allow_all(result, truth) }
  }

  steps = steps_up(links)
  var waiting_for = List.filled(links.size, 0)
  for step in steps.flat_map(from_one => from_one) { waiting_for[step.to] += 1 }

  var ready = List.filled_by(links.size, id => id).filter(id => waiting_for[id] == 0)
  while ready.pop() is some(id) {
    for step in steps[id] {
      invariant every truth: List<Int> {
        if is_in_order(truth, links) and allow_all(old births, truth) { allow_all(births, truth) }
      }

      invariant every at, before in old births {
        births[at] == before or respects(births[at], before)
      }

      limit = Years { latest: births[id].latest.map(year => year - step.years) }
      births[step.to] = settle([births[step.to], limit])
      waiting_for[step.to] -= 1
      if waiting_for[step.to] == 0 { ready.push(step.to) }
    }
  }

  births
}

// A step goes from a child to their family, or from a family to a partner in it. `to` was born at
// least this many years earlier.
data Step { to: RecordId, years: Int }

spec fn are_true_steps(steps: [List<Step>], truth: [Int]) -> Bool {
  steps.size == truth.size and every id, from_one in steps {
    every step in from_one {
      step.to < truth.size and truth[step.to] <= truth[id] - step.years
    }
  }
}

fn steps_up(links: [Links]) -> List<List<Step>> {
  claim every truth: List<Int> {
    if is_in_order(truth, links) { are_true_steps(result, truth) }
  }

  var steps = links.map(family => family.partners.map(to => Step { to, years: 0 }))
  for to, family in links {
    invariant every truth: List<Int> {
      if is_in_order(truth, links) { are_true_steps(steps, truth) }
    }

    for child in family.children_by_birth() {
      steps[child].push(Step { to, years: youngest_parent })
    }
  }

  steps
}
