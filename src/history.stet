// Says what could really have happened, given a tree. Only claims use this. Its gaps are taken from
// NOTES.md, and not from the code that it checks.
//
// `truth` has the year in which each person was really born. For a family, it's the year of its
// youngest partner, who may have no record.
import ./evidence { Evidence }
import ./tree { Links }
import ./years { Years }

// Nobody was born later than their own dates say, and no relatives are impossibly far apart.
pub spec fn is_possible(truth: [Int], links: [Links], own: [Evidence]) -> Bool {
  truth.size == own.size
    and is_in_order(truth, links)
    and (every id, evidence in own { allows(evidence.born, truth[id]) })
    and every family in links { fits_children(truth, family, own) }
}

pub spec fn is_in_order(truth: [Int], links: [Links]) -> Bool {
  truth.size == links.size and every id, family in links { fits_partners(truth, truth[id], family) }
}

pub spec fn fits_partners(truth: [Int], youngest: Int, family: Links) -> Bool {
  (every partner in family.partners {
    partner < truth.size and 0 <= youngest - truth[partner] <= 80
  })
    and every child in family.children_by_birth() {
      child < truth.size and truth[child] - youngest >= 12
    }
}

pub spec fn fits_children(truth: [Int], family: Links, own: [Evidence]) -> Bool {
  children = family.children_by_birth()
  truth.size == own.size
    and (every child in children { child < truth.size })
    and (every parent in family.partners { parent < truth.size })
    and (every child in children {
      every sibling in children { truth[child] - truth[sibling] <= 60 }
    })
    and every child in children {
      every parent in family.partners {
        truth[child] - truth[parent] <= 80
          and if own[parent].died_by is some(died) { truth[child] <= died + 1 }
      }
    }
}

// The estimate doesn't make someone who was born in this year out to be older than they are.
pub spec fn allows(estimate: Years, year: Int) -> Bool {
  if estimate.latest is some(last) { year <= last }
}

pub spec fn allow_all(estimates: [Years], truth: [Int]) -> Bool {
  estimates.size == truth.size and every id, estimate in estimates { allows(estimate, truth[id]) }
}
