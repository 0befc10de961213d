// Decides who may still be alive.
import ./dates { Day }
import ./evidence { Evidence }
import ./tree { Tree }

const longest_life = 120

// The year is the latest in which the person could have been born.
pub type Verdict = died | too_old(Int) | may_be_living | restricted

pub fn Verdict.is_withheld(self) -> Bool { self is :may_be_living | :restricted }

fn judge(own: Evidence, this_year: Int) -> Verdict {
  if own.has_died { return :died }
  if own.born.latest is some(year) and year + longest_life < this_year { return :too_old(year) }
  :may_be_living
}

// Returns a verdict for each record. Only those for people mean anything.
pub fn judge_all(tree: Tree, today: Day) -> List<Verdict> {
  List.filled_by(tree.records.size, id => {
    if tree.records[id].is_restricted() { return :restricted }
    judge(evidence.about_person(tree, id, today), today.year)
  })
}
