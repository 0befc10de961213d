// Decides who may still be alive.
import ./dates { Day }
import ./evidence
import ./relatives
import ./tree { Tree }
import ./years { Years }

const longest_life = 120

// The year is the latest in which the person could have been born.
pub type Verdict = died | too_old(Int) | may_be_living | restricted

pub fn Verdict.is_withheld(self) -> Bool { self is :may_be_living | :restricted }

fn judge(has_died: Bool, born: Years, this_year: Int) -> Verdict {
  if has_died { return :died }
  if born.latest is some(year) and year + longest_life < this_year { return :too_old(year) }
  :may_be_living
}

// Returns a verdict for each record. A family's is for a partner in it who has no record.
pub fn judge_all(tree: Tree, today: Day) -> List<Verdict> {
  own = List.filled_by(tree.records.size, id => evidence.about(tree, id, today))
  births = relatives.estimate_births(tree.links, own)
  List.filled_by(tree.records.size, id => {
    if tree.records[id].is_restricted() { return :restricted }
    judge(own[id].has_died, births[id], today.year)
  })
}
