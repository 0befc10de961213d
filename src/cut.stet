// Puts the steps of cutting a branch together.
import ./dates { Day }
import ./extract { Extract }
import ./gedcom { RecordId }
import ./living { Verdict }
import ./privacy { Treatment }
import ./tree { Tree }

pub data Cut { verdicts: List<Verdict>, treatments: List<Treatment>, extract: Extract }

// Everyone is judged on the whole tree, since a relative outside the branch may have a date.
pub fn Cut.new(tree: Tree, members: Set<RecordId>, today: Day) -> Cut {
  verdicts = living.judge_all(tree, today)
  treatments = privacy.treatments(tree, members, verdicts)
  Cut { verdicts, treatments, extract: extract.gather(tree.records, treatments, members.keys()) }
}
