// Puts the steps of cutting a branch together.
import ./dates { Day }
import ./extract { Extract }
import ./gedcom { RecordId }
import ./living
import ./privacy { Treatment }
import ./tree { Tree }

pub data Cut { treatments: List<Treatment>, extract: Extract }

// Everyone is judged on the whole tree, since a relative outside the branch may have a date.
pub fn Cut.new(tree: Tree, members: Set<RecordId>, today: Day) -> Cut {
  treatments = privacy.treatments(tree, members, living.judge_all(tree, today))
  Cut { treatments, extract: extract.gather(tree.records, treatments, members.keys()) }
}
