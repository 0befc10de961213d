// What may be sent, and the passes over a branch that work out what then is. The steps are
// `inline` so that the proof of `Cut.new` can use the claims of the functions that they call.
import ./extract { Extract, Unwanted }
import ./gedcom { Record, RecordId }
import ./privacy { Treatment }
import ./tree { Tree }

// How each record may be sent, and which of its lines have to go even so.
pub type Plan { treatments: List<Treatment>, pub readonly unwanted: Unwanted }

// What a pass chose, and how each record was treated in the end.
pub data Pass { treatments: List<Treatment>, extract: Extract }

pub inline fn Plan.new(
  records: [Record],
  treatments: [Treatment],
  take unwanted: Unwanted,
) -> Plan {
  Plan { treatments: extract.without_unwanted_records(records, treatments, unwanted), unwanted }
}

// Returns the plan in which these lines have to go as well.
pub inline fn Plan.without_lines(take self, records: [Record], lines: Unwanted) -> Plan {
  Plan.new(records, @treatments, extract.all_unwanted(take @unwanted, lines))
}

// Headless records are left out first, so that no pointer to one is sent.
pub inline fn Plan.carry_out(self, tree: Tree, members: Set<RecordId>) -> Pass {
  treatments = extract.without_headless_records(tree, @treatments)
  chosen = extract.gather(tree, treatments, members.keys(), @unwanted)
  Pass { treatments, extract: chosen }
}

// Returns the records that this plan's pass would have sent if it had kept the headless ones. A
// note that's lost for a broken pointer on its first line still has to get its warning.
pub fn Plan.records_reached(
  self,
  tree: Tree,
  members: Set<RecordId>,
  pass: Pass,
) -> List<RecordId> {
  has_headless = pass.treatments != @treatments
  if not has_headless { return pass.extract.keys() }
  extract.gather(tree, @treatments, members.keys(), @unwanted).keys()
}
