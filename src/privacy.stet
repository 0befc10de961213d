// Decides how much of each record may be sent.
import ./gedcom { RecordId }
import ./living { Verdict }
import ./tree { Links, Tree }

pub type Treatment =
  | whole
  | placeholder  // only its family links
  | left_out

// Returns a treatment for each record. `members` is the branch's people and families. A source or
// an attachment that may be sent still isn't, unless something that's sent points to it.
pub fn treatments(tree: Tree, members: Set<RecordId>, verdicts: [Verdict]) -> List<Treatment> {
  List.filled_by(tree.records.size, id => match tree.records[id].kind {
    :person | :family if not members.has(id) => :left_out
    :person | :family => if is_withheld(tree, id, verdicts) { :placeholder } else { :whole }
    :source | :repository | :attachment => if verdicts[id] == :restricted {
      :left_out
    } else {
      :whole
    }
    :about_the_file => :left_out
  })
}

fn is_withheld(tree: Tree, id: RecordId, verdicts: [Verdict]) -> Bool {
  match tree.records[id].kind {
    :person => verdicts[id].is_withheld()
    :family =>
      verdicts[id] == :restricted or has_withheld_partner(tree.links[id], verdicts[id], verdicts)
    else => false
  }
}

// A wedding or a divorce is a detail of both partners, even of one who has no record.
fn has_withheld_partner(family: Links, unrecorded: Verdict, verdicts: [Verdict]) -> Bool {
  family.partners.any(person => verdicts[person].is_withheld())
    or (family.partners.size < 2 and unrecorded.is_withheld())
}
