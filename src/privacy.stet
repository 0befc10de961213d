// Decides how much of each record may be sent.
//
// A record, a line or a link is *marked* if it has a private mark. *Withheld* is wider: it covers
// marked records, people who may be living, and the families in which a withheld person is a
// partner.
import ./gedcom { Line, RecordId }
import ./living { Verdict }
import ./sharing { Shared }
import ./tree { Tree }

pub type Treatment =
  | whole
  | without_marriages  // a dead person whose partner may be living
  | outline            // only what identifies a source
  | placeholder        // only its family links
  | left_out

// Returns true if a record that's treated this way may keep this line. An outline doesn't keep its
// first line, since a source's text can begin there.
pub fn Treatment.allows(self, line: Line) -> Bool {
  match self {
    :whole => true
    :without_marriages => line.level != 1 or line.tag.event() != :marriage
    :outline => (line.level, line.tag) is (1, :titl | :auth | :publ | :abbr | :repo) | (2, :caln)
    :placeholder => line.is_family_link()
    :left_out => false
  }
}

// The record is marked, or is a person who may be living, or is a family with a withheld partner. A
// family's own verdict is for a partner who has no record.
pub spec fn must_be_withheld(tree: Tree, verdicts: [Verdict], id: RecordId) -> Bool {
  record = tree.records.get(id) else return false
  partners = tree.links[id].partners
  verdicts.get(id) == :marked or match record.kind {
    :person => verdicts.get(id) == :may_be_living
    :family => (partners.size < 2 and verdicts.get(id) == :may_be_living)
      or any person in partners { verdicts.get(person) is some(:may_be_living | :marked) }
    else => false
  }
}

// Returns a treatment for each record. `members` is the branch's people and families. A source or
// an attachment that may be sent still isn't, unless something that's sent points to it.
pub fn treatments(
  tree: Tree,
  members: Set<RecordId>,
  withheld: [Bool],
  shared: Shared,
) -> List<Treatment> {
  require withheld.size == tree.records.size
  claim result.size == tree.records.size
  claim every id, record in tree.records {
    if record.kind is :person | :family { (result[id] == :left_out) == not members.has(id) }
  }

  claim every id, record in tree.records {
    if record.kind == :person and members.has(id) { (result[id] == :placeholder) == withheld[id] }
  }

  claim every id, record in tree.records {
    if withheld[id] {
      result[id]
        == if record.kind is :person | :family and members.has(id) {
          :placeholder
        } else {
          :left_out
        }
    }
  }

  claim every id, record in tree.records {
    if shared.has_record(id) {
      match record.kind {
        :attachment => result[id] == :left_out
        :source => result[id] is :outline | :left_out
        else => true
      }
    }
  }

  claim every id, record in tree.records {
    if record.kind == :attachment { result[id] is :whole | :left_out }
  }

  List.filled_by(tree.records.size, id => match tree.records[id].kind {
    :person | :family if not members.has(id) => :left_out
    :person | :family if withheld[id] => :placeholder
    :person if tree.links[id].as_partner.any(family => withheld[family]) => :without_marriages
    :person | :family => :whole
    :source | :repository | :attachment if withheld[id] => :left_out
    :source if shared.has_record(id) => :outline
    :attachment if shared.has_record(id) => :left_out
    :source | :repository | :attachment => :whole
    :about_the_file => :left_out
  })
}

// Returns whether each record is withheld, in the branch or not.
pub fn withheld_records(tree: Tree, verdicts: [Verdict]) -> List<Bool> {
  require verdicts.size == tree.records.size
  claim result.size == tree.records.size
  claim every id, _ in tree.records { result[id] == must_be_withheld(tree, verdicts, id) }
  claim every id, record in tree.records {
    if record.kind == :person { result[id] == (verdicts[id] is :may_be_living | :marked) }
  }

  List.filled_by(tree.records.size, id => is_withheld(tree, id, verdicts))
}

fn is_withheld(tree: Tree, id: RecordId, verdicts: [Verdict]) -> Bool {
  claim if id < tree.records.size { result == must_be_withheld(tree, verdicts, id) }

  if verdicts[id] == :marked { return true }
  partners = tree.links[id].partners
  match tree.records[id].kind {
    :person => verdicts[id].is_withheld()
    // A wedding or a divorce is a detail of both partners, even of one who has no record.
    :family => partners.any(person => verdicts[person].is_withheld())
      or (partners.size < 2 and verdicts[id].is_withheld())
    else => false
  }
}
