// Decides how much of each record may be sent.
import ./gedcom { Line, Record, RecordId }
import ./living { Verdict }
import ./tree { Tree }

pub type Treatment =
  | whole
  | without_marriages  // a dead person whose partner may be living
  | outline            // only what identifies a source
  | placeholder        // only its family links
  | left_out

// Returns true if a record that's treated this way may keep this line. An outline doesn't keep its
// first line, since a source's text can begin there.
pub fn Treatment.allows(self, line: Line) -> Bool {
  match self {
    :whole => true
    :without_marriages => line.level != 1 or line.tag.event() != :marriage
    :outline => (line.level, line.tag) is (1, :titl | :auth | :publ | :abbr | :repo) | (2, :caln)
    :placeholder => line.is_family_link()
    :left_out => false
  }
}

// The record is marked as private, or is a withheld person, or is a family with a withheld partner.
pub spec fn is_private(tree: Tree, verdicts: [Verdict], id: RecordId) -> Bool {
  record = tree.records.get(id) else return false
  partners = tree.links[id].partners
  verdicts.get(id) == :restricted or match record.kind {
    :person => verdicts.get(id) == :may_be_living
    :family => (partners.size < 2 and verdicts.get(id) == :may_be_living)
      or any person in partners { verdicts.get(person) is some(:may_be_living | :restricted) }
    else => false
  }
}

// Returns a treatment for each record. `members` is the branch's people and families. A source or
// an attachment that may be sent still isn't, unless something that's sent points to it.
pub fn treatments(tree: Tree, members: Set<RecordId>, verdicts: [Verdict]) -> List<Treatment> {
  require verdicts.size == tree.records.size
  claim result.size == tree.records.size
  claim every id, record in tree.records {
    if record.kind is :person | :family { (result[id] == :left_out) == not members.has(id) }
  }

  claim every id, record in tree.records {
    if record.kind == :person and members.has(id) {
      (result[id] == :placeholder) == (verdicts[id] is :may_be_living | :restricted)
    }
  }

  claim every id, record in tree.records {
    if is_private(tree, verdicts, id) {
      result[id]
        == if record.kind is :person | :family and members.has(id) {
          :placeholder
        } else {
          :left_out
        }
    }
  }

  claim every id, record in tree.records {
    every line in record.lines {
      if is_private(tree, verdicts, id)
          and line.payload is :pointer(target)
          and target < result.size {
        match tree.records[target].kind {
          :attachment => result[target] == :left_out
          :source => result[target] is :outline | :left_out
          else => true
        }
      }
    }
  }

  claim every id, record in tree.records {
    if record.kind == :attachment { result[id] is :whole | :left_out }
  }

  withheld = List.filled_by(tree.records.size, id => is_withheld(tree, id, verdicts))
  shared = shared_with(withheld, tree.records)
  List.filled_by(tree.records.size, id => match tree.records[id].kind {
    :person | :family if not members.has(id) => :left_out
    :person | :family if withheld[id] => :placeholder
    :person if tree.links[id].as_partner.any(family => withheld[family]) => :without_marriages
    :person | :family => :whole
    :source | :repository | :attachment if withheld[id] => :left_out
    :source if shared.has(id) => :outline
    :attachment if shared.has(id) => :left_out
    :source | :repository | :attachment => :whole
    :about_the_file => :left_out
  })
}

fn is_withheld(tree: Tree, id: RecordId, verdicts: [Verdict]) -> Bool {
  claim if id < tree.records.size { result == is_private(tree, verdicts, id) }

  if verdicts[id] == :restricted { return true }
  partners = tree.links[id].partners
  match tree.records[id].kind {
    :person => verdicts[id].is_withheld()
    // A wedding or a divorce is a detail of both partners, even of one who has no record.
    :family => partners.any(person => verdicts[person].is_withheld())
      or (partners.size < 2 and verdicts[id].is_withheld())
    else => false
  }
}

// Returns the sources and attachments that may describe someone who's withheld, in the branch or
// not. They're those that point to a withheld record, or that one leads to.
fn shared_with(withheld: [Bool], records: [Record]) -> Set<RecordId> {
  claim every id, record in records {
    every line in record.lines {
      if withheld[id]
          and line.payload is :pointer(target)
          and target < records.size
          and records[target].kind is :source | :attachment {
        result.has(target)
      }
    }
  }

  var shared = Set<RecordId>(), pending = List<RecordId>()
  for id, record in records {
    invariant id <= withheld.size
    invariant every done in 0..id {
      every line in records[done].lines {
        if withheld[done] and line.payload is :pointer(target) { pending.has(target) }
      }
    }

    if withheld[id] { pending.extend(record.targets()) }
    if record.targets().any(target => withheld[target]) { pending.push(id) }
  }

  while pending.pop() is some(id) {
    invariant every from, record in records {
      every line in record.lines {
        if withheld[from]
            and line.payload is :pointer(target)
            and target < records.size
            and records[target].kind is :source | :attachment {
          shared.has(target) or pending.has(target)
        }
      }
    }

    if records[id].kind is :source | :attachment and shared.add(id) {
      pending.extend(records[id].targets())
    }
  }

  shared
}
