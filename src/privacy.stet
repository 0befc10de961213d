// Decides how much of each record may be sent.
//
// A record, a line or a link is *marked* if it has a private mark. *Withheld* is wider: it covers
// marked records, people who may be living, and the families in which a withheld person is a
// partner.
import ./gedcom { Line, Record, RecordId }
import ./living { Verdict }
import ./pictures { Item, Ties, has_picture }
import ./tree { Tree }

pub type Treatment =
  | whole
  | without_marriages  // a dead person whose partner may be living
  | outline            // only what identifies a source
  | placeholder        // only its family links
  | left_out

// Returns true if a record that's treated this way may keep this line. An outline doesn't keep its
// first line, since a source's text can begin there.
pub fn Treatment.allows(self, line: Line) -> Bool {
  match self {
    :whole => true
    :without_marriages => line.level != 1 or line.tag.event() != :marriage
    :outline => (line.level, line.tag) is (1, :titl | :auth | :publ | :abbr | :repo) | (2, :caln)
    :placeholder => line.is_family_link()
    :left_out => false
  }
}

// What `is_withheld` has to find. A family's own verdict is for a partner who has no record.
pub spec fn must_be_withheld(tree: Tree, verdicts: [Verdict], id: RecordId) -> Bool {
  record = tree.records.get(id) else return false
  partners = tree.links[id].partners
  verdicts.get(id) == :marked or match record.kind {
    :person => verdicts.get(id) == :may_be_living
    :family => (partners.size < 2 and verdicts.get(id) == :may_be_living)
      or any person in partners { verdicts.get(person) is some(:may_be_living | :marked) }
    else => false
  }
}

// Returns a treatment for each record. `members` is the branch's people and families. A source or
// an attachment that may be sent still isn't, unless something that's sent points to it.
pub fn treatments(
  tree: Tree,
  members: Set<RecordId>,
  verdicts: [Verdict],
  also_shared: Set<Item>,
) -> List<Treatment> {
  require verdicts.size == tree.records.size
  claim result.size == tree.records.size
  claim every id, record in tree.records {
    if record.kind is :person | :family { (result[id] == :left_out) == not members.has(id) }
  }

  claim every id, record in tree.records {
    if record.kind == :person and members.has(id) {
      (result[id] == :placeholder) == (verdicts[id] is :may_be_living | :marked)
    }
  }

  claim every id, record in tree.records {
    if must_be_withheld(tree, verdicts, id) {
      result[id]
        == if record.kind is :person | :family and members.has(id) {
          :placeholder
        } else {
          :left_out
        }
    }
  }

  claim every id, record in tree.records {
    every line in record.lines {
      if must_be_withheld(tree, verdicts, id)
          and line.payload is :pointer(target)
          and target < result.size {
        match tree.records[target].kind {
          :attachment => result[target] == :left_out
          :source => result[target] is :outline | :left_out
          else => true
        }
      }
    }
  }

  claim every id, record in tree.records {
    if record.kind == :attachment { result[id] is :whole | :left_out }
  }

  withheld = List.filled_by(tree.records.size, id => is_withheld(tree, id, verdicts))
  var shared = shared_with(withheld, tree.records, Ties())
  shared.add_all(also_shared)
  List.filled_by(tree.records.size, id => match tree.records[id].kind {
    :person | :family if not members.has(id) => :left_out
    :person | :family if withheld[id] => :placeholder
    :person if tree.links[id].as_partner.any(family => withheld[family]) => :without_marriages
    :person | :family => :whole
    :source | :repository | :attachment if withheld[id] => :left_out
    :source if shared.has(:record(id)) => :outline
    :attachment if shared.has(:record(id)) => :left_out
    :source | :repository | :attachment => :whole
    :about_the_file => :left_out
  })
}

fn is_withheld(tree: Tree, id: RecordId, verdicts: [Verdict]) -> Bool {
  claim if id < tree.records.size { result == must_be_withheld(tree, verdicts, id) }

  if verdicts[id] == :marked { return true }
  partners = tree.links[id].partners
  match tree.records[id].kind {
    :person => verdicts[id].is_withheld()
    // A wedding or a divorce is a detail of both partners, even of one who has no record.
    :family => partners.any(person => verdicts[person].is_withheld())
      or (partners.size < 2 and verdicts[id].is_withheld())
    else => false
  }
}

// Returns what's shared with a withheld person or family, if pictures with the same file are one.
// Any other record that's marked as private only holds back what it's tied to by pointers.
pub fn shared_through_pictures(tree: Tree, verdicts: [Verdict]) -> Set<Item> {
  claim every id, record in tree.records {
    if record.kind is :person | :family and must_be_withheld(tree, verdicts, id) {
      every text: List<u8> {
        if has_picture(tree.records, id, text) { result.has(:file(text)) }
      }
    }
  }

  ties = pictures.ties_in(tree.records)
  if ties.is_empty() { return Set() }
  withheld = List.filled_by(
    tree.records.size,
    id => tree.records[id].kind is :person | :family and is_withheld(tree, id, verdicts),
  )
  shared_with(withheld, tree.records, ties)
}

// Returns the sources, attachments and files that may describe someone who's withheld, in the
// branch or not. They're those that point to a withheld record, or that one leads to.
fn shared_with(withheld: [Bool], records: [Record], ties: Ties) -> Set<Item> {
  claim every id, _ in records {
    if withheld[id] { is_followed(:record(id), records, ties, result, []) }
  }

  claim every item in result { is_followed(item, records, ties, result, []) }

  var shared = Set<Item>(), pending = List<Item>()
  for id, record in records {
    invariant id <= withheld.size
    invariant every done in 0..id {
      if withheld[done] { is_followed(:record(done), records, ties, shared, pending) }
    }

    if withheld[id] { pending.append(reached_from(:record(id), records, ties)) }
    if record.targets().any(target => withheld[target]) { pending.push(:record(id)) }
  }

  while pending.pop() is some(item) {
    invariant every id, _ in records {
      if withheld[id] { is_followed(:record(id), records, ties, shared, pending) }
    }

    invariant every done in shared { is_followed(done, records, ties, shared, pending) }

    if item is :record(id) and records[id].kind is not :source | :attachment { continue }
    if shared.add(item) { pending.append(reached_from(item, records, ties)) }
  }

  shared
}

fn reached_from(item: Item, records: [Record], ties: Ties) -> List<Item> {
  claim is_followed(item, records, ties, Set(), result)

  var items = copy (ties.get(item) else [])
  if item is :record(id) {
    items.append(records[id].targets().map(target => :record(target)))
  }

  items
}

// The sources and attachments that a record points to, and its files, are shared or are pending.
spec fn is_followed(
  item: Item,
  records: [Record],
  ties: Ties,
  shared: Set<Item>,
  pending: [Item],
) -> Bool {
  :record(id) = item else return true
  record = records.get(id) else return true
  (every line in record.lines {
    if line.payload is :pointer(target)
        and records.get(target)?.kind is some(:source | :attachment) {
      shared.has(:record(target)) or pending.has(:record(target))
    }
  })
    and every next in ties.get(item) else [] {
      if next is :file(_) { shared.has(next) or pending.has(next) }
    }
}
