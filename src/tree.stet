// Who belongs to which family. GEDCOM states each link twice, in the person and in the family, and
// a link counts here if either side has it.
import ./gedcom { Record, RecordId, is_marked }

// `is_by_birth` is false for an adopted, foster or step child, or if the link is disputed.
pub data Child { person: RecordId, is_by_birth: Bool }

// The first two lists are for a person, and the last two are for a family.
pub data Links {
  as_child: List<RecordId> = [],
  as_partner: List<RecordId> = [],
  partners: List<RecordId> = [],
  children: List<Child> = [],
}

pub fn Links.all_children(self) -> List<RecordId> { @children.map(child => child.person) }

pub fn Links.children_by_birth(self) -> List<RecordId> {
  @children.filter(child => child.is_by_birth).map(child => child.person)
}

// One of these records is a person and the other a family, and either marks their link as private.
pub spec fn is_marked_link(records: [Record], a: RecordId, b: RecordId) -> Bool {
  marks_link_to(records, a, b) or marks_link_to(records, b, a)
}

spec fn marks_link_to(records: [Record], id: RecordId, target: RecordId) -> Bool {
  record = records.get(id) else return false
  any at, line in record.lines {
    is_marked(record.lines, at)
      and line.level == 1
      and line.payload == :pointer(target)
      and (record.kind, line.tag) is (:person, :famc | :fams) | (:family, :husb | :wife | :chil)
  }
}

// `links` includes the marked ones, since dates count across them. `marked_links` has the record
// that each of their marks is in, and then the one at the other end.
pub type Tree {
  pub readonly records: [Record],
  pub readonly links: List<Links>,
  marked_links: Set<(RecordId, RecordId)>,
}
  claim @links.size == @records.size
  claim are_marked_links(@marked_links, @records)

spec fn are_marked_links(marked: Set<(RecordId, RecordId)>, records: [Record]) -> Bool {
  every id: RecordId {
    every target: RecordId {
      marked.has((id, target)) == marks_link_to(records, id, target)
    }
  }
}

// The person and the family may be given in either order.
pub fn Tree.has_marked_link(self, a: RecordId, b: RecordId) -> Bool {
  claim result == is_marked_link(@records, a, b)

  @marked_links.has((a, b)) or @marked_links.has((b, a))
}

pub fn Tree.new(records: [Record]) -> Tree {
  claim identical(result.records, records)

  // The keys are (family, person). A child's value is `is_by_birth`.
  var partners = Set<(RecordId, RecordId)>(), children = Map<(RecordId, RecordId), Bool>()
  var adoptions = Set<(RecordId?, RecordId)>()
  for id, record in records {
    for at, line in record.lines {
      if line.level == 1 and line.tag == :adop { adoptions.add((adopting_family(record, at), id)) }
      :pointer(target) = line.payload else continue
      if line.level != 1 { continue }
      match (record.kind, line.tag) {
        (:person, :fams) => _ = partners.add((target, id))
        (:family, :husb | :wife) => _ = partners.add((id, target))
        (:person, :famc) => children.get_or_insert((target, id), true) &= is_by_birth(record, at)
        (:family, :chil) => children.get_or_insert((id, target), true) &= is_by_birth(record, at)
        else => {}
      }
    }
  }

  var links = List.filled(records.size, Links {})
  for (family, person) in partners {
    links[family].partners.push(person)
    links[person].as_partner.push(family)
  }

  for (family, person), by_birth in children {
    // An adoption that names no family may be by any of them.
    is_adopted = adoptions.has((family, person)) or adoptions.has((none, person))
    links[family].children.push(Child { person, is_by_birth: by_birth and not is_adopted })
    links[person].as_child.push(family)
  }

  Tree { records, links, marked_links: marked_links(records) }
}

fn marked_links(records: [Record]) -> Set<(RecordId, RecordId)> {
  claim are_marked_links(result, records)

  var found = Set<(RecordId, RecordId)>()
  for id in 0..records.size {
    invariant every from: RecordId {
      every target: RecordId {
        found.has((from, target)) == (from < id and marks_link_to(records, from, target))
      }
    }

    found.extend(marked_targets(records, id).map(target => (id, target)))
  }

  found
}

fn marked_targets(records: [Record], id: RecordId) -> List<RecordId> {
  claim every target: RecordId { result.has(target) == marks_link_to(records, id, target) }

  record = records[id]
  record.marked_lines().keys().filter_map(at => {
    line = record.lines[at]
    is_link = line.level == 1
      and (record.kind, line.tag) is (:person, :famc | :fams) | (:family, :husb | :wife | :chil)
    if is_link and line.payload is :pointer(target) { target } else { none }
  })
}

fn is_by_birth(record: Record, link_at: Size) -> Bool {
  record.lines_under(link_at).all(line => match line.tag {
    :pedi | :frel | :mrel => line.says("birth") or line.says("natural")
    :stat => line.says("proven")
    :adop => false
    else => true
  })
}

fn adopting_family(person: Record, adoption_at: Size) -> RecordId? {
  line = try person.lines_under(adoption_at).first_where(line => line.tag == :famc)
  if line.payload is :pointer(family) { family } else { none }
}
