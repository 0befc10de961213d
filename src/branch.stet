// Finds the people and families in a branch.
import ./gedcom { RecordId }
import ./tree { Links }

pub type Direction = ancestors | descendants

// Returns the people and families that are reached from `start`, with no limit if `generations` is
// none. Every family that's reached comes with its partners, but their other families don't.
pub fn follow(
  links: [Links],
  start: RecordId,
  direction: Direction,
  generations: Int?,
) -> Set<RecordId> {
  var members = Set.of([start]), followed = Set.of([start])
  var generation: List<RecordId> = [start], depth = 0
  while not generation.is_empty() and depth != generations {
    var next = List<RecordId>()
    for family in generation.flat_map(person => families_of(links[person], direction)) {
      if not members.add(family) { continue }
      members.extend(links[family].partners)
      for person in next_generation_in(links[family], direction) {
        members.add(person)
        if followed.add(person) { next.push(person) }
      }
    }

    generation = next
    depth += 1
  }

  members
}

fn families_of(person: Links, direction: Direction) -> List<RecordId> {
  match direction {
    :ancestors => person.as_child
    :descendants => person.as_partner
  }
}

fn next_generation_in(family: Links, direction: Direction) -> List<RecordId> {
  match direction {
    :ancestors => family.partners
    :descendants => family.all_children()
  }
}
