// Finds the people and families in a branch.
import ./gedcom { RecordId }
import ./tree { Tree }

pub type Direction = ancestors | descendants

// Returns the people and families that are reached from `start`, with no limit if `generations` is
// none. Every family that's reached comes with its partners, but their other families don't.
// Nothing is reached through a private link.
pub fn follow(
  tree: Tree,
  start: RecordId,
  direction: Direction,
  generations: Int?,
) -> Set<RecordId> {
  var members = Set.of([start]), followed = Set.of([start])
  var generation: List<RecordId> = [start], depth = 0
  while not generation.is_empty() and depth != generations {
    var next = List<RecordId>()
    for family in generation.flat_map(person => families_of(tree, person, direction)) {
      if not members.add(family) { continue }
      members.extend(openly_linked(tree, family, tree.links[family].partners))
      for person in next_generation_in(tree, family, direction) {
        members.add(person)
        if followed.add(person) { next.push(person) }
      }
    }

    generation = next
    depth += 1
  }

  members
}

fn families_of(tree: Tree, person: RecordId, direction: Direction) -> List<RecordId> {
  match direction {
    :ancestors => openly_linked(tree, person, tree.links[person].as_child)
    :descendants => openly_linked(tree, person, tree.links[person].as_partner)
  }
}

fn next_generation_in(tree: Tree, family: RecordId, direction: Direction) -> List<RecordId> {
  match direction {
    :ancestors => openly_linked(tree, family, tree.links[family].partners)
    :descendants => openly_linked(tree, family, tree.links[family].all_children())
  }
}

fn openly_linked(tree: Tree, from: RecordId, linked: [RecordId]) -> List<RecordId> {
  linked.filter(to => not tree.has_private_link(from, to))
}
