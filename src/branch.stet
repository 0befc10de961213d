// Finds the people and families in a branch.
import ./gedcom { RecordId }
import ./tree { Tree, is_private_link }

pub type Direction = ancestors | descendants

// A chain of links that aren't private leads from `start` to this record. That is, it's on the same
// side as `start` of any divide that only private links cross.
spec fn is_openly_joined(tree: Tree, start: RecordId, id: RecordId) -> Bool {
  every side: Set<RecordId> {
    if side.has(start) and is_cut_off(tree, side) { side.has(id) }
  }
}

spec fn is_cut_off(tree: Tree, side: Set<RecordId>) -> Bool {
  every from in side {
    every to: RecordId {
      if is_open_link(tree, from, to) { side.has(to) }
    }
  }
}

spec fn is_open_link(tree: Tree, from: RecordId, to: RecordId) -> Bool {
  links = tree.links.get(from) else return false
  not is_private_link(tree.records, from, to)
    and (links.as_child.has(to)
      or links.as_partner.has(to)
      or links.partners.has(to)
      or any child in links.children { child.person == to })
}

// Returns the people and families that are reached from `start`, with no limit if `generations` is
// none. Every family that's reached comes with its partners, but their other families don't.
// Nothing is reached through a private link.
pub fn follow(
  tree: Tree,
  start: RecordId,
  direction: Direction,
  generations: Int?,
) -> Set<RecordId> {
  claim every id in result { is_openly_joined(tree, start, id) }

  var members = Set.of([start]), followed = Set.of([start])
  var generation: List<RecordId> = [start], depth = 0
  while not generation.is_empty() and depth != generations {
    invariant every id in members { is_openly_joined(tree, start, id) }
    invariant every id in generation { members.has(id) }

    var next = List<RecordId>()
    for family in generation.flat_map(person => families_of(tree, person, direction)) {
      invariant every id in members { is_openly_joined(tree, start, id) }
      invariant every id in next { members.has(id) }

      prove any person in generation { is_open_link(tree, person, family) }
      prove is_openly_joined(tree, start, family)
      if not members.add(family) { continue }
      partners = openly_linked(tree, family, tree.links[family].partners)
      prove every person in partners { is_open_link(tree, family, person) }
      prove every person in partners { is_openly_joined(tree, start, person) }
      members.extend(partners)
      for person in next_generation_in(tree, family, direction) {
        invariant every id in members { is_openly_joined(tree, start, id) }
        invariant every id in next { members.has(id) }

        members.add(person)
        if followed.add(person) { next.push(person) }
      }
    }

    generation = next
    depth += 1
  }

  members
}

fn families_of(tree: Tree, person: RecordId, direction: Direction) -> List<RecordId> {
  claim every family in result { is_open_link(tree, person, family) }

  match direction {
    :ancestors => openly_linked(tree, person, tree.links[person].as_child)
    :descendants => openly_linked(tree, person, tree.links[person].as_partner)
  }
}

fn next_generation_in(tree: Tree, family: RecordId, direction: Direction) -> List<RecordId> {
  claim every person in result { is_open_link(tree, family, person) }

  match direction {
    :ancestors => openly_linked(tree, family, tree.links[family].partners)
    :descendants => openly_linked(tree, family, tree.links[family].all_children())
  }
}

fn openly_linked(tree: Tree, from: RecordId, linked: [RecordId]) -> List<RecordId> {
  linked.filter(to => not tree.has_private_link(from, to))
}
