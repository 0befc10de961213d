// Finds the people and families in a branch.
import ./gedcom { RecordId }
import ./tree { Tree, is_private_link }

// Whose ancestors, descendants and relatives to take. There's no limit if `generations` is none.
pub data Selection {
  ancestors: List<RecordId> = [],
  descendants: List<RecordId> = [],
  relatives: List<RecordId> = [],
  generations: Int? = none,
}

pub fn Selection.starts(self) -> List<RecordId> { @ancestors + @descendants + @relatives }

type Direction = ancestors | descendants

// A chain of links that aren't private leads from one of `starts` to this record. That is, it's on
// their side of any divide that only private links cross.
spec fn is_openly_joined(tree: Tree, starts: [RecordId], id: RecordId) -> Bool {
  every side: Set<RecordId> {
    if (every start in starts { side.has(start) }) and is_cut_off(tree, side) { side.has(id) }
  }
}

spec fn is_cut_off(tree: Tree, side: Set<RecordId>) -> Bool {
  every from in side {
    every to: RecordId {
      if is_open_link(tree, from, to) { side.has(to) }
    }
  }
}

spec fn is_open_link(tree: Tree, from: RecordId, to: RecordId) -> Bool {
  links = tree.links.get(from) else return false
  not is_private_link(tree.records, from, to)
    and (links.as_child.has(to)
      or links.as_partner.has(to)
      or links.partners.has(to)
      or any child in links.children { child.person == to })
}

// Returns the people and families in all of the selected branches.
pub fn members_of(tree: Tree, selection: Selection) -> Set<RecordId> {
  claim every id in result { is_openly_joined(tree, selection.starts(), id) }

  var members = follow(tree, selection.ancestors, :ancestors, selection.generations)
  members.add_all(follow(tree, selection.descendants, :descendants, selection.generations))
  members.add_all(relatives_of(tree, selection.relatives, selection.generations))
  members
}

// Goes up by at most `generations`, and then all the way down from each person and from the
// children of each family, whose parents may not be recorded.
fn relatives_of(tree: Tree, starts: [RecordId], generations: Int?) -> Set<RecordId> {
  claim every id in result { is_openly_joined(tree, starts, id) }

  var members = follow(tree, starts, :ancestors, generations), tops = List<RecordId>()
  for id in members {
    if tree.records[id].kind == :person {
      tops.push(id)
    } else {
      tops.extend(next_generation_in(tree, id, :descendants))
    }
  }

  members.add_all(follow(tree, tops, :descendants, none))
  members
}

// Returns the people and families that are reached from any of `starts`. Each family is visited
// once, however many of them lead to it. It comes with its partners, but their other families
// don't. Nothing is reached through a private link.
fn follow(
  tree: Tree,
  starts: [RecordId],
  direction: Direction,
  generations: Int?,
) -> Set<RecordId> {
  claim every id in result { is_openly_joined(tree, starts, id) }

  var members = Set.of(starts), followed = Set.of(starts)
  var generation = followed.keys(), depth = 0
  while not generation.is_empty() and depth != generations {
    invariant every id in members { is_openly_joined(tree, starts, id) }
    invariant every id in generation { members.has(id) }

    var next = List<RecordId>()
    for family in generation.flat_map(person => families_of(tree, person, direction)) {
      invariant every id in members { is_openly_joined(tree, starts, id) }
      invariant every id in next { members.has(id) }

      prove any person in generation { is_open_link(tree, person, family) }
      prove is_openly_joined(tree, starts, family)
      if not members.add(family) { continue }
      partners = openly_linked(tree, family, tree.links[family].partners)
      prove every person in partners { is_open_link(tree, family, person) }
      prove every person in partners { is_openly_joined(tree, starts, person) }
      members.extend(partners)
      for person in next_generation_in(tree, family, direction) {
        invariant every id in members { is_openly_joined(tree, starts, id) }
        invariant every id in next { members.has(id) }

        members.add(person)
        if followed.add(person) { next.push(person) }
      }
    }

    generation = next
    depth += 1
  }

  members
}

fn families_of(tree: Tree, person: RecordId, direction: Direction) -> List<RecordId> {
  claim every family in result { is_open_link(tree, person, family) }

  match direction {
    :ancestors => openly_linked(tree, person, tree.links[person].as_child)
    :descendants => openly_linked(tree, person, tree.links[person].as_partner)
  }
}

fn next_generation_in(tree: Tree, family: RecordId, direction: Direction) -> List<RecordId> {
  claim every person in result { is_open_link(tree, family, person) }

  match direction {
    :ancestors => openly_linked(tree, family, tree.links[family].partners)
    :descendants => openly_linked(tree, family, tree.links[family].all_children())
  }
}

fn openly_linked(tree: Tree, from: RecordId, linked: [RecordId]) -> List<RecordId> {
  linked.filter(to => not tree.has_private_link(from, to))
}
