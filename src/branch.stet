// Finds the people and families in a branch.
import ./gedcom { RecordId }
import ./tree { Tree, is_marked_link }

// Whose ancestors, descendants and relatives to take, and whom to leave out. There's no limit if
// `generations` is none.
pub data Selection {
  ancestors: List<RecordId> = [],
  descendants: List<RecordId> = [],
  relatives: List<RecordId> = [],
  left_out: Set<RecordId> = Set(),
  generations: Int? = none,
} where (ancestors + descendants + relatives).all(start => not left_out.has(start))

pub fn Selection.starts(self) -> List<RecordId> { @ancestors + @descendants + @relatives }

type Direction = ancestors | descendants

// What a branch is followed through: the tree, without the people who are left out.
data Graph { tree: read Tree, left_out: read Set<RecordId> }

// A chain of links that aren't marked leads from one of `starts` to this record, without going to
// anyone who's left out. That is, it's on their side of any divide that no other link crosses.
spec fn is_openly_joined(graph: Graph, starts: [RecordId], id: RecordId) -> Bool {
  every side: Set<RecordId> {
    if (every start in starts { side.has(start) }) and is_cut_off(graph, side) { side.has(id) }
  }
}

spec fn is_cut_off(graph: Graph, side: Set<RecordId>) -> Bool {
  every from in side {
    every to: RecordId {
      if is_open_link(graph, from, to) { side.has(to) }
    }
  }
}

spec fn is_open_link(graph: Graph, from: RecordId, to: RecordId) -> Bool {
  links = graph.tree.links.get(from) else return false
  not is_marked_link(graph.tree.records, from, to)
    and not graph.left_out.has(to)
    and (links.as_child.has(to)
      or links.as_partner.has(to)
      or links.partners.has(to)
      or any child in links.children { child.person == to })
}

// Returns the people and families in all of the selected branches.
pub fn members_of(tree: Tree, selection: Selection) -> Set<RecordId> {
  claim every start in selection.starts() { result.has(start) }

  // Whoever is left out isn't in the branch, and nobody is there only by way of them.
  claim every id in result { not selection.left_out.has(id) }
  claim every id in result {
    is_openly_joined(Graph { tree, left_out: selection.left_out }, selection.starts(), id)
  }

  graph = Graph { tree, left_out: selection.left_out }
  var members = follow(graph, selection.ancestors, :ancestors, selection.generations)
  members.add_all(follow(graph, selection.descendants, :descendants, selection.generations))
  members.add_all(relatives_of(graph, selection.relatives, selection.generations))
  members
}

// Goes up by at most `generations`, and then all the way down from each person and from the
// children of each family, whose parents may not be recorded.
fn relatives_of(graph: Graph, starts: [RecordId], generations: Int?) -> Set<RecordId> {
  claim every start in starts { result.has(start) }
  claim every id in result { starts.has(id) or not graph.left_out.has(id) }
  claim every id in result { is_openly_joined(graph, starts, id) }

  var members = follow(graph, starts, :ancestors, generations), tops = List<RecordId>()
  for id in members {
    invariant every top in tops { members.has(top) or not graph.left_out.has(top) }
    invariant every top in tops { is_openly_joined(graph, starts, top) }

    if graph.tree.records[id].kind == :person {
      tops.push(id)
    } else {
      tops.extend(next_generation_in(graph, id, :descendants))
    }
  }

  members.add_all(follow(graph, tops, :descendants, none))
  members
}

// Returns the people and families that are reached from any of `starts`. Each family is visited
// once, however many of them lead to it. It comes with its partners, but their other families
// don't. Nothing is reached through a marked link, or through anyone who's left out.
fn follow(
  graph: Graph,
  starts: [RecordId],
  direction: Direction,
  generations: Int?,
) -> Set<RecordId> {
  claim every start in starts { result.has(start) }
  claim every id in result { starts.has(id) or not graph.left_out.has(id) }
  claim every id in result { is_openly_joined(graph, starts, id) }

  var members = Set.of(starts), followed = Set.of(starts)
  var generation = followed.keys(), depth = 0
  while not generation.is_empty() and depth != generations {
    invariant every id in members { is_openly_joined(graph, starts, id) }
    invariant every id in generation { members.has(id) }

    var next = List<RecordId>()
    for family in generation.flat_map(person => families_of(graph, person, direction)) {
      prove any person in generation { is_open_link(graph, person, family) }
      prove is_openly_joined(graph, starts, family)
      if not members.add(family) { continue }
      partners = openly_linked(graph, family, graph.tree.links[family].partners)
      prove every person in partners { is_open_link(graph, family, person) }
      members.extend(partners)
      for person in next_generation_in(graph, family, direction) {
        members.add(person)
        if followed.add(person) { next.push(person) }
      }
    }

    generation = next
    depth += 1
  }

  members
}

fn families_of(graph: Graph, person: RecordId, direction: Direction) -> List<RecordId> {
  claim every family in result { is_open_link(graph, person, family) }

  match direction {
    :ancestors => openly_linked(graph, person, graph.tree.links[person].as_child)
    :descendants => openly_linked(graph, person, graph.tree.links[person].as_partner)
  }
}

fn next_generation_in(graph: Graph, family: RecordId, direction: Direction) -> List<RecordId> {
  claim every person in result { is_open_link(graph, family, person) }

  match direction {
    :ancestors => openly_linked(graph, family, graph.tree.links[family].partners)
    :descendants => openly_linked(graph, family, graph.tree.links[family].all_children())
  }
}

fn openly_linked(graph: Graph, from: RecordId, linked: [RecordId]) -> List<RecordId> {
  linked.filter(to => not graph.tree.has_marked_link(from, to) and not graph.left_out.has(to))
}
