// Which boards are joined to each other, directly or through other boards.
part proofs/groups

import graph
import ./pictures { Picture }
import ./stack { board_key, connector_key }

// Two or more boards that are joined, and every connector that any of them has.
pub data Group { boards: List<Text>, connectors: List<Text> }

// A picture links a board to a connector. These are the keys of their names.
pub data Link { board: Text, connector: Text }

pub fn links_of(all: [Picture]) -> List<Link> {
  all.map(picture => Link { board: board_key(picture), connector: connector_key(picture) })
}

// Groups, boards and connectors are in the order in which the pictures first name them, and are
// spelled as they are there. A board that's joined to no other makes no group.
pub fn find(all: [Picture]) -> List<Group> {
  claim (result.size > 1) == are_separate(links_of(all))

  links = links_of(all)
  boards = first_positions(links.map(link => link.board))
  connectors = first_positions(links.map(link => link.connector))
  roots = number_sets(links, boards, connectors)
  sets = members_of_sets(roots)

  // Only the first picture of a board or a connector adds its name.
  found = sets.map(members => Group {
    boards: members.filter(at => boards[at] == at).map(at => all[at].board),
    connectors: members.filter(at => connectors[at] == at).map(at => all[at].connector),
  })

  prove every i, members in sets {
    (found[i].boards.size > 1) == has_company(links, links[members[0]])
  } by {
    a_set_has_two_boards(links, boards, roots, members)
  }

  proof two_groups_are_separate(links, roots, sets, found)
  found.filter(group => group.boards.size > 1)
}

// Gives each link a number, which it shares with just those that it's joined to. `boards` and
// `connectors` say where each link's board and connector first appear.
fn number_sets(all: [Link], boards: [Size], connectors: [Size]) -> List<Size> {
  proved require are_firsts(all.map(link => link.board), boards)
  proved require are_firsts(all.map(link => link.connector), connectors)
  claim are_set_numbers(all, result)

  proof joining_is_an_equivalence(all)
  var sets = graph.UnionFind.new()
  for at in 0..all.size {
    invariant every i, a in all {
      every j, b in all {
        if sets.smallest_in_set(i) == sets.smallest_in_set(j) { are_joined(all, a, b) }
      }
    }

    invariant every done in 0..at {
      sets.smallest_in_set(done) == sets.smallest_in_set(boards[done])
        and sets.smallest_in_set(done) == sets.smallest_in_set(connectors[done])
    }

    prove are_joined(all, all[at], all[boards[at]])
    prove are_joined(all, all[at], all[connectors[at]])
    _ = sets.union(at, boards[at])
    prove every i, a in all {
      every j, b in all {
        if sets.smallest_in_set(i) == sets.smallest_in_set(j) { are_joined(all, a, b) }
      }
    }

    _ = sets.union(at, connectors[at])
  }

  roots = sets.labels(all.size)
  proof joined_links_agree(all, roots)
  roots
}

// Returns the positions that have each number.
fn members_of_sets(roots: [Size]) -> List<List<Int>> {
  claim are_the_sets(roots, result)

  positions = List.filled_by(roots.size, at => at)
  sets = positions.group_by(at => roots[at]).values()
  prove every members in sets { is_rising(members) } by {
    spec root = roots[members[0]]
    prove members == positions.filter(at => roots[at] == root)
    filter_same(positions, at => roots[at] == root, at => roots.get(at) == root)
    a_filter_keeps_order(positions, at => roots.get(at) == root)
  }

  sets
}

// Returns, for each key, the position where it first appears.
fn first_positions(keys: [Text]) -> List<Size> {
  claim are_firsts(keys, result)

  var firsts = Map<Text, Size>(), positions = List<Size>()
  for at, key in keys {
    invariant every seen, first in firsts { first < at and keys[first] == seen }
    invariant every done in 0..at { firsts.get(keys[done]) == positions[done] }

    positions.push(firsts.get_or_insert(key, at))
  }

  positions
}

// Every board is joined to every other.
pub spec fn all_joined(all: [Link]) -> Bool {
  every a in all {
    every b in all { are_joined(all, a, b) }
  }
}

// If each connector is on two boards, then the boards are either all joined or separate.
pub proof fn joined_or_separate(all: [Link]) {
  require every a in all {
    any b in all { b.connector == a.connector and b.board != a.board }
  }

  claim all_joined(all) or are_separate(all)

  joining_is_an_equivalence(all)
}

// Two boards aren't joined to each other, though each is joined to some other board.
pub spec fn are_separate(all: [Link]) -> Bool {
  any a in all {
    any b in all {
      has_company(all, a) and has_company(all, b) and not are_joined(all, a, b)
    }
  }
}

spec fn has_company(all: [Link], a: Link) -> Bool {
  any other in all { other.board != a.board and are_joined(all, a, other) }
}

spec fn are_joined(all: [Link], a: Link, b: Link) -> Bool {
  opaque
  any route: Route { leads(all, route.steps, a, b) }
}

// An `any` over a bare list would only cover those that fit in memory.
spec data Route { steps: List<Link> }

// Each step stays on a board, or crosses to another by a connector of the same name.
spec fn leads(all: [Link], steps: [Link], from: Link, to: Link) -> Bool {
  steps.size > 0
    and steps[0] == from
    and steps[steps.size - 1] == to
    and (every link in steps { all.has(link) })
    and every at in 1..steps.size { touch(steps[at - 1], steps[at]) }
}

spec fn touch(a: Link, b: Link) -> Bool { a.board == b.board or a.connector == b.connector }
