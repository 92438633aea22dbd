// Which boards are joined to each other, directly or through other boards.
import graph
import ./pictures { Picture }
import ./stack { board_key, connector_key }

// Two or more boards that are joined, and every connector that any of them has.
pub data Group { boards: List<Text>, connectors: List<Text> }

// Groups, boards and connectors are in the order in which the pictures first name them, and are
// spelled as they are there. A board that's joined to no other makes no group.
pub fn find(all: [Picture]) -> List<Group> {
  boards = first_positions(all.map(picture => board_key(picture)))
  connectors = first_positions(all.map(picture => connector_key(picture)))
  var sets = graph.UnionFind.new()
  for at in 0..all.size {
    _ = sets.union(at, boards[at])
    _ = sets.union(at, connectors[at])
  }

  roots = sets.labels(all.size)
  joined = List.filled_by(all.size, at => at).group_by(at => roots[at]).values()
  joined
    .map(members => Group {
      boards: members.filter(at => boards[at] == at).map(at => all[at].board),
      connectors: members.filter(at => connectors[at] == at).map(at => all[at].connector),
    })
    .filter(group => group.boards.size > 1)
}

// Returns, for each key, the position where it first appears.
fn first_positions(keys: [Text]) -> List<Size> {
  var firsts = Map<Text, Size>(), positions = List<Size>()
  for at, key in keys { positions.push(firsts.get_or_insert(key, at)) }
  positions
}

// Every board is joined to every other.
pub spec fn all_joined(all: [Picture]) -> Bool {
  every a in all {
    every b in all { are_joined(all, a, b) }
  }
}

spec fn are_joined(all: [Picture], a: Picture, b: Picture) -> Bool {
  any path: [Picture] { leads(all, path, a, b) }
}

// Each step of the path stays on a board, or crosses to another by a connector of the same name.
spec fn leads(all: [Picture], path: [Picture], from: Picture, to: Picture) -> Bool {
  path.size > 0
    and path[0] == from
    and path[path.size - 1] == to
    and (every picture in path { all.has(picture) })
    and every at in 1..path.size { touch(path[at - 1], path[at]) }
}

spec fn touch(a: Picture, b: Picture) -> Bool {
  board_key(a) == board_key(b) or connector_key(a) == connector_key(b)
}
