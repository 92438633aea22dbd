// Which boards are joined to each other, directly or through other boards.
import unicode
import ./pictures { Picture }
import ./stack

// Every board is joined to every other.
pub spec fn all_joined(all: [Picture]) -> Bool {
  every a in all {
    every b in all { are_joined(all, a, b) }
  }
}

spec fn are_joined(all: [Picture], a: Picture, b: Picture) -> Bool {
  any path: [Picture] { leads(all, path, a, b) }
}

// Each step of the path stays on a board, or crosses to another by a connector of the same name.
spec fn leads(all: [Picture], path: [Picture], from: Picture, to: Picture) -> Bool {
  path.size > 0
    and path[0] == from
    and path[path.size - 1] == to
    and (every picture in path { all.has(picture) })
    and every at in 1..path.size { touch(path[at - 1], path[at]) }
}

spec fn touch(a: Picture, b: Picture) -> Bool {
  unicode.name_key(a.board) == unicode.name_key(b.board)
    or stack.connector_key(a) == stack.connector_key(b)
}
