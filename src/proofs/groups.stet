// Lemmas that help to prove the claims about groups.
part of groups

spec fn are_set_numbers(all: [Link], roots: [Size]) -> Bool {
  roots.size == all.size and every i, a in all {
    every j, b in all { (roots[i] == roots[j]) == are_joined(all, a, b) }
  }
}

spec fn are_firsts(keys: [Text], positions: [Size]) -> Bool {
  positions.size == keys.size
    and (every i, first in positions { first <= i and keys[first] == keys[i] })
    and every i, a in keys {
      every j, b in keys {
        if a == b { positions[i] == positions[j] }
      }
    }
}

// Each number has one of the sets, which is all of its positions in order.
spec fn are_the_sets(roots: [Size], sets: [List<Int>]) -> Bool {
  (every members in sets { is_one_set(roots, members) })
    and (every at in 0..roots.size {
      any members in sets { members.has(at) }
    })
    and every i, a in sets {
      every j, b in sets { i == j or roots[a[0]] != roots[b[0]] }
    }
}

spec fn is_one_set(roots: [Size], members: [Int]) -> Bool {
  members.size > 0
    and is_rising(members)
    and (every at in members { 0 <= at < roots.size })
    and every at in 0..roots.size { members.has(at) == (roots[at] == roots[members[0]]) }
}

spec fn is_rising(xs: [Int]) -> Bool {
  every i, a in xs {
    every j, b in xs {
      if i < j { a < b }
    }
  }
}

proof fn a_path_joins(all: [Link], path: [Link], a: Link, b: Link) {
  require leads(all, path, a, b)
  claim are_joined(all, a, b)
}

proof fn joining_is_symmetric(all: [Link], a: Link, b: Link) {
  require are_joined(all, a, b)
  claim are_joined(all, b, a)

  prove every path: Route {
    if leads(all, path.steps, a, b) { are_joined(all, b, a) }
  } by {
    a_path_joins(all, path.steps.reversed(), b, a)
  }
}

proof fn joining_is_transitive(all: [Link], a: Link, b: Link, c: Link) {
  require are_joined(all, a, b), are_joined(all, b, c)
  claim are_joined(all, a, c)

  prove every first: Route {
    every second: Route {
      if leads(all, first.steps, a, b) and leads(all, second.steps, b, c) { are_joined(all, a, c) }
    }
  } by {
    a_path_joins(all, first.steps + second.steps, a, c)
  }
}

proof fn joining_is_an_equivalence(all: [Link]) {
  claim every a in all {
    every b in all {
      if touch(a, b) { are_joined(all, a, b) }
    }
  } by {
    a_path_joins(all, [a, b], a, b)
  }

  claim every a in all {
    every b in all {
      if are_joined(all, a, b) { are_joined(all, b, a) }
    }
  } by {
    joining_is_symmetric(all, a, b)
  }

  claim every a in all {
    every b in all {
      every c in all {
        if are_joined(all, a, b) and are_joined(all, b, c) { are_joined(all, a, c) }
      }
    }
  } by {
    joining_is_transitive(all, a, b, c)
  }
}

spec fn touching_links_agree(all: [Link], roots: [Size]) -> Bool {
  roots.size == all.size and every i, a in all {
    every j, b in all {
      if touch(a, b) { roots[i] == roots[j] }
    }
  }
}

proof fn joined_links_agree(all: [Link], roots: [Size]) {
  require touching_links_agree(all, roots)
  claim every i, a in all {
    every j, b in all {
      if are_joined(all, a, b) { roots[i] == roots[j] }
    }
  } by {
    prove every path: Route {
      if leads(all, path.steps, a, b) { roots[i] == roots[j] }
    } by {
      a_path_keeps_its_number(all, roots, path.steps, i, j)
    }
  }
}

proof fn a_path_keeps_its_number(all: [Link], roots: [Size], path: [Link], i: Int, j: Int) {
  require touching_links_agree(all, roots), 0 <= i < all.size, 0 <= j < all.size
  require leads(all, path, all[i], all[j])
  claim roots[i] == roots[j]
  decreases path.size

  if path.size > 1 and all.find(path[path.size - 2]) is some(before) {
    a_path_keeps_its_number(all, roots, path[..path.size - 1], i, before)
  }
}

proof fn a_filter_keeps_order(xs: [Int], passes: fn(Int) -> Bool) {
  require is_rising(xs)
  claim is_rising(xs.filter(passes))

  if xs.size > 0 { a_filter_keeps_order(xs[..xs.size - 1], passes) }
}

proof fn a_filter_keeps_two<T: Exact>(xs: [T], passes: fn(T) -> Bool) {
  claim (xs.filter(passes).size > 1) == any i, a in xs {
    any j, b in xs { i < j and passes(a) and passes(b) }
  }

  if xs.size > 0 { a_filter_keeps_two(xs[..xs.size - 1], passes) }
}

proof fn a_set_has_two_boards(all: [Link], boards: [Size], roots: [Size], members: [Int]) {
  require are_set_numbers(all, roots), are_firsts(all.map(link => link.board), boards)
  require is_one_set(roots, members)
  claim (members.filter(at => boards[at] == at).size > 1) == has_company(all, all[members[0]])

  a_filter_keeps_two(members, at => boards.get(at) == at)
  joining_is_an_equivalence(all)

  prove every at in members { members.has(boards[at]) and boards[boards[at]] == boards[at] }
}

proof fn two_groups_are_separate(all: [Link], roots: [Size], sets: [List<Int>], found: [Group]) {
  require are_set_numbers(all, roots), found.size == sets.size
  require are_the_sets(roots, sets)
  require every i, members in sets {
    (found[i].boards.size > 1) == has_company(all, all[members[0]])
  }

  claim (found.filter(group => group.boards.size > 1).size > 1) == are_separate(all)

  a_filter_keeps_two(found, group => group.boards.size > 1)
  prove every i, a in all {
    every j, b in all {
      if roots[i] == roots[j] and has_company(all, a) { has_company(all, b) }
    }
  }
}
