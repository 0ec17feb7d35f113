part of tree

// Any two leaves of a tree are on opposite sides of a cut.
pub proof fn leaves_fork(paths: [List<Border>], i: Int, j: Int) {
  require is_tree(paths), 0 <= i < j < paths.size
  claim any depth in 0..paths[i].size { fork_at(depth, paths[i], paths[j]) }
  decreases j

  prove meet(paths[j - 1], paths[j])

  if i < j - 1 { leaves_fork(paths, i, j - 1) }
}

spec fn meeting_depth(earlier: [Border], later: [Border]) -> Int {
  opaque

  claim if meet(earlier, later) { meet_at(result, earlier, later) }

  earlier.find_last_where(border => border.side == :first) else 0
}

// Both paths come down the same way to the same cut, whichever sides of it they take.
pub spec fn reach_one_cut(depth: Int, path: [Border], other: [Border]) -> Bool {
  0 <= depth < min(path.size, other.size)
    and every k in 0..depth { path[k] == other[k] }
    and path[depth].cut == other[depth].cut
}

// Every cut on a path is the one between some leaf and the next.
pub proof fn cut_parts_neighbours(paths: [List<Border>], at: Int, depth: Int) {
  require is_tree(paths), 0 <= at < paths.size, 0 <= depth < paths[at].size
  claim any next in 1..paths.size {
    meet_at(depth, paths[next - 1], paths[next])
      and reach_one_cut(depth, paths[at], paths[next])
      and (next > at) == (paths[at][depth].side == :first)
  }

  decreases if paths[at][depth].side == :first { paths.size - at } else { at }

  next = if paths[at][depth].side == :first { at + 1 } else { at }
  fork = meeting_depth(paths[next - 1], paths[next])
  if fork > depth {
    cut_parts_neighbours(paths, if next > at { next } else { at - 1 }, depth)
  }
}

spec fn leads_to(path: [Border], point: Point) -> Bool {
  every border in path { border.cut.side_of(point) == border.side }
}

// Going down the tree by the point's side of each cut ends at a leaf. So far it has come `depth`
// cuts down, to where the leaf at `at` is the first.
pub proof fn point_has_a_leaf(paths: [List<Border>], point: Point, at: Int, depth: Int) {
  require is_tree(paths), 0 <= at < paths.size, 0 <= depth <= paths[at].size
  require every k, border in paths[at] {
    border.side == if k < depth { border.cut.side_of(point) } else { :first }
  }

  claim any path in paths { leads_to(path, point) }

  decreases (paths.size - at, paths[at].size - depth)

  if depth == paths[at].size { return }
  if paths[at][depth].cut.side_of(point) == :first {
    point_has_a_leaf(paths, point, at, depth + 1)
  } else {
    cut_parts_neighbours(paths, at, depth)
    prove every next in at + 1..paths.size {
      if meet_at(depth, paths[next - 1], paths[next])
          and reach_one_cut(depth, paths[at], paths[next]) {
        any path in paths { leads_to(path, point) }
      }
    } by {
      point_has_a_leaf(paths, point, next, depth + 1)
    }
  }
}

// If reading never returns to a cut's first side, no two cuts share an id.
pub proof fn cut_has_one_place(paths: [List<Border>], i: Int, depth: Int, j: Int, other: Int) {
  require is_tree(paths), 0 <= i < paths.size, 0 <= j < paths.size
  require 0 <= depth < paths[i].size, 0 <= other < paths[j].size
  require paths[i][depth].cut.id == paths[j][other].cut.id
  require every x in 0..paths.size {
    every y in 0..paths.size {
      if cross_forward(paths[x], paths[y]) { x < y }
    }
  }

  claim depth == other and reach_one_cut(depth, paths[i], paths[j])

  cut_parts_neighbours(paths, i, depth)
  cut_parts_neighbours(paths, j, other)

  // Each of the two cuts parts a leaf from the next. If those weren't the same leaves, reading
  // would return to a first side.
  prove every x in 1..paths.size {
    every y in 1..paths.size {
      if meet_at(depth, paths[x - 1], paths[x])
          and meet_at(other, paths[y - 1], paths[y])
          and paths[x][depth].cut.id == paths[y][other].cut.id {
        x == y and depth == other
      }
    }
  } by {
    // Each pair's earlier leaf is on the cut's first side, and the other pair's later one across
    // it.
    prove cross_forward(paths[x - 1], paths[y]) and cross_forward(paths[y - 1], paths[x])
  }
}

// The two sides of a cut have taken the place of the leaf at `at`.
pub spec fn is_split(before: [List<Border>], after: [List<Border>], at: Int, cut: Cut) -> Bool {
  0 <= at < before.size
    and after.size == before.size + 1
    and every k in 0..at { after[k] == before[k] }
    and after[at] == before[at] + [cut.border(:first)]
    and after[at + 1] == before[at] + [cut.border(:second)]
    and every k in at + 2..after.size { after[k] == before[k - 1] }
}

pub proof fn splitting_keeps_a_tree(
  before: [List<Border>],
  after: [List<Border>],
  at: Int,
  cut: Cut,
) {
  require is_tree(before), is_split(before, after, at, cut)
  claim is_tree(after)

  prove every k in 1..after.size { meet(after[k - 1], after[k]) } by {
    was = if k <= at { k } else { k - 1 }
    depth = if k == at + 1 { before[at].size } else { meeting_depth(before[was - 1], before[was]) }
    prove meet_at(depth, after[k - 1], after[k])
  }
}

// What a path becomes when the cut at this depth of `earlier` is removed. Whatever was on its
// second side moves into the place of `earlier`, the last leaf on its first side.
pub spec fn is_spliced(path: [Border], after: [Border], earlier: [Border], depth: Int) -> Bool {
  if not reach_one_cut(depth, path, earlier) { return after == path }
  gained = gained_by(path, earlier, depth)
  after.size == path.size - 1 + gained and every k in 0..after.size {
    after[k]
      == if k < depth {
        path[k]
      } else if k < depth + gained {
        earlier[k + 1]
      } else {
        path[k + 1 - gained]
      }
  }
}

spec fn gained_by(path: [Border], earlier: [Border], depth: Int) -> Int {
  if 0 <= depth < path.size and path[depth].side == :second { earlier.size - depth - 1 } else { 0 }
}

// Where a leaf was, before the one at `at` was joined with the next.
pub spec fn old_place(place: Int, at: Int) -> Int {
  if place < at { place } else { place + 1 }
}

pub proof fn joining_keeps_a_tree(
  before: [List<Border>],
  after: [List<Border>],
  at: Int,
  depth: Int,
) {
  require is_tree(before), after.size == before.size - 1, 0 <= at < after.size
  require meet_at(depth, before[at], before[at + 1])
  require every k in 0..after.size {
    is_spliced(before[old_place(k, at)], after[k], before[at], depth)
  }

  claim is_tree(after)

  (earlier, later) = (before[at], before[at + 1])
  prove every k in 1..after.size { meet(after[k - 1], after[k]) } by {
    was = old_place(k - 1, at)
    (x, y) = (before[was], before[was + 1])
    fork = meeting_depth(x, y)
    if k == at {
      joined_leaf_meets(x, after[k - 1], earlier, later, after[k], depth, fork)
    } else {
      if k < at { leaves_fork(before, k, at) } else { leaves_fork(before, at, k) }

      // Only the two that are joined meet at the cut that's removed.
      prove not (fork == depth and reach_one_cut(depth, x, earlier))
      spliced_leaves_meet(x, after[k - 1], y, after[k], earlier, depth, fork)
    }
  }
}

proof fn joined_leaf_meets(
  x: [Border],
  new_x: [Border],
  earlier: [Border],
  later: [Border],
  joined: [Border],
  depth: Int,
  fork: Int,
) {
  require meet_at(fork, x, earlier), meet_at(depth, earlier, later)
  require is_spliced(x, new_x, earlier, depth), is_spliced(later, joined, earlier, depth)
  claim meet(new_x, joined)
}

proof fn spliced_leaves_meet(
  x: [Border],
  new_x: [Border],
  y: [Border],
  new_y: [Border],
  earlier: [Border],
  depth: Int,
  fork: Int,
) {
  require meet_at(fork, x, y), not (fork == depth and reach_one_cut(depth, x, earlier))
  require 0 <= depth, every k in depth + 1..earlier.size { earlier[k].side == :second }
  require is_spliced(x, new_x, earlier, depth), is_spliced(y, new_y, earlier, depth)
  claim meet(new_x, new_y)
}
