// What makes a page's panels the leaves of one tree of cuts, so that they neither overlap nor leave
// a hole. A panel's borders are its path through that tree.

part tree_lemmas

import ./cut { Border, Cut, Side }
import ./geometry { Point }

pub spec fn is_tree(paths: [List<Border>]) -> Bool {
  opaque

  paths.size > 0
    and every border in paths[0] { border.side == :first }
    and every border in paths[paths.size - 1] { border.side == :second }
    and every at in 1..paths.size { meet(paths[at - 1], paths[at]) }
}

// The paths are the same down to a cut, and the earlier one takes its first side.
pub spec fn fork_at(depth: Int, earlier: [Border], later: [Border]) -> Bool {
  0 <= depth < min(earlier.size, later.size)
    and every k in 0..depth { earlier[k] == later[k] }
    and earlier[depth].side == :first
    and later[depth] == earlier[depth].cut.border(:second)
}

// The paths fork, and then each stays next to that cut in reading order.
pub spec fn meet_at(depth: Int, earlier: [Border], later: [Border]) -> Bool {
  fork_at(depth, earlier, later)
    and every k in depth + 1..earlier.size { earlier[k].side == :second }
    and every k in depth + 1..later.size { later[k].side == :first }
}

pub spec fn meet(earlier: [Border], later: [Border]) -> Bool {
  any depth in 0..earlier.size { meet_at(depth, earlier, later) }
}

// Some cut has the one path on its first side, and the other on its second.
pub spec fn cross_forward(path: [Border], other: [Border]) -> Bool {
  any near in path {
    any far in other {
      near.cut.id == far.cut.id and near.side == :first and far.side == :second
    }
  }
}

// Returns the depth of the cut that parts a leaf from the next, which is the innermost that has it
// on its first side. The last leaf has none.
pub fn parting_depth(path: [Border]) -> Size? {
  path.find_last_where(border => border.side == :first)
}

// Says whether these are the paths of one leaf and the next.
pub fn are_neighbours(earlier: [Border], later: [Border]) -> Bool {
  claim result == meet(earlier, later)

  depth = parting_depth(earlier) else return false
  depth < later.size
    and later[..depth] == earlier[..depth]
    and later[depth] == earlier[depth].cut.border(:second)
    and keeps_to(:first, later[depth + 1..])
}

pub fn keeps_to(side: Side, path: [Border]) -> Bool { path.all(border => border.side == side) }
