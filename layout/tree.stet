// What makes a page's panels the leaves of one tree of cuts, so that they neither overlap nor leave
// a hole. A panel's borders are its path through that tree.

import ./cut { Border, Side }

pub spec fn is_tree(paths: [List<Border>]) -> Bool {
  paths.size > 0
    and every border in paths[0] { border.side == :first }
    and every border in paths[paths.size - 1] { border.side == :second }
    and every at in 1..paths.size { meet(paths[at - 1], paths[at]) }
}

// The paths are the same down to a cut, and the earlier one takes its first side.
pub spec fn fork_at(depth: Int, earlier: [Border], later: [Border]) -> Bool {
  0 <= depth < min(earlier.size, later.size)
    and every k in 0..depth { earlier[k] == later[k] }
    and earlier[depth].side == :first
    and later[depth] == earlier[depth].cut.border(:second)
}

// The paths fork, and then each stays next to that cut in reading order.
pub spec fn meet_at(depth: Int, earlier: [Border], later: [Border]) -> Bool {
  fork_at(depth, earlier, later)
    and every k in depth + 1..earlier.size { earlier[k].side == :second }
    and every k in depth + 1..later.size { later[k].side == :first }
}

pub spec fn meet(earlier: [Border], later: [Border]) -> Bool {
  any depth in 0..earlier.size { meet_at(depth, earlier, later) }
}

// Says whether these are the paths of one leaf and the next.
pub fn are_neighbours(earlier: [Border], later: [Border]) -> Bool {
  claim result == meet(earlier, later)

  depth = earlier.find_last_where(border => border.side == :first) else return false
  depth < later.size
    and later[..depth] == earlier[..depth]
    and later[depth] == earlier[depth].cut.border(:second)
    and keeps_to(:first, later[depth + 1..])
}

pub fn keeps_to(side: Side, path: [Border]) -> Bool { path.all(border => border.side == side) }

// Any two leaves of a tree are on opposite sides of a cut.
pub proof fn leaves_fork(paths: [List<Border>], i: Int, j: Int) {
  require is_tree(paths), 0 <= i < j < paths.size
  claim any depth in 0..paths[i].size { fork_at(depth, paths[i], paths[j]) }
  decreases j

  prove meet(paths[j - 1], paths[j])

  if i < j - 1 {
    leaves_fork(paths, i, j - 1)
    prove every one in 0..paths[i].size {
      every other in 0..paths[j - 1].size {
        if fork_at(one, paths[i], paths[j - 1]) and fork_at(other, paths[j - 1], paths[j]) {
          fork_at(min(one, other), paths[i], paths[j])
        }
      }
    }
  }
}
