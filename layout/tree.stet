// What makes a page's panels the leaves of one tree of cuts, so that they neither overlap nor leave
// a hole. A panel's borders are its path through that tree.

import ./cut { Border, Side }

// Says whether these are the paths of one leaf and the next. They part at a cut, and then each
// stays next to it in reading order.
pub fn are_neighbours(earlier: [Border], later: [Border]) -> Bool {
  depth = earlier.find_last_where(border => border.side == :first) else return false
  depth < later.size
    and later[..depth] == earlier[..depth]
    and later[depth] == earlier[depth].cut.border(:second)
    and keeps_to(:first, later[depth + 1..])
}

pub fn keeps_to(side: Side, path: [Border]) -> Bool { path.all(border => border.side == side) }
