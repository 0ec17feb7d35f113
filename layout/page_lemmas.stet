part of page

spec fn is_after(borders: [Border], id: CutId) -> Bool {
  any border in borders { border.cut.id == id and border.side == :second }
}

spec fn is_without_cut(before: [Border], after: [Border], id: CutId, earlier: Panel) -> Bool {
  every border in before { border.cut.id == id or after.has(border) }
    and every border in after {
      before.has(border)
        or (is_after(before, id) and border.side == :second and earlier.borders.has(border))
    }
    and every border in earlier.borders {
      if is_after(before, id) and border.side == :second and border.cut.id != id {
        after.has(border)
      }
    }
}

// What a rejoin at `at` makes of the panel that ends up at `place`.
spec fn is_regrown(page: Page, at: Int, id: CutId, place: Int, grown: Panel) -> Bool {
  if not (0 <= at < page.panels.size - 1 and 0 <= place < page.panels.size - 1) { return false }
  (panel, earlier) = (page.panels[old_place(place, at)], page.panels[at])

  grown.is_valid_on(page.sheet)
    and is_without_cut(panel.borders, grown.borders, id, earlier)
    and if place == at {
      grown.id == earlier.id
        and grown.covers(earlier)
        and grown.covers(panel)
        and grown.balloons == earlier.balloons + panel.balloons
    } else {
      is_unchanged(panel, grown)
    }
}

proof fn rejoining_keeps_order(page: Page, after: [Panel], at: Int, cut: Cut) {
  require after.size == page.panels.size - 1, 0 <= at < after.size
  require page.panels[at].borders.has(cut.border(:first))
  require page.panels[at + 1].borders.has(cut.border(:second))
  require every k in 0..after.size { is_regrown(page, at, cut.id, k, after[k]) }
  claim are_in_order(after)

  before = page.panels
  prove every k in 0..before.size {
    if is_after(before[k].borders, cut.id) { at < k }
  }

  prove every j in 0..after.size {
    every i in 0..j { are_divided(after[i], after[j]) }
  } by {
    (x, y) = (before[old_place(i, at)], before[old_place(j, at)])
    prove is_regrown(page, at, cut.id, i, after[i]) and is_regrown(page, at, cut.id, j, after[j])
    prove are_divided(x, y)
    if x.borders.any(border => border.cut.id == cut.id and border.side == :first) {
      // The cut that's gone may have divided these two. Then the one between x and the earlier
      // panel takes over.
      prove crosses_forward(x, before[at + 1])
      prove are_divided(x, before[at])
    }
  }

  prove every i in 0..after.size {
    every j in 0..after.size {
      if crosses_forward(after[i], after[j]) { i < j }
    }
  } by {
    (x, y) = (before[old_place(i, at)], before[old_place(j, at)])
    prove crosses_forward(x, y) or (is_after(y.borders, cut.id) and crosses_forward(x, before[at]))
  }
}

// The same as is_without_cut, but for the order of the borders.
spec fn is_respliced(before: [Border], after: [Border], id: CutId, earlier: Panel) -> Bool {
  opaque

  after == before.flat_map(border => replacement(border, before, id, earlier))
}

spec fn replacement(border: Border, path: [Border], id: CutId, earlier: Panel) -> [Border] {
  if border.cut.id != id { return [border] }
  if border.side == :first { return [] }
  earlier.borders.filter(inherited => inherited.side == :second and not path.has(inherited))
}

proof fn other_borders_stay(some_borders: [Border], path: [Border], id: CutId, earlier: Panel) {
  require every border in some_borders { border.cut.id != id }
  claim some_borders.flat_map(border => replacement(border, path, id, earlier)) == some_borders
}

proof fn rejoining_keeps_a_tree(page: Page, after: [Panel], at: Int, cut: Cut) {
  require after.size == page.panels.size - 1, 0 <= at < after.size
  require page.panels[at].borders.has(cut.border(:first))
  require page.panels[at + 1].borders.has(cut.border(:second))
  require every k in 0..after.size {
    is_respliced(page.panels[old_place(k, at)].borders, after[k].borders, cut.id, page.panels[at])
  }

  claim tree.is_tree(paths_of(after))

  (earlier, later) = (page.panels[at].borders, page.panels[at + 1].borders)
  depth = earlier.find(cut.border(:first)) else 0
  cut_has_one_place(page, at, depth, at + 1, later.find(cut.border(:second)) else 0)
  prove tree.meet(paths_of(page.panels)[at], paths_of(page.panels)[at + 1])
  prove every k in 0..after.size {
    tree.is_spliced(page.panels[old_place(k, at)].borders, after[k].borders, earlier, depth)
  } by {
    rejoining_splices(page, old_place(k, at), after[k].borders, at, depth)
  }

  tree.joining_keeps_a_tree(paths_of(page.panels), paths_of(after), at, depth)
}

proof fn rejoining_splices(page: Page, place: Int, after: [Border], at: Int, depth: Int) {
  require 0 <= place < page.panels.size, 0 <= at < page.panels.size - 1
  require tree.meet_at(depth, page.panels[at].borders, page.panels[at + 1].borders)

  spec path = page.panels[place].borders
  spec earlier = page.panels[at]
  spec id = earlier.borders[depth].cut.id

  require is_respliced(path, after, id, earlier)

  claim tree.is_spliced(path, after, earlier.borders, depth)

  prove every p in 0..path.size {
    every q in 0..earlier.borders.size {
      if path[p].cut.id == earlier.borders[q].cut.id {
        p == q and tree.reach_one_cut(p, path, earlier.borders)
      }
    }
  } by {
    cut_has_one_place(page, place, p, at, q)
  }

  if tree.reach_one_cut(depth, path, earlier.borders) {
    (above, below) = (path[..depth], path[depth + 1..])
    other_borders_stay(above, path, id, earlier)
    other_borders_stay(below, path, id, earlier)
    prove path == above + [path[depth]] + below
    prove after == above + replacement(path[depth], path, id, earlier) + below
    if path[depth].side == :second {
      (shared, own) = (earlier.borders[..depth + 1], earlier.borders[depth + 1..])
      prove every border in shared { border.side == :first or path.has(border) }
      prove every border in own { border.side == :second and not path.has(border) }
      prove earlier.borders == shared + own
      prove replacement(path[depth], path, id, earlier) == own
    }
  } else {
    other_borders_stay(path, path, id, earlier)
  }
}

proof fn cut_has_one_place(page: Page, i: Int, depth: Int, j: Int, other: Int) {
  require 0 <= i < page.panels.size, 0 <= depth < page.panels[i].borders.size
  require 0 <= j < page.panels.size, 0 <= other < page.panels[j].borders.size
  require page.panels[i].borders[depth].cut.id == page.panels[j].borders[other].cut.id
  claim depth == other and tree.reach_one_cut(depth, page.panels[i].borders, page.panels[j].borders)

  tree.cut_has_one_place(paths_of(page.panels), i, depth, j, other)
}

// Every cut is the one that parts some panel from the next.
proof fn cuts_follow_panels(page: Page) {
  claim every at, panel in page.panels {
    every depth, border in panel.borders {
      any earlier in page.panels {
        earlier.borders.find_last_where(own => own.side == :first) == depth
          and earlier.borders[depth].cut == border.cut
          and earlier.borders[..depth] == panel.borders[..depth]
      }
    }
  } by {
    tree.cut_parts_neighbours(paths_of(page.panels), at, depth)
  }
}

proof fn id_names_one_cut(page: Page) {
  claim every i, one in page.panels {
    every j, other in page.panels {
      every p, near in one.borders {
        every q, far in other.borders {
          if near.cut.id == far.cut.id { near.cut == far.cut }
        }
      }
    }
  } by {
    cut_has_one_place(page, i, p, j, q)
  }
}

proof fn cutting_keeps_order(page: Page, after: [Panel], at: Int, cut: Cut) {
  require tree.is_split(paths_of(page.panels), paths_of(after), at, cut),
    cut.id.number == page.next_number
  claim are_in_order(after)

  before = page.panels
  prove every j in 0..after.size {
    every i in 0..j { are_divided(after[i], after[j]) }
  } by {
    (x, y) = (if i <= at { i } else { i - 1 }, if j <= at { j } else { j - 1 })
    if x == y {
      prove after[i].borders.has(cut.border(:first))
    } else {
      prove are_divided(before[x], before[y])
      prove every border in before[y].borders { after[j].borders.has(border) }
    }
  }

  prove every i in 0..after.size {
    every j in 0..after.size {
      if crosses_forward(after[i], after[j]) { i < j }
    }
  } by {
    (x, y) = (if i <= at { i } else { i - 1 }, if j <= at { j } else { j - 1 })
    prove every border in after[i].borders {
      before[x].borders.has(border) or (border.cut == cut and (border.side == :second or i == at))
    }

    prove every border in after[j].borders {
      before[y].borders.has(border)
        or (border.cut == cut and (border.side == :first or j == at + 1))
    }

    prove crosses_forward(before[x], before[y]) or (i == at and j == at + 1)
  }
}

proof fn new_cut_is_not_backward(page: Page, after: Page, at: Int, cut: Cut) {
  require tree.is_split(paths_of(page.panels), paths_of(after.panels), at, cut)
  require cut.id.number == page.next_number, after.sheet == page.sheet
  require cut.has_first_side_for(page.panels[at].shape)
  claim not after.has_backward_cut(cut.id)

  whole = page.panels[at]
  shape_is_its_area(whole, page.sheet)
  prove every k, own in after.panels {
    every depth, border in own.borders {
      if border.cut.id == cut.id { border.cut == cut and own.borders[..depth] == whole.borders }
    }
  } by {
    was = if k <= at { k } else { k - 1 }
    prove page.panels[was].borders == paths_of(page.panels)[was]
  }
}

spec fn is_moved(before: Panel, after: Panel, cut: Cut) -> Bool {
  after.id == before.id
    and are_the_same(before.balloons, after.balloons)
    and after.borders == before.borders.map(border => with_cut(border, cut))
}

proof fn moving_keeps_order(page: Page, after: [Panel], cut: Cut) {
  require after.size == page.panels.size
  require every k in 0..after.size { is_moved(page.panels[k], after[k], cut) }
  claim are_in_order(after)

  prove every i in 0..after.size {
    every j in 0..after.size {
      are_related_alike(page.panels[i], page.panels[j], after[i], after[j])
    }
  }
}

proof fn moving_keeps_a_tree(page: Page, after: [Panel], cut: Cut) {
  require after.size == page.panels.size
  require every k in 0..after.size { is_moved(page.panels[k], after[k], cut) }
  claim tree.is_tree(paths_of(after))

  prove every k in 1..after.size { tree.meet(after[k - 1].borders, after[k].borders) } by {
    prove tree.meet(paths_of(page.panels)[k - 1], paths_of(page.panels)[k])
  }
}

spec fn are_related_alike(x: Panel, y: Panel, new_x: Panel, new_y: Panel) -> Bool {
  (not are_divided(x, y) or are_divided(new_x, new_y))
    and (crosses_forward(x, y) or not crosses_forward(new_x, new_y))
}

spec fn are_among(balloons: [Balloon], others: [Balloon]) -> Bool {
  every balloon in balloons {
    any other in others { other.id == balloon.id }
  }
}

proof fn halves_share_out_balloons(whole: Panel, cut: Cut, first: Panel, second: Panel) {
  require have_distinct_ids(whole.balloons)
  require is_half(whole, cut, :first, first), is_half(whole, cut, :second, second)
  claim have_distinct_ids(first.balloons) and have_distinct_ids(second.balloons)
  claim are_among(first.balloons, whole.balloons) and are_among(second.balloons, whole.balloons)
  claim share_no_id(first.balloons, second.balloons)
}

proof fn cutting_keeps_balloons_distinct(page: Page, after: [Panel], at: Int) {
  require 0 <= at < page.panels.size, after.size == page.panels.size + 1
  require every k in 0..after.size {
    have_distinct_ids(after[k].balloons)
      and are_among(after[k].balloons, page.panels[if k <= at { k } else { k - 1 }].balloons)
  }

  require share_no_id(after[at].balloons, after[at + 1].balloons)
  claim have_distinct_balloons(after)
}

proof fn moving_keeps_balloons_distinct(page: Page, after: [Panel]) {
  require after.size == page.panels.size
  require every k in 0..after.size { are_the_same(page.panels[k].balloons, after[k].balloons) }
  claim have_distinct_balloons(after)
}

proof fn rejoining_keeps_balloons_distinct(page: Page, after: [Panel], at: Int) {
  require are_joined(page.panels, after, at)
  claim have_distinct_balloons(after)
}

proof fn divided_panels_are_apart(earlier: Panel, later: Panel) {
  require are_divided(earlier, later)
  claim any border in earlier.borders {
    earlier.shape.is_within(border.cut.border(:first).bound())
      and later.shape.is_within(border.cut.border(:second).bound())
  }

  claim shuts_out(earlier, later.balloons) and shuts_out(later, earlier.balloons)

  if earlier.borders.first_where(border => divides(border, later)) is some(divider) {
    prove divider == divider.cut.border(:first)
    prove every balloon in later.balloons { not divider.bound().contains(balloon.oval.centre) } by {
      prove divider.cut.border(:second).bound().contains(balloon.oval.centre)
    }

    prove every balloon in earlier.balloons {
      not divider.cut.border(:second).bound().contains(balloon.oval.centre)
    }
  }
}

spec fn divides(border: Border, later: Panel) -> Bool {
  border.side == :first and later.borders.has(border.cut.border(:second))
}

spec fn shuts_out(panel: Panel, balloons: [Balloon]) -> Bool {
  any border in panel.borders {
    every balloon in balloons { not border.bound().contains(balloon.oval.centre) }
  }
}
