part of page

spec fn is_after(borders: [Border], id: CutId) -> Bool {
  any border in borders { border.cut.id == id and border.side == :second }
}

spec fn is_without_cut(before: [Border], after: [Border], id: CutId, earlier: Panel) -> Bool {
  every border in before { border.cut.id == id or after.has(border) }
    and every border in after {
      before.has(border)
        or (is_after(before, id) and border.side == :second and earlier.borders.has(border))
    }
    and every border in earlier.borders {
      if is_after(before, id) and border.side == :second and border.cut.id != id {
        after.has(border)
      }
    }
}

// Where a panel was, before the one at `at` was joined with the next.
spec fn old_place(place: Int, at: Int) -> Int {
  if place < at { place } else { place + 1 }
}

// What a rejoin at `at` makes of the panel that ends up at `place`.
spec fn is_regrown(page: Page, at: Int, id: CutId, place: Int, grown: Panel) -> Bool {
  if not (0 <= at < page.panels.size - 1 and 0 <= place < page.panels.size - 1) { return false }
  (panel, earlier) = (page.panels[old_place(place, at)], page.panels[at])

  grown.fits(page.sheet)
    and is_without_cut(panel.borders, grown.borders, id, earlier)
    and if place == at {
      grown.id == earlier.id
        and grown.covers(earlier)
        and grown.covers(panel)
        and grown.balloons == earlier.balloons + panel.balloons
    } else {
      is_unchanged(panel, grown)
    }
}

proof fn rejoining_keeps_order(page: Page, after: [Panel], at: Int, cut: Cut) {
  require after.size == page.panels.size - 1, 0 <= at < after.size
  require page.panels[at].borders.has(cut.border(:first))
  require page.panels[at + 1].borders.has(cut.border(:second))
  require every k in 0..after.size { is_regrown(page, at, cut.id, k, after[k]) }
  claim are_in_order(after)

  before = page.panels
  prove every k in 0..before.size {
    if is_after(before[k].borders, cut.id) { at < k }
  }

  prove every j in 0..after.size {
    every i in 0..j { are_divided(after[i], after[j]) }
  } by {
    (x, y) = (before[old_place(i, at)], before[old_place(j, at)])
    prove is_regrown(page, at, cut.id, i, after[i]) and is_regrown(page, at, cut.id, j, after[j])
    prove are_divided(x, y)
    if x.borders.any(border => border.cut.id == cut.id and border.side == :first) {
      // The cut that's gone may have divided these two. Then the one between x and the earlier
      // panel takes over.
      prove crosses_forward(x, before[at + 1])
      prove are_divided(x, before[at])
    }
  }

  prove every i in 0..after.size {
    every j in 0..after.size {
      if crosses_forward(after[i], after[j]) { i < j }
    }
  } by {
    (x, y) = (before[old_place(i, at)], before[old_place(j, at)])
    prove crosses_forward(x, y) or (is_after(y.borders, cut.id) and crosses_forward(x, before[at]))
  }
}

// The two sides of a cut have taken the place of the panel at `at`.
spec fn is_split(before: [Panel], after: [Panel], at: Int, cut: Cut) -> Bool {
  0 <= at < before.size
    and after.size == before.size + 1
    and every k in 0..at { after[k].borders == before[k].borders }
    and after[at].borders == before[at].borders + [cut.border(:first)]
    and after[at + 1].borders == before[at].borders + [cut.border(:second)]
    and every k in at + 2..after.size { after[k].borders == before[k - 1].borders }
}

proof fn cutting_keeps_order(page: Page, after: [Panel], at: Int, cut: Cut) {
  require is_split(page.panels, after, at, cut), cut.id.number == page.next_number
  claim are_in_order(after)

  before = page.panels
  prove every j in 0..after.size {
    every i in 0..j { are_divided(after[i], after[j]) }
  } by {
    (x, y) = (if i <= at { i } else { i - 1 }, if j <= at { j } else { j - 1 })
    if x == y {
      prove after[i].borders.has(cut.border(:first))
    } else {
      prove are_divided(before[x], before[y])
      prove every border in before[x].borders { after[i].borders.has(border) }
      prove every border in before[y].borders { after[j].borders.has(border) }
    }
  }

  prove every i in 0..after.size {
    every j in 0..after.size {
      if crosses_forward(after[i], after[j]) { i < j }
    }
  } by {
    (x, y) = (if i <= at { i } else { i - 1 }, if j <= at { j } else { j - 1 })
    prove every border in after[i].borders {
      before[x].borders.has(border) or (border.cut == cut and (border.side == :second or i == at))
    }

    prove every border in after[j].borders {
      before[y].borders.has(border)
        or (border.cut == cut and (border.side == :first or j == at + 1))
    }

    prove crosses_forward(before[x], before[y]) or (i == at and j == at + 1)
  }
}

spec fn is_slid(before: Panel, after: Panel, id: CutId, through: Point) -> Bool {
  after.id == before.id
    and are_the_same(before.balloons, after.balloons)
    and after.borders == before.borders.map(border => slid(border, id, through))
}

proof fn sliding_keeps_order(page: Page, after: [Panel], id: CutId, through: Point) {
  require after.size == page.panels.size
  require every k in 0..after.size { is_slid(page.panels[k], after[k], id, through) }
  claim are_in_order(after)

  prove every i in 0..after.size {
    every j in 0..after.size {
      are_related_alike(page.panels[i], page.panels[j], after[i], after[j])
    }
  } by {
    sliding_keeps_sides(page.panels[i], page.panels[j], after[i], after[j], id, through)
  }
}

spec fn are_related_alike(x: Panel, y: Panel, new_x: Panel, new_y: Panel) -> Bool {
  (not are_divided(x, y) or are_divided(new_x, new_y))
    and (crosses_forward(x, y) or not crosses_forward(new_x, new_y))
}

proof fn sliding_keeps_sides(
  x: Panel,
  y: Panel,
  new_x: Panel,
  new_y: Panel,
  id: CutId,
  through: Point,
) {
  require is_slid(x, new_x, id, through), is_slid(y, new_y, id, through)
  claim are_related_alike(x, y, new_x, new_y)
}

spec fn are_among(balloons: [Balloon], others: [Balloon]) -> Bool {
  every balloon in balloons {
    any other in others { other.id == balloon.id }
  }
}

proof fn halves_share_out_balloons(whole: Panel, cut: Cut, first: Panel, second: Panel) {
  require have_distinct_ids(whole.balloons)
  require is_half(whole, cut, :first, first), is_half(whole, cut, :second, second)
  claim have_distinct_ids(first.balloons) and have_distinct_ids(second.balloons)
  claim are_among(first.balloons, whole.balloons) and are_among(second.balloons, whole.balloons)
  claim share_no_id(first.balloons, second.balloons)
}

proof fn rejoining_keeps_balloons_distinct(page: Page, after: [Panel], at: Int) {
  require are_joined(page.panels, after, at)
  claim have_distinct_balloons(after)
}

proof fn divided_panels_are_apart(earlier: Panel, later: Panel) {
  require are_divided(earlier, later)
  claim any border in earlier.borders {
    earlier.shape.is_within(border.cut.border(:first).bound())
      and later.shape.is_within(border.cut.border(:second).bound())
  }

  claim shuts_out(earlier, later.balloons) and shuts_out(later, earlier.balloons)

  if earlier.borders.first_where(border => divides(border, later)) is some(divider) {
    prove divider == divider.cut.border(:first)
    prove every balloon in later.balloons { not divider.bound().contains(balloon.oval.centre) } by {
      prove divider.cut.border(:second).bound().contains(balloon.oval.centre)
    }

    prove every balloon in earlier.balloons {
      not divider.cut.border(:second).bound().contains(balloon.oval.centre)
    }
  }
}

spec fn shuts_out(panel: Panel, balloons: [Balloon]) -> Bool {
  any border in panel.borders {
    every balloon in balloons { not border.bound().contains(balloon.oval.centre) }
  }
}
