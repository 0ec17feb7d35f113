// The cut between each panel and the next: its gutter, and whether it's read backwards.

part of page

// Returns each cut and the shape of its gutter. There's one between each panel and the next.
pub fn Page.gutters(self) -> List<(Cut, Shape)> {
  claim result.size == @panels.size - 1
  claim every at in 0..result.size { @is_parted_by(result[at].0, at) }

  List.filled_by(@panels.size - 1, at => {
    (earlier, later) = (@panels[at], @panels[at + 1])
    cut = cut_between(earlier, later)
    (cut, earlier.gutter_before(later, cut, @sheet))
  })
}

// The cut runs between the panel at this position and the next.
pub spec fn Page.is_parted_by(self, cut: Cut, at: Int) -> Bool {
  0 <= at < @panels.size - 1
    and @panels[at].borders.has(cut.border(:first))
    and @panels[at + 1].borders.has(cut.border(:second))
}

// Lists the cuts whose other side would be first if they were drawn afresh, in the gutters' order.
pub fn Page.backward_cuts(self) -> List<CutId> {
  claim every id: CutId { result.has(id) == @has_backward_cut(id) }

  proof cuts_follow_panels(self)
  var backward = List<CutId>()
  for at, panel in @panels {
    invariant every id in backward { @has_backward_cut(id) }
    invariant every done in @panels[..at] {
      if done.borders.find_last_where(border => border.side == :first) is some(depth)
          and is_backward_at(depth, done.borders, @sheet) {
        backward.has(done.borders[depth].cut.id)
      }
    }

    // The cut that parts a panel from the next is the innermost that has it on its first side.
    depth = panel.borders.find_last_where(border => border.side == :first) else continue
    cut = panel.borders[depth].cut
    if cut.is_backward_across(panel.area_at(depth, @sheet)) { backward.push(cut.id) }
  }

  backward
}

pub spec fn Page.has_backward_cut(self, id: CutId) -> Bool {
  any panel in @panels {
    any depth, border in panel.borders {
      border.cut.id == id and is_backward_at(depth, panel.borders, @sheet)
    }
  }
}

// That cut doesn't have the first side that a new one would get, across the area that it divides.
spec fn is_backward_at(depth: Int, borders: [Border], sheet: Sheet) -> Bool {
  0 <= depth < borders.size
    and area_within(borders[..depth], sheet) is some(area)
    and not borders[depth].cut.has_first_side_for(area)
}

fn cut_between(earlier: Panel, later: Panel) -> Cut {
  proved require are_divided(earlier, later)
  claim earlier.borders.has(result.border(:first)) and later.borders.has(result.border(:second))

  divider = earlier.borders.last_where(border => divides(border, later)) else never
  divider.cut
}

fn divides(border: Border, later: Panel) -> Bool {
  border.side == :first and later.borders.has(border.cut.border(:second))
}
