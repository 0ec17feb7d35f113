// The cut between each panel and the next: its gutter, and whether it's read backwards.

part of page

// Returns each cut and the shape of its gutter. There's one between each panel and the next.
pub fn Page.gutters(self) -> List<(Cut, Shape)> {
  claim result.size == @panels.size - 1
  claim every at in 0..result.size { @is_parted_by(result[at].0, at) }

  List.filled_by(@panels.size - 1, at => {
    (cut, depth) = @cut_after(at)
    (cut, @panels[at].gutter_at(depth, @sheet))
  })
}

// The cut runs between the panel at this position and the next.
pub spec fn Page.is_parted_by(self, cut: Cut, at: Int) -> Bool {
  0 <= at < @panels.size - 1
    and @panels[at].borders.has(cut.border(:first))
    and @panels[at + 1].borders.has(cut.border(:second))
}

// Lists the cuts whose other side would be first if they were drawn afresh, in the gutters' order.
pub fn Page.backward_cuts(self) -> List<CutId> {
  claim every id: CutId { result.has(id) == @has_backward_cut(id) }

  proof cuts_follow_panels(self)
  var backward = List<CutId>()
  for at in 0..@panels.size - 1 {
    invariant every id in backward { @has_backward_cut(id) }
    invariant every done in @panels[..at] {
      if done.borders.find_last_where(border => border.side == :first) is some(depth)
          and is_backward_at(depth, done.borders, @sheet) {
        backward.has(done.borders[depth].cut.id)
      }
    }

    (cut, depth) = @cut_after(at)
    if cut.is_backward_across(@panels[at].area_at(depth, @sheet)) { backward.push(cut.id) }
  }

  backward
}

pub spec fn Page.has_backward_cut(self, id: CutId) -> Bool {
  any panel in @panels {
    any depth, border in panel.borders {
      border.cut.id == id and is_backward_at(depth, panel.borders, @sheet)
    }
  }
}

// That cut doesn't have the first side that a new one would get, across the area that it divides.
spec fn is_backward_at(depth: Int, borders: [Border], sheet: Sheet) -> Bool {
  0 <= depth < borders.size
    and area_within(borders[..depth], sheet) is some(area)
    and not borders[depth].cut.has_first_side_for(area)
}

// Returns the cut that parts the panel at this position from the next, and its depth in the borders
// of both.
fn Page.cut_after(self, at: Size) -> (Cut, Size) {
  proved require at < @panels.size - 1
  claim tree.meet_at(result.1, @panels[at].borders, @panels[at + 1].borders)
  claim result.0 == @panels[at].borders[result.1].cut

  prove tree.meet(paths_of(@panels)[at], paths_of(@panels)[at + 1])
  borders = @panels[at].borders
  depth = tree.parting_depth(borders) else never
  (borders[depth].cut, depth)
}
