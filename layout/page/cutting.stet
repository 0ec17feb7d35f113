// Cutting a panel in two.

part of page

// What a cut made. `first` is read first, and has the id of the panel that was cut.
pub data Split {
  cut: CutId,
  first: PanelId,
  second: PanelId,
  // The balloons that had to be pushed out of the new gutter.
  moved: List<BalloonId>,
}

pub fn Page.cut(edit self, id: PanelId, from: Point, to: Point) -> Split fails Refusal {
  claim if fails { identical(self, old self) }
  claim @id == old @id and @sheet == old @sheet
  claim if (old self).can_cut(id, from, to) { succeeds }
  claim if succeeds {
    result.first == id and is_cut(old self, self, from, to, result)
  }

  claim if succeeds {
    result.cut == CutId { page: @id, number: old @next_number }
      and result.second == PanelId { page: @id, number: old @next_number }
  }

  claim if succeeds { not @has_backward_cut(result.cut) }

  (at, number) = (@position(id), @unused_number())
  whole = @panels[at]
  cut = Cut.new(CutId { page: @id, number }, whole.shape, from, to, @sheet) else fail :no_line
  new_id = PanelId { page: @id, number }
  first = half(whole, cut, :first, id, @sheet) else fail :would_squeeze(id)
  second = half(whole, cut, :second, new_id, @sheet) else fail :would_squeeze(id)
  moved = first.moved_balloons(whole.balloons) + second.moved_balloons(whole.balloons)

  proof halves_share_out_balloons(whole, cut, first, second)
  spec before = self
  @panels[at] = first
  @panels.insert(at + 1, second)
  proof cutting_keeps_order(before, @panels, at, cut)
  proof cutting_keeps_balloons_distinct(before, @panels, at)
  proof tree.splitting_keeps_a_tree(paths_of(before.panels), paths_of(@panels), at, cut)
  @next_number += 1
  proof new_cut_is_not_backward(before, self, at, cut)
  Split { cut: cut.id, first: id, second: new_id, moved }
}

// Both halves would have room.
pub spec fn Page.can_cut(self, id: PanelId, from: Point, to: Point) -> Bool {
  @has_ids_left() and any whole in @panels {
    whole.id == id
      and Cut.new(CutId { page: @id, number: @next_number }, whole.shape, from, to, @sheet)
        is some(cut)
      and leave_room(whole.borders + [cut.border(:first)], @sheet)
      and leave_room(whole.borders + [cut.border(:second)], @sheet)
  }
}

// The two halves take the panel's place, and no other panel changes. **No balloon is lost:** each
// goes to the half on its side of the line.
pub spec fn is_cut(before: Page, after: Page, from: Point, to: Point, split: Split) -> Bool {
  after.panels.size == before.panels.size + 1 and any at, whole in before.panels {
    whole.id == split.first
      and after.panels[at].id == split.first
      and after.panels[at + 1].id == split.second
      and Cut.new(split.cut, whole.shape, from, to, before.sheet) is some(cut)
      and cut.has_first_side_for(whole.shape)
      and is_half(whole, cut, :first, after.panels[at])
      and is_half(whole, cut, :second, after.panels[at + 1])
      and after.panels[at].has_settled(balloons_on(:first, cut, whole), before.sheet)
      and after.panels[at + 1].has_settled(balloons_on(:second, cut, whole), before.sheet)
      and after.panels[..at] == before.panels[..at]
      and after.panels[at + 2..] == before.panels[at + 1..]
  }
}

fn half(whole: Panel, cut: Cut, side: Side, id: PanelId, sheet: Sheet) -> Panel? {
  claim if result is some(panel) {
    panel.id == id
      and panel.is_valid_on(sheet)
      and is_half(whole, cut, side, panel)
      and panel.has_settled(balloons_on(side, cut, whole), sheet)
  } else {
    not leave_room(whole.borders + [cut.border(side)], sheet)
  }

  balloons = whole.balloons.filter(balloon => cut.side_of(balloon.oval.centre) == side)
  Panel.new(id, whole.borders + [cut.border(side)], balloons, sheet)
}

spec fn is_half(whole: Panel, cut: Cut, side: Side, panel: Panel) -> Bool {
  panel.borders == whole.borders + [cut.border(side)]
    and are_the_same(balloons_on(side, cut, whole), panel.balloons)
}

spec fn balloons_on(side: Side, cut: Cut, whole: Panel) -> [Balloon] {
  whole.balloons.filter(balloon => cut.side_of(balloon.oval.centre) == side)
}
