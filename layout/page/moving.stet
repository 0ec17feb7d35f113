// Sliding and turning a cut.

part of page

// Moves a cut, without turning it, so that it runs through a point. Returns the balloons that it
// pushed.
pub fn Page.slide(edit self, id: CutId, through: Point) -> List<BalloonId> fails Refusal {
  claim if fails { identical(self, old self) }
  claim @id == old @id and @sheet == old @sheet
  claim keeps_its_balloons(old self, self)
  claim if (old self).can_slide(id, through) { succeeds }
  claim if succeeds { is_cut_slid(old self, self, id, through) }

  @move_cut(@find_cut(id).moved_to(through).border(:first))
}

// The page has that cut, and every panel would have room.
pub spec fn Page.can_slide(self, id: CutId, through: Point) -> Bool {
  @has_cut(id) and every panel in @panels {
    leave_room(panel.borders.map(border => slid(border, id, through)), @sheet)
  }
}

// That cut runs through the point now, no other cut has moved, and balloons moved only as they had
// to.
pub spec fn is_cut_slid(before: Page, after: Page, id: CutId, through: Point) -> Bool {
  after.panels.size == before.panels.size and every k, panel in after.panels {
    panel.borders == before.panels[k].borders.map(border => slid(border, id, through))
      and panel.has_settled(before.panels[k].balloons, before.sheet)
  }
}

spec fn slid(border: Border, id: CutId, through: Point) -> Border {
  claim result.cut.through == if border.cut.id == id { through } else { border.cut.through }
  claim result.side == border.side and result.cut.moved_to(border.cut.through) == border.cut

  if border.cut.id == id { border.cut.moved_to(through).border(border.side) } else { border }
}

// Moves a cut onto the line through two points, the shorter way round. Returns the balloons that it
// pushed.
pub fn Page.turn(edit self, id: CutId, from: Point, to: Point) -> List<BalloonId> fails Refusal {
  claim if fails { identical(self, old self) }
  claim @id == old @id and @sheet == old @sheet
  claim keeps_its_balloons(old self, self)
  claim if (old self).can_turn(id, from, to) { succeeds }
  claim if succeeds { is_cut_turned(old self, self, id, from, to) }

  @move_cut(@find_cut(id).turned(from, to, @sheet))
}

// The page has that cut, it can come round that way, and every panel would have room.
pub spec fn Page.can_turn(self, id: CutId, from: Point, to: Point) -> Bool {
  @find_cut(id) returns cut
    and cut.turned(from, to, @sheet) returns leading
    and leading.side == :first
    and @has_room_with(leading.cut)
}

// That cut has turned onto the line and nothing else has. If the line is parallel, that's a slide.
pub spec fn is_cut_turned(before: Page, after: Page, id: CutId, from: Point, to: Point) -> Bool {
  before.find_cut(id) returns was
    and any cut: Cut {
      cut.is_turned_from(was, from, to, before.sheet) and is_cut_moved(before, after, cut)
    }
    and (is_cut_slid(before, after, id, from) or not was.is_parallel_to(from, to))
}

// Moves a cut, given the new border of the panels on its first side. Returns the balloons that it
// pushed.
fn Page.move_cut(edit self, leading: Border) -> List<BalloonId> fails Refusal {
  spec cut = leading.cut

  proved require cut.has_gutter_for(@sheet)
  claim if fails { identical(self, old self) }
  claim @id == old @id and @sheet == old @sheet and @next_number == old @next_number
  claim keeps_its_balloons(old self, self)
  claim if leading.side == :first and (old self).has_room_with(cut) { succeeds }
  claim if succeeds { leading.side == :first and is_cut_moved(old self, self, cut) }

  // A move that would swap the cut's sides is refused, but only after the loop, since a squeezed
  // panel is the reason that comes first. It leaves the balloons out, as they can be slow to push.
  keeps_order = leading.side == :first

  var panels = List<Panel>(), moved = List<BalloonId>()
  for at, panel in @panels {
    // This is what moving_keeps_order needs of each panel.
    invariant if keeps_order {
      every k in 0..at {
        is_moved(@panels[k], panels[k], cut) and panels[k].is_valid_on(@sheet)
      }
    }

    borders = panel.borders.map(border => moved_border(border, leading))
    if keeps_order and borders == panel.borders {
      proof own_balloons_are_settled(panel, @sheet)
      panels.push(panel)
      continue
    }

    balloons = if keeps_order { panel.balloons[..] } else { [] }
    resized = Panel.new(panel.id, borders, balloons, @sheet) else fail :would_squeeze(panel.id)
    moved.append(resized.moved_balloons(balloons))
    panels.push(resized)
  }

  if not keeps_order { fail :backward_turn }

  proof moving_keeps_order(self, panels, cut)
  proof moving_keeps_a_tree(self, panels, cut)
  proof moving_keeps_balloons_distinct(self, panels)
  @panels = panels
  moved
}

// The panels on a moved cut's second side stay across the line from those on its first.
fn moved_border(border: Border, leading: Border) -> Border {
  claim if leading.side == :first { result == with_cut(border, leading.cut) }

  if border.cut.id != leading.cut.id { return border }
  if border.side == :first { leading } else { leading.opposite() }
}

spec fn with_cut(border: Border, cut: Cut) -> Border {
  claim result.side == border.side
  claim result.cut == if border.cut.id == cut.id { cut } else { border.cut }

  if border.cut.id == cut.id { cut.border(border.side) } else { border }
}

spec fn Page.has_room_with(self, cut: Cut) -> Bool {
  every panel in @panels {
    leave_room(panel.borders.map(border => with_cut(border, cut)), @sheet)
  }
}

// Each panel is on the side of that cut that it was on, no other cut has moved, and balloons moved
// only as they had to.
spec fn is_cut_moved(before: Page, after: Page, cut: Cut) -> Bool {
  after.panels.size == before.panels.size and every k, panel in after.panels {
    panel.borders == before.panels[k].borders.map(border => with_cut(border, cut))
      and panel.has_settled(before.panels[k].balloons, before.sheet)
  }
}

// Every panel has the same place in the reading order, and the same balloons.
pub spec fn keeps_its_balloons(before: Page, after: Page) -> Bool {
  after.panels.size == before.panels.size and every at, panel in after.panels {
    panel.id == before.panels[at].id and are_the_same(before.panels[at].balloons, panel.balloons)
  }
}

fn Page.find_cut(self, id: CutId) -> Cut fails Refusal {
  claim succeeds == @has_cut(id)
  claim if succeeds { result.id == id and result.has_gutter_for(@sheet) }
  claim if succeeds {
    every panel in @panels {
      every border in panel.borders { border.cut.id != id or border.cut == result }
    }
  } by {
    id_names_one_cut(self)
  }

  for panel in @panels {
    if panel.borders.first_where(border => border.cut.id == id) is some(own) { return own.cut }
  }

  fail :unknown_cut
}

spec fn Page.has_cut(self, id: CutId) -> Bool {
  any panel in @panels {
    any border in panel.borders { border.cut.id == id }
  }
}
