import ./cut { Border }
import ./geometry { Bound, Corner, Shape }
import ./ids { CutId, PanelId }
import ./sheet { Sheet }

pub type Panel {
  pub readonly id: PanelId,
  // The cuts that divide the frame down to this panel, outermost first.
  pub readonly borders: List<Border>,
  pub readonly shape: Shape,
  // The centre of a circle, as wide as the smallest panel, that fits inside this one.
  core: Corner,
}
  claim every border in @borders { @shape.is_within(border.bound()) }

// The panel is inside the frame, and hasn't been squeezed away.
pub spec fn Panel.fits(self, sheet: Sheet) -> Bool {
  every bound in sheet.frame.bounds() {
    @shape.is_within(bound) and bound.inset_for_circle(sheet.smallest_panel).depth(@core) >= 0
  }
    and every border in @borders {
      border.bound().inset_for_circle(sheet.smallest_panel).depth(@core) >= 0
    }
}

// Returns the panel that the borders leave of the frame, or none if they squeeze it away.
pub fn Panel.new(id: PanelId, take borders: List<Border>, sheet: Sheet) -> Panel? {
  claim if result is some(panel) {
    panel.id == id and panel.borders == borders and panel.fits(sheet)
  }

  bounds = all_bounds(borders, sheet)
  room = try sheet.frame.clipped(bounds.map(bound => bound.inset_for_circle(sheet.smallest_panel)))
  shape = try sheet.frame.clipped(borders.map(border => border.bound()))
  Panel { id, borders, shape, core: room.edges[0].from }
}

pub fn Panel.is_bounded_by(self, id: CutId) -> Bool { @borders.any(border => border.cut.id == id) }

// Says whether every corner of the other panel is within this one's borders.
pub fn Panel.covers(self, other: Panel) -> Bool {
  @borders.all(border => other.shape.is_within(border.bound()))
}

fn all_bounds(borders: [Border], sheet: Sheet) -> List<Bound> {
  claim every bound in sheet.frame.bounds() { result.has(bound) }
  claim every border in borders { result.has(border.bound()) }

  var bounds = borders.map(border => border.bound())
  bounds.extend(sheet.frame.bounds())
  bounds
}
