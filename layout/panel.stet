part panel_lemmas

import ./balloon { Balloon, are_the_same }
import ./cut { Border, Cut, Side, lean, sides_are_apart }
import ./geometry { Bound, Corner, HalfPlane, Point, Shape, Spot }
import ./ids { BalloonId, PanelId }
import ./sheet { Sheet }
import ./tree

pub type Panel {
  pub readonly id: PanelId,
  // The cuts that divide the frame down to this panel, outermost first.
  pub readonly borders: List<Border>,
  pub readonly shape: Shape,
  pub readonly balloons: List<Balloon>,
  // The centre of a circle, as wide as the smallest panel, that fits inside this one.
  core: Corner,
}
  claim every border in @borders { @shape.is_within(border.bound()) }
  claim every balloon in @balloons {
    every border in @borders { border.bound().contains(balloon.oval.centre) }
  }

// The panel and its balloons' centres are inside the frame, it fills its room, and it hasn't been
// squeezed away.
pub spec fn Panel.is_valid_on(self, sheet: Sheet) -> Bool {
  fills(@shape, @borders, sheet)
    and follow_from(@shape, @core, @borders, sheet)
    and every bound in sheet.frame.bounds() {
      @shape.is_within(bound)
        and bound.inset_for_circle(sheet.smallest_panel).depth(@core) >= 0
        and every balloon in @balloons { bound.contains(balloon.oval.centre) }
    }
    and every border in @borders {
      border.bound().inset_for_circle(sheet.smallest_panel).depth(@core) >= 0
    }
}

// The shape takes up all that the borders leave of the frame.
spec fn fills(shape: Shape, borders: [Border], sheet: Sheet) -> Bool {
  opaque

  every spot: Spot {
    if sheet.frame.surrounds(spot) and every border in borders { border.bound().surrounds(spot) } {
      shape.surrounds(spot)
    }
  }
}

// Nothing but the borders went into the shape and the core, so a save needn't hold those.
spec fn follow_from(shape: Shape, core: Corner, borders: List<Border>, sheet: Sheet) -> Bool {
  opaque

  room_within(borders, sheet) is some(room) and room.shape == shape and room.core == core
}

// The borders leave room for a circle that's as wide as the smallest panel.
pub spec fn leave_room(borders: [Border], sheet: Sheet) -> Bool {
  any centre: Spot { leave_room_at(centre, borders, sheet) }
}

pub spec fn leave_room_at(centre: Spot, borders: [Border], sheet: Sheet) -> Bool {
  every bound in sheet.frame.bounds() { bound.holds_circle(centre, sheet.smallest_panel) }
    and every border in borders { border.bound().holds_circle(centre, sheet.smallest_panel) }
}

pub spec fn Panel.contains(self, point: Point, sheet: Sheet) -> Bool {
  every bound in sheet.frame.bounds() { bound.contains(point) }
    and every border in @borders { border.bound().contains(point) }
}

// Each balloon stayed put if its centre is in this panel, and otherwise moved the shortest way in.
pub spec fn Panel.has_settled(self, before: [Balloon], sheet: Sheet) -> Bool {
  balloon.are_settled(
    before,
    @balloons,
    @borders.map(border => border.bound()) + sheet.frame.bounds(),
    sheet.frame,
  )
}

// Returns the panel that the borders leave of the frame, or none if they squeeze it away. Any of
// the balloons that they leave outside are pushed in.
pub fn Panel.new(
  id: PanelId,
  take borders: List<Border>,
  balloons: [Balloon],
  sheet: Sheet,
) -> Panel? {
  claim if result is some(panel) {
    panel.id == id
      and panel.borders == borders
      and panel.is_valid_on(sheet)
      and are_the_same(balloons, panel.balloons)
      and panel.has_settled(balloons, sheet)
  }

  claim if leave_room(borders, sheet) { result is not none }
  claim every other: Panel {
    if other.is_valid_on(sheet) and other.borders == borders {
      result is some(panel) and panel == Panel { ..other, id, balloons: panel.balloons }
    }
  }

  Room { bounds, shape, core } = take (try room_within(borders, sheet))
  proof core_rounds_to_a_point(core, bounds, sheet)
  kept = balloon.all_kept_within(balloons, bounds, sheet.frame)
  Panel { id, borders, shape, balloons: kept, core }
}

data Room { bounds: List<Bound>, shape: Shape, core: Corner }

fn room_within(borders: [Border], sheet: Sheet) -> Room? {
  bounds = all_bounds(borders, sheet)
  core = try find_core(bounds, sheet)
  shape = try area_within(borders, sheet)
  Room { bounds, shape, core }
}

// Returns the frame, less what the borders take off, gutters included.
pub fn area_within(borders: [Border], sheet: Sheet) -> Shape? { part_within([], borders, sheet) }

// Returns the part of that area that's within some more bounds. Those clip it first, which settles
// the corner that its outline starts at. Callers can see that, so keep the order.
fn part_within(bounds: [HalfPlane], borders: [Border], sheet: Sheet) -> Shape? {
  sheet.frame.clipped(followed_by(bounds, borders))
}

// Every edit comes here, so this allocates one list where `+` would allocate two.
fn followed_by(bounds: [HalfPlane], borders: [Border]) -> List<HalfPlane> {
  claim result == bounds + borders.map(border => border.bound())

  List.filled_by(bounds.size + borders.size, at => {
    if at < bounds.size { bounds[at] } else { borders[at - bounds.size].bound() }
  })
}

fn find_core(bounds: [Bound], sheet: Sheet) -> Corner? {
  claim if result is some(core) {
    every bound in bounds {
      bound.inset_for_circle(sheet.smallest_panel).depth(core) >= 0
    }
  }

  claim every centre: Spot {
    if sheet.frame.surrounds(centre)
        and every bound in bounds { bound.holds_circle(centre, sheet.smallest_panel) } {
      result is not none
    }
  }

  room = try sheet.frame.clipped(bounds.map(bound => bound.inset_for_circle(sheet.smallest_panel)))
  room.edges[0].from
}

// Returns this panel with other balloons, or none if one of their centres is outside it.
pub fn Panel.with_balloons(self, take balloons: List<Balloon>, sheet: Sheet) -> Panel? {
  claim (result is not none) == every balloon in balloons { @contains(balloon.oval.centre, sheet) }
  claim if result is some(panel) { panel == Panel { ..self, balloons } }
  claim if result is some(panel) and @is_valid_on(sheet) { panel.is_valid_on(sheet) }

  bounds = all_bounds(@borders, sheet)
  if not balloons.all(balloon => balloon.is_within(bounds)) { return none }
  Panel { ..self, balloons }
}

// Lists which of this panel's balloons aren't where they were in `before`.
pub fn Panel.moved_balloons(self, before: [Balloon]) -> List<BalloonId> {
  @balloons.filter(balloon => not before.has(balloon)).map(balloon => balloon.id)
}

// Says whether every corner of the other panel is within this one's borders.
pub fn Panel.covers(self, other: Panel) -> Bool {
  @borders.all(border => other.shape.is_within(border.bound()))
}

// Returns the gutter of the cut at this depth of the panel's borders. It runs right across the area
// that the cut divides.
pub fn Panel.gutter_at(self, depth: Size, sheet: Sheet) -> Shape {
  proved require @is_valid_on(sheet) and depth < @borders.size
  proved require any later: Panel {
    later.is_valid_on(sheet) and tree.fork_at(depth, @borders, later.borders)
  }

  proof gutter_has_area(self, depth, sheet)

  part_within(@borders[depth].cut.gutter_bounds(), @borders[..depth], sheet) else never
}

// Returns the area that the cut at this depth of the panel's borders divides.
pub fn Panel.area_at(self, depth: Size, sheet: Sheet) -> Shape {
  proved require @is_valid_on(sheet) and depth < @borders.size
  claim area_within(@borders[..depth], sheet) == result

  prove every bound in sheet.frame.bounds() { bound.surrounds(@core.spot()) } by {
    core_is_well_inside(@core, bound, sheet)
  }

  prove every border in @borders { border.bound().surrounds(@core.spot()) } by {
    core_is_well_inside(@core, border.bound(), sheet)
  }

  area_within(@borders[..depth], sheet) else never
}

fn all_bounds(borders: [Border], sheet: Sheet) -> List<Bound> {
  claim result == borders.map(border => border.bound()) + sheet.frame.bounds()
  claim every bound in sheet.frame.bounds() { result.has(bound) }
  claim every border in borders { result.has(border.bound()) }
  claim every bound in result {
    sheet.frame.bounds().has(bound) or any border in borders { border.bound() == bound }
  }

  var bounds = borders.map(border => border.bound())
  bounds.extend(sheet.frame.bounds())
  bounds
}
