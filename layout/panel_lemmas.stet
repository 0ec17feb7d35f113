part of panel

pub proof fn frame_has_room(sheet: Sheet) {
  claim leave_room([], sheet)

  frame = sheet.frame
  centre = Spot { x: frame.left + frame.right, y: frame.top + frame.bottom, w: 2 }
  prove every bound in frame.bounds() {
    geometry.vector_length(bound.a, bound.b) == geometry.normal_scale
  }

  prove leave_room_at(centre, [], sheet)
}

// A balloon always has somewhere to go: the whole-number point that's nearest to the panel's core.
proof fn core_rounds_to_a_point(core: Corner, bounds: [Bound], sheet: Sheet) {
  require every bound in bounds {
    bound.inset_for_circle(sheet.smallest_panel).depth(core) >= 0
  }

  require every bound in bounds { bound.a != 0 or bound.b != 0 }
  require every bound in sheet.frame.bounds() { bounds.has(bound) }
  claim balloon.has_a_point(bounds, sheet.frame)

  near = rounded(core)
  prove every bound in bounds { bound.depth_at(near) >= 0 } by {
    core_is_well_inside(core, bound, sheet)
  }

  prove sheet.frame.left <= near.x <= sheet.frame.right
    and sheet.frame.top <= near.y <= sheet.frame.bottom
  point = Point { x: near.x, y: near.y }
  prove sheet.frame.contains(point) and every bound in bounds { bound.contains_box(point, 0, 0) }
}

spec fn rounded(corner: Corner) -> Spot {
  claim result.w == 1
  claim -corner.w <= 2 * (result.x * corner.w - corner.x) <= corner.w
  claim -corner.w <= 2 * (result.y * corner.w - corner.y) <= corner.w

  Spot {
    x: (2 * corner.x + corner.w).floor_div(2 * corner.w),
    y: (2 * corner.y + corner.w).floor_div(2 * corner.w),
    w: 1,
  }
}

proof fn core_is_well_inside(core: Corner, bound: Bound, sheet: Sheet) {
  require bound.inset_for_circle(sheet.smallest_panel).depth(core) >= 0
  require bound.a != 0 or bound.b != 0
  claim bound.depth(core) > 0 and bound.depth_at(rounded(core)) >= 0

  (length, near) = (geometry.vector_length(bound.a, bound.b), rounded(core))
  margin = geometry.half_of(sheet.smallest_panel, bound.a, bound.b) - 1
  prove length >= bound.a.abs() and length >= bound.b.abs()
  prove 2 * margin >= bound.a.abs() + bound.b.abs()
  prove 2 * bound.depth(core) >= (bound.a.abs() + bound.b.abs()) * core.w
  prove bound.a * 2 * (near.x * core.w - core.x) >= -bound.a.abs() * core.w
  prove bound.b * 2 * (near.y * core.w - core.y) >= -bound.b.abs() * core.w
  prove bound.depth_at(near) * core.w >= 0
}

proof fn gutter_has_area(panel: Panel, depth: Size, sheet: Sheet) {
  require panel.is_valid_on(sheet), depth < panel.borders.size

  spec cut = panel.borders[depth].cut
  spec bounds = cut.gutter_bounds() + panel.borders[..depth].map(border => border.bound())

  claim every later: Panel {
    if later.is_valid_on(sheet) and tree.fork_at(depth, panel.borders, later.borders) {
      any spot: Spot {
        sheet.frame.surrounds(spot) and every bound in bounds { bound.surrounds(spot) }
      }
    }
  } by {
    gutter_has_a_middle(panel, later, cut, sheet)
    prove every bound in bounds { bound.surrounds(crossing_of(cut, panel.core, later.core)) }
  }
}

// A gutter has some area, around the spot where its cut crosses the way between two panels' cores.
proof fn gutter_has_a_middle(earlier: Panel, later: Panel, cut: Cut, sheet: Sheet) {
  spec middle = crossing_of(cut, earlier.core, later.core)

  require earlier.is_valid_on(sheet), earlier.borders.has(cut.border(:first))
  require later.is_valid_on(sheet), later.borders.has(cut.border(:second))

  claim sheet.frame.surrounds(middle)
  claim every side: Side { cut.border(side).bound().depth_at(middle) < 0 }
  claim every border in earlier.borders {
    if later.borders.has(border) { border.bound().surrounds(middle) }
  }

  crossing_is_in_the_gutter(cut, earlier.core, later.core, sheet)
  prove every bound: Bound {
    if bound.inset_for_circle(sheet.smallest_panel).depth(earlier.core) >= 0
        and bound.inset_for_circle(sheet.smallest_panel).depth(later.core) >= 0
        and (bound.a != 0 or bound.b != 0) {
      bound.surrounds(middle)
    }
  } by {
    core_is_well_inside(earlier.core, bound, sheet)
    core_is_well_inside(later.core, bound, sheet)
    blend_is_inside(
      earlier.core,
      -lean(cut, later.core.spot()),
      later.core,
      lean(cut, earlier.core.spot()),
      bound,
    )
  }
}

spec fn crossing_of(cut: Cut, from: Corner, to: Corner) -> Spot {
  blend(from, -lean(cut, to.spot()), to, lean(cut, from.spot()))
}

spec fn blend(one: Corner, p: Int, other: Corner, q: Int) -> Spot {
  opaque

  Spot { x: p * one.x + q * other.x, y: p * one.y + q * other.y, w: p * one.w + q * other.w }
}

proof fn blend_is_inside(one: Corner, p: Int, other: Corner, q: Int, bound: Bound) {
  require p > 0, q > 0
  claim blend(one, p, other, q).w > 0
  claim bound.depth_at(blend(one, p, other, q)) == p * bound.depth(one) + q * bound.depth(other)
  claim if bound.depth(one) > 0 and bound.depth(other) > 0 {
    bound.surrounds(blend(one, p, other, q))
  }
}

proof fn crossing_is_in_the_gutter(cut: Cut, from: Corner, to: Corner, sheet: Sheet) {
  spec first = cut.border(:first).bound()
  spec second = cut.border(:second).bound()
  spec middle = crossing_of(cut, from, to)

  require first.inset_for_circle(sheet.smallest_panel).depth(from) >= 0
  require second.inset_for_circle(sheet.smallest_panel).depth(to) >= 0

  claim lean(cut, from.spot()) > 0 and lean(cut, to.spot()) < 0
  claim first.depth_at(middle) < 0 and second.depth_at(middle) < 0

  core_is_well_inside(from, first, sheet)
  core_is_well_inside(to, second, sheet)
  sides_are_apart(cut, from)
  sides_are_apart(cut, to)
  (p, q) = (-lean(cut, to.spot()), lean(cut, from.spot()))
  blend_is_inside(from, p, to, q, first)
  blend_is_inside(from, p, to, q, second)
  prove first.c + second.c > 0
  prove first.depth_at(middle) + second.depth_at(middle) < 0
}

pub proof fn shape_is_its_area(panel: Panel, sheet: Sheet) {
  require panel.is_valid_on(sheet)
  claim area_within(panel.borders, sheet) == panel.shape
}

pub proof fn own_balloons_are_settled(panel: Panel, sheet: Sheet) {
  require panel.is_valid_on(sheet)
  claim panel.has_settled(panel.balloons, sheet)
}

pub proof fn balloons_inside_stay_put(panel: Panel, before: [Balloon], sheet: Sheet) {
  require panel.has_settled(before, sheet)
  require every balloon in before { panel.contains(balloon.oval.centre, sheet) }
  claim panel.balloons == before
}

// No point of a panel is outside one that covers it.
pub proof fn covering_loses_no_point(outer: Panel, inner: Panel, sheet: Sheet) {
  require inner.is_valid_on(sheet), outer.covers(inner)
  claim every point: Point {
    if inner.contains(point, sheet) { outer.contains(point, sheet) }
  } by {
    prove every border in outer.borders { border.bound().contains(point) } by {
      corners_hold_the_point(inner, point, border.bound(), sheet)
    }
  }

  claim every balloon in inner.balloons { outer.contains(balloon.oval.centre, sheet) }
}

// The point may be on the panel's edge. If it were outside the bound, so would be a spot that's a
// little nearer to the core, and that one is well inside the panel.
proof fn corners_hold_the_point(panel: Panel, point: Point, bound: Bound, sheet: Sheet) {
  require panel.is_valid_on(sheet), panel.contains(point, sheet), panel.shape.is_within(bound)
  claim bound.contains(point)

  weight = max(bound.depth_at(panel.core.spot()), 0) + 1
  near = blend(point.corner(), weight, panel.core, 1)
  prove every own in sheet.frame.bounds() { own.surrounds(near) } by {
    nudge_is_inside(point, weight, panel.core, own, sheet)
  }

  prove every border in panel.borders { border.bound().surrounds(near) } by {
    nudge_is_inside(point, weight, panel.core, border.bound(), sheet)
  }

  geometry.corners_hold_the_inside(panel.shape, near, bound)
  blend_is_inside(point.corner(), weight, panel.core, 1, bound)
}

proof fn nudge_is_inside(point: Point, weight: Int, core: Corner, bound: Bound, sheet: Sheet) {
  require bound.contains(point), weight > 0, bound.a != 0 or bound.b != 0
  require bound.inset_for_circle(sheet.smallest_panel).depth(core) >= 0
  claim bound.surrounds(blend(point.corner(), weight, core, 1))

  core_is_well_inside(core, bound, sheet)
  blend_is_inside(point.corner(), weight, core, 1, bound)
}
