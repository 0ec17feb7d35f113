part cut_lemmas

import ./geometry {
  Bound, Coefficient, Corner, HalfPlane, Length, Point, Shape, Spot, normal_scale,
}
import ./ids { CutId }
import ./refusal { Refusal }
import ./sheet { Sheet }

// A straight line with a gutter along it. (a, b) is at right angles to the line, and points to the
// side that's read first.
pub type Cut {
  pub readonly id: CutId,
  pub readonly a: Coefficient,
  pub readonly b: Coefficient,
  pub readonly through: Point,
  pub readonly gutter: Length,
}
  // The first side is the upper or the right one. Only a "/" has a choice.
  claim @b < 0 or @a > 0
  claim max(@a.abs(), @b.abs()) >= normal_scale

pub type Side = first | second

// Says that a panel lies on one side of a cut, though it may not reach it.
pub data Border { cut: Cut, side: Side }

// Returns the cut of a shape along the line through two points, or none if they're the same point.
// This settles which side is first, whatever becomes of the shape.
pub fn Cut.new(id: CutId, shape: Shape, from: Point, to: Point, sheet: Sheet) -> Cut? {
  claim (result is none) == (from == to)
  claim if result is some(cut) { cut.has_first_side_for(shape) }
  claim if result is some(cut) { cut.is_rising() == ((to.x - from.x) * (to.y - from.y) < 0) }
  claim if result is some(cut) { cut.id == id and cut.is_cut_along(from, to, sheet) }
  claim if result is some(cut) { cut.has_gutter_for(sheet) }

  (try Cut.along(id, from, to, sheet)).read_from_top_right(shape)
}

// Returns the cut along the line through two points, with the first side that its angle gives it.
fn Cut.along(id: CutId, from: Point, to: Point, sheet: Sheet) -> Cut? {
  claim (result is none) == (from == to)
  claim if result is some(cut) {
    cut.id == id and cut.is_cut_along(from, to, sheet) and cut.is_read_by_angle()
  }

  if from == to { return none }
  (run, rise) = (to.x - from.x, to.y - from.y)
  scale = 2 * (normal_scale / max(run.abs(), rise.abs()))
  (a, b) = (rise * scale, -run * scale)
  is_forward = points_by_angle(a, b)

  Cut {
    id,
    a: if is_forward { a } else { -a },
    b: if is_forward { b } else { -b },
    through: from,
    gutter: gutter_for(a, b, sheet),
  }
}

// Says whether a cut with this (a, b) is at most 45 degrees from level.
fn is_row(a: Coefficient, b: Coefficient) -> Bool { a.abs() <= b.abs() }

fn gutter_for(a: Coefficient, b: Coefficient, sheet: Sheet) -> Length {
  if is_row(a, b) { sheet.row_gutter } else { sheet.column_gutter }
}

// Says whether (a, b) points to the side that goes first by angle alone: a row's upper side, or a
// column's right one.
fn points_by_angle(a: Coefficient, b: Coefficient) -> Bool {
  if is_row(a, b) { b < 0 } else { a > 0 }
}

// It runs through both points, reads back as through the first, and has the gutter for that slope.
spec fn Cut.is_cut_along(self, from: Point, to: Point, sheet: Sheet) -> Bool {
  is_level = (to.y - from.y).abs() <= (to.x - from.x).abs()
  @through == from
    and @is_parallel_to(from, to)
    and @gutter == if is_level { sheet.row_gutter } else { sheet.column_gutter }
}

pub spec fn Cut.is_parallel_to(self, from: Point, to: Point) -> Bool {
  @a * (to.x - from.x) + @b * (to.y - from.y) == 0
}

// Returns a cut that was saved, with the first side that it had, or none if no cut can point that
// way.
pub fn Cut.restore(
  id: CutId,
  a: Coefficient,
  b: Coefficient,
  through: Point,
  sheet: Sheet,
) -> Cut? {
  claim if result is some(cut) { cut.has_gutter_for(sheet) }
  claim every cut: Cut {
    if (cut.id, cut.a, cut.b, cut.through) == (id, a, b, through) and cut.has_gutter_for(sheet) {
      result == cut
    }
  }

  if not (b < 0 or a > 0) or max(a.abs(), b.abs()) < normal_scale { return none }
  Cut { id, a, b, through, gutter: gutter_for(a, b, sheet) }
}

// The gutter goes by the cut's angle, so a save needn't hold it.
pub spec fn Cut.has_gutter_for(self, sheet: Sheet) -> Bool {
  @gutter == if @a.abs() <= @b.abs() { sheet.row_gutter } else { sheet.column_gutter }
}

// Swaps the sides of a "/" that has all of the shape's top right corners on its second side.
fn Cut.read_from_top_right(self, shape: Shape) -> Cut {
  proved require @is_read_by_angle()
  claim result.has_first_side_for(shape)
  claim result == self or (@is_rising() and result == @swapped())

  line = HalfPlane { a: @a, b: @b, c: @a * @through.x + @b * @through.y }
  prove every spot: Spot { lean(self, spot) == 2 * line.depth_at(spot) }
  prove if @is_rising() {
    every spot: Spot { lean(@swapped(), spot) == -2 * line.depth_at(spot) }
  }

  must_swap = @is_rising() and shape.top_right_corners().all(corner => line.depth(corner) < 0)
  if must_swap { @swapped() } else { self }
}

// Says whether the other side would be first, if the cut were drawn afresh across the shape.
pub fn Cut.is_backward_across(self, shape: Shape) -> Bool {
  claim result == not @has_first_side_for(shape)

  if not @is_rising() { return false }
  by_angle = if points_by_angle(@a, @b) { self } else { @swapped() }
  by_angle.read_from_top_right(shape) != self
}

// It's a "/".
fn Cut.is_rising(self) -> Bool { (@a < 0 and @b < 0) or (@a > 0 and @b > 0) }

fn Cut.swapped(self) -> Cut {
  proved require @is_rising()

  Cut { ..self, a: -@a, b: -@b }
}

// If a "/" has all of the shape's top right corners on one side, that side is first. Any other cut
// goes by its angle.
pub spec fn Cut.has_first_side_for(self, shape: Shape) -> Bool {
  is_on_first = every corner: Corner {
    if shape.has_top_right(corner) { lean(self, corner.spot()) > 0 }
  }

  is_on_second = every corner: Corner {
    if shape.has_top_right(corner) { lean(self, corner.spot()) < 0 }
  }

  if @is_rising() and (is_on_first or is_on_second) {
    not is_on_second
  } else {
    @is_read_by_angle()
  }
}

// The first side is the upper one, or the right one if the cut is steeper than 45 degrees.
spec fn Cut.is_read_by_angle(self) -> Bool {
  if @a.abs() <= @b.abs() { @b < 0 } else { @a > 0 }
}

// This is positive on the cut's first side, and 0 on its line.
pub spec fn lean(cut: Cut, spot: Spot) -> Int {
  cut.border(:first).bound().depth_at(spot) - cut.border(:second).bound().depth_at(spot)
}

pub fn Cut.moved_to(self, through: Point) -> Cut {
  claim result.through == through
    and (result.id, result.a, result.b, result.gutter) == (@id, @a, @b, @gutter)

  Cut { ..self, through }
}

// Turns the shorter way round, onto the line through two points. Returns the border that the panels
// on the first side would then have. That's a second side if they'd be neither above the line nor
// to its right, since no cut can have its first side there.
pub fn Cut.turned(self, from: Point, to: Point, sheet: Sheet) -> Border fails Refusal {
  proved require @has_gutter_for(sheet)
  claim succeeds == (@advance(from, to) != 0)
  claim if succeeds { result.cut.has_gutter_for(sheet) }
  claim if succeeds {
    (result.side == :second) == @would_read_lower_or_left_first(from, to)
  }

  claim if succeeds and result.side == :first { result.cut.is_turned_from(self, from, to, sheet) }

  line = Cut.along(@id, from, to, sheet) else fail :no_line

  proof parallel_cuts_are_as_steep(self, line)

  // An (a, b) of another length would round the gutter differently than a slide does.
  if @a * line.b == @b * line.a { return @moved_to(from).border(:first) }

  agreement = @a * line.a + @b * line.b
  if agreement == 0 { fail :quarter_turn }
  if agreement > 0 { return line.border(:first) }

  // The panels come round to the line's second side, which only a "/" can make its first.
  if line.is_rising() { line.swapped().border(:first) } else { line.border(:second) }
}

// Says how far along the cut the one point is from the other. It's 0 for a quarter turn, or if
// there's no line.
spec fn Cut.advance(self, from: Point, to: Point) -> Int {
  @a * (to.y - from.y) - @b * (to.x - from.x)
}

// After the shorter turn, the first side would be neither the upper one nor the right one.
spec fn Cut.would_read_lower_or_left_first(self, from: Point, to: Point) -> Bool {
  (start, end) = if @advance(from, to) > 0 { (from, to) } else { (to, from) }
  end.x <= start.x and end.y <= start.y
}

// It's the same cut, on that line, and its first side has come round by less than a quarter turn.
pub spec fn Cut.is_turned_from(self, before: Cut, from: Point, to: Point, sheet: Sheet) -> Bool {
  @id == before.id
    and @is_cut_along(from, to, sheet)
    and @a * before.a + @b * before.b > 0
    and (self == before.moved_to(from) or not before.is_parallel_to(from, to))
}

// A point on the line itself counts as being on the first side.
pub fn Cut.side_of(self, point: Point) -> Side {
  // Inside the gutter, that's the side whose edge is nearer.
  claim (result == :first)
    == (@border(:first).bound().depth(point.corner())
      >= @border(:second).bound().depth(point.corner()))

  if @a * (point.x - @through.x) + @b * (point.y - @through.y) >= 0 { :first } else { :second }
}

pub fn Cut.border(self, side: Side) -> Border { Border { cut: self, side } }

// Returns the other side of the same cut.
pub fn Border.opposite(self) -> Border {
  @cut.border(if @side == :first { :second } else { :first })
}

// Returns what's left for the panels on this side, once half of the gutter is taken from it.
pub fn Border.bound(self) -> Bound {
  // It's parallel to the cut, and half a gutter away from it.
  claim result.a * @cut.b == result.b * @cut.a
    and result.a.abs() == @cut.a.abs()
    and result.b.abs() == @cut.b.abs()
  claim 0
    <= -2 * result.depth(@cut.through.corner())
      - @cut.gutter * geometry.vector_length(@cut.a, @cut.b)
    <= 1

  (a, b) = if @side == :first { (@cut.a, @cut.b) } else { (-@cut.a, -@cut.b) }
  margin = geometry.half_of(@cut.gutter, @cut.a, @cut.b)
  HalfPlane { a, b, c: a * @cut.through.x + b * @cut.through.y + margin }
}

// Returns the two half-planes that the gutter lies within.
pub fn Cut.gutter_bounds(self) -> List<HalfPlane> {
  Side.all.map(side => {
    bound = @border(side).bound()
    HalfPlane { a: -bound.a, b: -bound.b, c: -bound.c }
  })
}
