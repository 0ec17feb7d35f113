// Convex shapes with exact corners. x runs to the right, and y runs down the page.
//
// Nothing here is rounded, so no number of edits can make a shape drift.

part geometry_lemmas

// This keeps the exact arithmetic within 128 bits.
pub const max_coordinate = 1_000_000

pub type Coordinate = Int where -max_coordinate <= it <= max_coordinate
pub type Length = Int where 1 <= it <= max_coordinate
pub data Point { x: Coordinate, y: Coordinate }

pub data Rectangle { left: Coordinate, top: Coordinate, right: Coordinate, bottom: Coordinate }
  where left < right and top < bottom

// A half-plane's (a, b) is kept at least this long, so that adding 1 to its c moves its line by
// less than a millionth of a unit.
pub const normal_scale = 2 * max_coordinate

pub type Coefficient = Int where -2 * normal_scale <= it <= 2 * normal_scale
pub type Offset = Int where -(1 << 50) <= it <= 1 << 50

// The points where a * x + b * y >= c. Its line is part of it.
pub data HalfPlane { a: Coefficient, b: Coefficient, c: Offset }

// One side of the frame or of a gutter. The narrower range leaves room to inset it.
pub type Bound = HalfPlane where -(1 << 45) <= it.c <= 1 << 45

type Numerator = i128 where -(1 << 80) <= it <= 1 << 80
pub type Denominator = Int where 1 <= it <= 1 << 45

// The point (x / w, y / w).
pub data Corner { x: Numerator, y: Numerator, w: Denominator }

// The same for proofs, where the numbers have no limit.
pub spec data Spot { x: Int, y: Int, w: Int }

pub data Edge { line: HalfPlane, from: Corner, to: Corner }

// A convex polygon that has some area. Its edges run clockwise.
pub type Shape { pub readonly edges: List<Edge> }
  claim not @edges.is_empty()
  claim any edge in @edges { edge.advance() > 0 }
  claim every edge in @edges { edge.runs_along_its_line() }
  claim every edge in @edges { are_within(@edges, edge.line) }
  claim is_closed(@edges)

spec fn are_within(edges: [Edge], bound: HalfPlane) -> Bool {
  every edge in edges {
    bound.depth_at(edge.from.spot()) >= 0 and bound.depth_at(edge.to.spot()) >= 0
  }
}

spec fn is_closed(edges: [Edge]) -> Bool {
  edges.size > 0 and edges[edges.size - 1].to == edges[0].from and is_joined(edges)
}

spec fn is_joined(edges: [Edge]) -> Bool {
  every at in 1..edges.size { edges[at - 1].to == edges[at].from }
}

pub fn Point.corner(self) -> Corner { Corner { x: @x, y: @y, w: 1 } }

// This is positive inside the half-plane, 0 on its line and negative outside.
pub fn HalfPlane.depth(self, corner: Corner) -> i128 {
  claim result == @depth_at(corner.spot())

  corner.x * @a + corner.y * @b - i128(corner.w) * @c
}

pub spec fn Corner.spot(self) -> Spot { Spot { x: @x, y: @y, w: @w } }

pub spec fn HalfPlane.depth_at(self, spot: Spot) -> Int { spot.x * @a + spot.y * @b - spot.w * @c }

// The spot is inside, and not on the line.
pub spec fn HalfPlane.surrounds(self, spot: Spot) -> Bool { spot.w > 0 and @depth_at(spot) > 0 }

pub fn HalfPlane.contains(self, point: Point) -> Bool {
  claim result == (@depth_at(Spot { x: point.x, y: point.y, w: 1 }) >= 0)

  @a * point.x + @b * point.y >= @c
}

// Returns the length of the vector (a, b), rounded up.
pub fn vector_length(a: Coefficient, b: Coefficient) -> Int {
  claim 0 <= result <= 4 * normal_scale and result * result >= a * a + b * b
  claim result == 0 or (result - 1) * (result - 1) < a * a + b * b

  square = a * a + b * b
  root = square.isqrt()
  if root * root == square { root } else { root + 1 }
}

// Returns what to add to the c of a half-plane with this (a, b), to move it by half of `width`.
pub fn half_of(width: Length, a: Coefficient, b: Coefficient) -> Int {
  claim 0 <= result <= 1 << 42 and 0 <= 2 * result - width * vector_length(a, b) <= 1

  (width * vector_length(a, b)).ceil_div(2)
}

// Returns where the centre of a circle can be, if the circle is to stay within the bound. It gives
// way by 1, since a circle that only just fits would otherwise leave its centre no area.
pub fn Bound.inset_for_circle(self, diameter: Length) -> HalfPlane {
  claim result.a == @a
    and result.b == @b
    and 2 * (result.c + 1 - @c) >= diameter * vector_length(@a, @b)
  claim every centre: Spot {
    if @holds_circle(centre, diameter) { result.surrounds(centre) }
  }

  HalfPlane { a: @a, b: @b, c: @c + half_of(diameter, @a, @b) - 1 }
}

pub spec fn HalfPlane.holds_circle(self, centre: Spot, diameter: Length) -> Bool {
  @surrounds(centre) and 2 * @depth_at(centre) >= centre.w * diameter * vector_length(@a, @b)
}

// Returns where the centre of an upright box can be, if the box is to stay within the bound.
pub fn Bound.inset_for_box(self, width: Size, height: Size) -> HalfPlane {
  require width <= max_coordinate, height <= max_coordinate
  claim every centre: Point {
    result.contains(centre) == @contains_box(centre, width, height)
  }

  HalfPlane { a: @a, b: @b, c: @c + (@a.abs() * width + @b.abs() * height).ceil_div(2) }
}

// All four of the box's corners are inside. Everything is doubled, since a size may be odd.
pub spec fn HalfPlane.contains_box(self, centre: Point, width: Int, height: Int) -> Bool {
  (left, right) = (@a * (2 * centre.x - width), @a * (2 * centre.x + width))
  (top, bottom) = (@b * (2 * centre.y - height), @b * (2 * centre.y + height))
  min(left, right) + min(top, bottom) >= 2 * @c
}

pub fn Edge.is_within(self, bound: HalfPlane) -> Bool {
  bound.depth(@from) >= 0 and bound.depth(@to) >= 0
}

// This is positive if the edge runs clockwise, and 0 if it has no length.
spec fn Edge.advance(self) -> Int {
  (@line.b * @to.x - @line.a * @to.y) * @from.w - (@line.b * @from.x - @line.a * @from.y) * @to.w
}

spec fn Edge.runs_along_its_line(self) -> Bool {
  (@line.a != 0 or @line.b != 0) and @is_on_its_line() and @advance() >= 0
}

spec fn Edge.is_on_its_line(self) -> Bool {
  @line.depth_at(@from.spot()) == 0 and @line.depth_at(@to.spot()) == 0
}

pub fn Shape.is_within(self, bound: HalfPlane) -> Bool {
  claim result == are_within(@edges, bound)

  @edges.all(edge => edge.is_within(bound))
}

pub spec fn Shape.surrounds(self, spot: Spot) -> Bool {
  every edge in @edges { edge.line.surrounds(spot) }
}

// Returns the corner whose x minus y is greatest, or both ends of an edge if they tie.
pub fn Shape.top_right_corners(self) -> List<Corner> {
  claim any corner: Corner { @has_top_right(corner) }
  claim every corner: Corner { result.has(corner) == @has_top_right(corner) }

  var furthest = @edges[0].from
  for at, edge in @edges {
    invariant any own in @edges { own.from == furthest }
    invariant every k in 0..at { not @edges[k].from.is_further_up_right(furthest) }

    if edge.from.is_further_up_right(furthest) { furthest = edge.from }
  }

  @edges.map(edge => edge.from).filter(corner => not furthest.is_further_up_right(corner))
}

fn Corner.is_further_up_right(self, other: Corner) -> Bool {
  (@x - @y) * other.w > (other.x - other.y) * @w
}

// It's one of the shape's corners, and no other has a greater x minus y.
pub spec fn Shape.has_top_right(self, corner: Corner) -> Bool {
  any edge in @edges { edge.from == corner } and every edge in @edges {
    (edge.from.x - edge.from.y) * corner.w <= (corner.x - corner.y) * edge.from.w
  }
}

pub fn Point.squared_distance(self, other: Point) -> Int {
  // The claims about where a balloon lands measure with this too.
  spec across = other.x - @x
  spec down = other.y - @y
  claim result == across * across + down * down

  (@x - other.x) * (@x - other.x) + (@y - other.y) * (@y - other.y)
}

// Returns the distance, rounded up to a whole unit.
pub fn Point.distance(self, other: Point) -> Int {
  claim result >= 0 and result * result >= @squared_distance(other)
  claim result == 0 or (result - 1) * (result - 1) < @squared_distance(other)

  vector_length(@x - other.x, @y - other.y)
}

pub spec fn Rectangle.contains(self, point: Point) -> Bool {
  @left <= point.x <= @right and @top <= point.y <= @bottom
}

pub spec fn Rectangle.surrounds(self, spot: Spot) -> Bool {
  every bound in @bounds() { bound.surrounds(spot) }
}

// Returns the half-planes of the top, right, bottom and left sides.
pub fn Rectangle.bounds(self) -> [Bound; 4] {
  claim every point: Point {
    @contains(point) == every bound in result { bound.contains(point) }
  }

  [
    HalfPlane { a: 0, b: normal_scale, c: @top * normal_scale },
    HalfPlane { a: -normal_scale, b: 0, c: -@right * normal_scale },
    HalfPlane { a: 0, b: -normal_scale, c: -@bottom * normal_scale },
    HalfPlane { a: normal_scale, b: 0, c: @left * normal_scale },
  ]
}

fn Rectangle.shape(self) -> Shape {
  claim every bound in @bounds() { result.is_within(bound) }
  claim every spot: Spot {
    if @surrounds(spot) { result.surrounds(spot) }
  }

  lines = @bounds()
  top_left = Point { x: @left, y: @top }.corner()
  top_right = Point { x: @right, y: @top }.corner()
  bottom_right = Point { x: @right, y: @bottom }.corner()
  bottom_left = Point { x: @left, y: @bottom }.corner()

  Shape {
    edges: [
      Edge { line: lines[0], from: top_left, to: top_right },
      Edge { line: lines[1], from: top_right, to: bottom_right },
      Edge { line: lines[2], from: bottom_right, to: bottom_left },
      Edge { line: lines[3], from: bottom_left, to: top_left },
    ],
  }
}

// Returns the part of the rectangle that's within all the bounds, or none if that has no area.
pub fn Rectangle.clipped(self, bounds: [HalfPlane]) -> Shape? {
  claim if result is some(shape) {
    every bound in @bounds() { shape.is_within(bound) }
  }

  claim if result is some(shape) {
    every bound in bounds { shape.is_within(bound) }
  }

  // Nothing is clipped off that shouldn't be.
  claim every spot: Spot {
    if @surrounds(spot) and every bound in bounds { bound.surrounds(spot) } {
      result is some(shape) and shape.surrounds(spot)
    }
  }

  var shape = @shape()
  for bound in bounds {
    invariant every spot: Spot {
      if @surrounds(spot) and every other in bounds { other.surrounds(spot) } {
        shape.surrounds(spot)
      }
    }

    if not shape.is_within(bound) { shape = try shape.clipped(bound) }
  }

  shape
}

fn Shape.clipped(self, bound: HalfPlane) -> Shape? {
  proved require not @is_within(bound)
  claim every spot: Spot {
    if @surrounds(spot) and bound.surrounds(spot) {
      result is some(shape) and shape.surrounds(spot)
    }
  } by {
    outline_goes_around(self, spot, bound)
  }

  claim if result is some(shape) {
    every edge in shape.edges { edge.remains_of(self, bound) }
  }

  kept = @edges_within(bound)
  if kept.is_empty() { return none }

  var edges = List<Edge>()
  for at, edge in kept {
    invariant every k in 0..at { edges.has(kept[k]) }
    invariant is_joined(edges)
    invariant if at > 0 {
      edges[0].from == kept[0].from
        and edges[edges.size - 1].to == kept[if at == kept.size { 0 } else { at }].from
    }

    edges.push(edge)

    // Where the outline left the half-plane and came back, a new edge closes the gap.
    next = kept[if at + 1 == kept.size { 0 } else { at + 1 }]
    if edge.to != next.from {
      closing = Edge { line: bound, from: edge.to, to: next.from }
      proof closing_edge_remains(self, bound, edge, next, closing)
      edges.push(closing)
    }
  }

  proof remains_are_convex(self, bound, edges)
  Shape { edges }
}

// The edge can be part of what a bound leaves of a shape.
spec fn Edge.remains_of(self, shape: Shape, bound: HalfPlane) -> Bool {
  @runs_along_its_line()
    and @is_within(bound)
    and (@line == bound or any edge in shape.edges { edge.line == @line })
    and every other: HalfPlane {
      if shape.is_within(other) { @is_within(other) }
    }
}

// Returns the parts of the outline that are within the bound, in order.
fn Shape.edges_within(self, bound: HalfPlane) -> List<Edge> {
  proved require not @is_within(bound)
  claim result.is_empty() == every edge in @edges { not edge.enters(bound) }
  claim every edge in result { edge.enters(bound) and edge.remains_of(self, bound) }
  claim every at in 1..result.size { are_linked(result[at - 1].to, result[at].from, bound) }
  claim result.is_empty() or are_linked(result[result.size - 1].to, result[0].from, bound)
  claim result.is_empty() or any edge in result { edge.advance() > 0 }

  var kept = List<Edge>()
  for at, edge in @edges {
    invariant kept.is_empty() == every k in 0..at { not @edges[k].enters(bound) }
    invariant every k in 1..kept.size { are_linked(kept[k - 1].to, kept[k].from, bound) }
    invariant kept.is_empty() or are_linked(@edges[0].from, kept[0].from, bound)
    invariant kept.is_empty() or are_linked(kept[kept.size - 1].to, @edges[at - 1].to, bound)
    invariant kept.is_empty() or any done in kept { done.advance() > 0 } or every k in 0..at {
      bound.depth(@edges[k].from) > 0 and bound.depth(@edges[k].to) > 0
    }

    if edge.clipped(bound) is some(inside) { kept.push(inside) }
  }

  kept
}

spec fn Edge.enters(self, bound: HalfPlane) -> Bool {
  bound.depth(@from) > 0 or bound.depth(@to) > 0
}

// The outline has no gap between the two corners, except where it's outside the bound.
spec fn are_linked(end: Corner, start: Corner, bound: HalfPlane) -> Bool {
  end == start or (bound.depth(end) <= 0 and bound.depth(start) <= 0)
}

fn Edge.clipped(self, bound: HalfPlane) -> Edge? {
  proved require @runs_along_its_line()
  claim (result is not none) == @enters(bound)
  claim if result is some(edge) {
    edge.line == @line
      and edge.runs_along_its_line()
      and edge.is_within(bound)
      and edge.enters(bound)
      and are_linked(@from, edge.from, bound)
      and are_linked(edge.to, @to, bound)
      and (edge.advance() > 0 or (bound.depth(@from) > 0 and bound.depth(@to) > 0))
  }

  claim if result is some(edge) {
    every other: HalfPlane {
      if @is_within(other) { edge.is_within(other) }
    }
  }

  (start, end) = (bound.depth(@from), bound.depth(@to))
  if start <= 0 and end <= 0 { return none }
  proof depth_follows_advance(self, bound)
  if start >= 0 and end >= 0 { return self }

  corner = crossing(@line, bound)
  prove every other: HalfPlane {
    if @is_within(other) { other.depth(corner) >= 0 }
  } by {
    crossing_is_between_the_ends(self, bound, corner, other)
  }

  inside = if start < 0 { Edge { ..self, from: corner } } else { Edge { ..self, to: corner } }
  proof depth_follows_advance(inside, bound)
  inside
}

fn crossing(first: HalfPlane, second: HalfPlane) -> Corner {
  proved require determinant(first, second) != 0
  claim first.depth(result) == 0 and second.depth(result) == 0

  x = i128(first.c) * second.b - i128(second.c) * first.b
  y = i128(second.c) * first.a - i128(first.c) * second.a
  w = first.a * second.b - second.a * first.b
  if w > 0 { Corner { x, y, w } } else { Corner { x: -x, y: -y, w: -w } }
}
