part of geometry

spec fn determinant(first: HalfPlane, second: HalfPlane) -> Int {
  first.a * second.b - second.a * first.b
}

// Where a bound crosses an edge, the new corner is within whatever the edge was within. That's
// because its depth there is a weighted mean of the depths of the edge's ends.
proof fn crossing_is_between_the_ends(
  edge: Edge,
  bound: HalfPlane,
  corner: Corner,
  other: HalfPlane,
) {
  require edge.is_on_its_line(), edge.is_within(other), determinant(edge.line, bound) != 0
  require edge.line.depth(corner) == 0, bound.depth(corner) == 0
  require bound.depth(edge.from) < 0 < bound.depth(edge.to)
    or bound.depth(edge.to) < 0 < bound.depth(edge.from)
  claim other.depth(corner) >= 0

  depths_along_a_line(edge.line, bound, other, edge.from)  // The mean is of this end,
  depths_along_a_line(edge.line, bound, other, edge.to)    // and of this one.
  depths_along_a_line(edge.line, bound, other, corner)

  (inside, outside) = if bound.depth(edge.to) < 0 {
    (edge.from, edge.to)
  } else {
    (edge.to, edge.from)
  }

  weighted_mean(
    (determinant(edge.line, bound), determinant(other, edge.line), volume(edge.line, bound, other)),
    Depths { bound: bound.depth(inside), other: other.depth(inside), w: inside.w },
    Depths { bound: bound.depth(outside), other: other.depth(outside), w: outside.w },
    Depths { bound: 0, other: other.depth(corner), w: corner.w },
  )
}

spec fn volume(line: HalfPlane, bound: HalfPlane, other: HalfPlane) -> Int {
  -(
    line.c * determinant(bound, other)
      + bound.c * determinant(other, line)
      + other.c * determinant(line, bound)
  )
}

// For the points of one line, the depths in two half-planes are in a fixed linear relation.
proof fn depths_along_a_line(line: HalfPlane, bound: HalfPlane, other: HalfPlane, corner: Corner) {
  require line.depth(corner) == 0
  claim determinant(line, bound) * other.depth(corner)
      + determinant(other, line) * bound.depth(corner)
    == volume(line, bound, other) * corner.w
}

spec data Depths { bound: Int, other: Int, w: Int }

spec fn is_related(relation: (Int, Int, Int), depths: Depths) -> Bool {
  depths.w > 0 and relation.0 * depths.other + relation.1 * depths.bound == relation.2 * depths.w
}

proof fn weighted_mean(
  relation: (Int, Int, Int),
  inside: Depths,
  outside: Depths,
  between: Depths,
) {
  require relation.0 != 0
  require is_related(relation, inside), is_related(relation, outside), is_related(relation, between)
  require outside.bound < 0, between.bound == 0, inside.bound > 0
  require inside.other >= 0, outside.other >= 0
  claim between.other >= 0

  weight = outside.w * inside.bound - inside.w * outside.bound
  total = outside.other * inside.bound - inside.other * outside.bound

  // The depth of the point between them is total / weight, and neither of those is negative.
  prove weight > 0 and total >= 0 and between.other * weight == total * between.w
}

// Along an edge, the depth in a half-plane changes by its advance times a fixed rate.
proof fn depth_follows_advance(edge: Edge, bound: HalfPlane) {
  spec start = bound.depth(edge.from)
  spec end = bound.depth(edge.to)
  spec rate = determinant(bound, edge.line)

  require edge.is_on_its_line(), edge.line.a != 0 or edge.line.b != 0

  claim if start <= 0 < end {
    (rate > 0 and edge.advance() > 0) or (rate < 0 and edge.advance() < 0)
  }

  claim if end <= 0 < start {
    (rate < 0 and edge.advance() > 0) or (rate > 0 and edge.advance() < 0)
  }

  claim if start == 0 and end == 0 { rate == 0 or edge.advance() == 0 }

  square = squared_normal(edge.line)
  change = end * edge.from.w - start * edge.to.w
  prove square > 0
  prove square * change == rate * edge.advance()
}

// The new edge runs clockwise, because its end is within the line of the edge before it.
proof fn closing_edge_remains(
  shape: Shape,
  bound: HalfPlane,
  before: Edge,
  after: Edge,
  closing: Edge,
) {
  require before.remains_of(shape, bound), after.remains_of(shape, bound), before.enters(bound)
  require before.to != after.from, are_linked(before.to, after.from, bound)
  require closing == Edge { line: bound, from: before.to, to: after.from }
  claim closing.remains_of(shape, bound)

  depth_follows_advance(before, bound)
  depth_follows_advance(closing, before.line)
}

proof fn remains_are_convex(shape: Shape, bound: HalfPlane, edges: [Edge]) {
  require every edge in edges { edge.remains_of(shape, bound) }
  claim every edge in edges { are_within(edges, edge.line) } by {
    prove edge.line == bound or shape.is_within(edge.line)
  }
}

// A half-plane that holds a shape's corners holds all of it.
pub proof fn corners_hold_the_inside(shape: Shape, spot: Spot, bound: HalfPlane) {
  require shape.surrounds(spot), shape.is_within(bound)
  claim bound.depth_at(spot) >= 0

  beyond = HalfPlane { a: -bound.a, b: -bound.b, c: -bound.c }
  if beyond.surrounds(spot) { outline_goes_around(shape, spot, beyond) }
}

// An outline can't stay outside a half-plane that surrounds one of its spots. Seen from that spot,
// it would then always move the same way along the half-plane's line, and so never close.
proof fn outline_goes_around(shape: Shape, spot: Spot, bound: HalfPlane) {
  require shape.surrounds(spot), bound.surrounds(spot)
  claim any edge in shape.edges { edge.enters(bound) }

  if every edge in shape.edges { not edge.enters(bound) } {
    prove every edge in shape.edges { sweeps_on(edge, spot, bound) } by {
      edge_sweeps_on(edge, spot, bound)
    }

    path_sweeps_on(shape.edges, shape.edges.size - 1, spot, bound)
  }
}

// The direction from a spot to a corner: how far it is along a line, and how far out across it.
spec data Bearing { along: Int, out: Int }

spec fn bearing(corner: Corner, spot: Spot, line: HalfPlane) -> Bearing {
  opaque

  bearing_of(direction(spot, corner), line)
}

spec fn direction(from: Spot, to: Corner) -> (Int, Int) {
  (to.x * from.w - from.x * to.w, to.y * from.w - from.y * to.w)
}

spec fn bearing_of(way: (Int, Int), line: HalfPlane) -> Bearing {
  (x, y) = way
  Bearing { along: line.b * x - line.a * y, out: -(line.a * x + line.b * y) }
}

// This is positive for a clockwise turn.
spec fn turn(from: Bearing, to: Bearing) -> Int { to.along * from.out - from.along * to.out }

spec fn sweeps_on(edge: Edge, spot: Spot, line: HalfPlane) -> Bool {
  (from, to) = (bearing(edge.from, spot, line), bearing(edge.to, spot, line))
  from.out > 0
    and to.out > 0
    and turn(from, to) >= 0
    and (edge.advance() <= 0 or turn(from, to) > 0)
}

proof fn edge_sweeps_on(edge: Edge, spot: Spot, bound: HalfPlane) {
  require edge.runs_along_its_line(), not edge.enters(bound)
  require edge.line.surrounds(spot), bound.surrounds(spot)
  claim sweeps_on(edge, spot, bound)

  (from, to) = (bearing(edge.from, spot, bound), bearing(edge.to, spot, bound))
  (own_from, own_to) = (bearing(edge.from, spot, edge.line), bearing(edge.to, spot, edge.line))
  bearing_is_outward(edge.from, spot, bound)
  bearing_is_outward(edge.to, spot, bound)
  turn_follows_advance(edge, spot)
  turn_is_alike_for_any_line(direction(spot, edge.from), direction(spot, edge.to), edge.line, bound)
  signs_agree(
    squared_normal(bound),
    turn(own_from, own_to),
    squared_normal(edge.line),
    turn(from, to),
  )
}

spec fn squared_normal(line: HalfPlane) -> Int {
  claim (result > 0) == (line.a != 0 or line.b != 0)

  line.a * line.a + line.b * line.b
}

proof fn bearing_is_outward(corner: Corner, spot: Spot, line: HalfPlane) {
  require line.surrounds(spot), line.depth(corner) <= 0
  claim bearing(corner, spot, line).out
    == corner.w * line.depth_at(spot) - spot.w * line.depth(corner)
  claim bearing(corner, spot, line).out > 0 and squared_normal(line) > 0
}

proof fn turn_follows_advance(edge: Edge, spot: Spot) {
  require edge.is_on_its_line(), edge.line.surrounds(spot)
  claim turn(bearing(edge.from, spot, edge.line), bearing(edge.to, spot, edge.line))
    == spot.w * edge.line.depth_at(spot) * edge.advance()

  bearing_is_outward(edge.from, spot, edge.line)
  bearing_is_outward(edge.to, spot, edge.line)
}

proof fn turn_is_alike_for_any_line(
  from: (Int, Int),
  to: (Int, Int),
  one: HalfPlane,
  other: HalfPlane,
) {
  claim squared_normal(other) * turn(bearing_of(from, one), bearing_of(to, one))
    == squared_normal(one) * turn(bearing_of(from, other), bearing_of(to, other))
}

proof fn signs_agree(p: Int, x: Int, q: Int, y: Int) {
  require p > 0, q > 0, p * x == q * y
  claim (x > 0) == (y > 0) and (x < 0) == (y < 0)
}

proof fn path_sweeps_on(edges: [Edge], last: Int, spot: Spot, line: HalfPlane) {
  require 0 <= last < edges.size, is_joined(edges)
  require every edge in edges { sweeps_on(edge, spot, line) }

  spec start = bearing(edges[0].from, spot, line)
  spec end = bearing(edges[last].to, spot, line)
  claim turn(start, end) >= 0
  claim every at in 0..=last { edges[at].advance() <= 0 or turn(start, end) > 0 }

  if last > 0 {
    path_sweeps_on(edges, last - 1, spot, line)
    turns_add_up(start, bearing(edges[last].from, spot, line), end)
  }
}

proof fn turns_add_up(start: Bearing, middle: Bearing, end: Bearing) {
  require start.out > 0, middle.out > 0, end.out > 0
  require turn(start, middle) >= 0, turn(middle, end) >= 0
  claim turn(start, end) >= 0
  claim if turn(start, middle) > 0 or turn(middle, end) > 0 { turn(start, end) > 0 }

  prove turn(start, end) * middle.out
    == turn(start, middle) * end.out + turn(middle, end) * start.out
}

// Rounding distances up never makes the nearer of two points the further.
pub proof fn distances_keep_their_order(start: Point) {
  claim every near: Point {
    every far: Point {
      if near.squared_distance(start) <= far.squared_distance(start) {
        near.distance(start) <= far.distance(start)
      }
    }
  }
}
