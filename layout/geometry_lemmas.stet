part of geometry

spec fn determinant(first: HalfPlane, second: HalfPlane) -> Int {
  first.a * second.b - second.a * first.b
}

// Where a bound crosses an edge, the new corner is within whatever the edge was within. That's
// because its depth there is a weighted mean of the depths of the edge's ends.
proof fn crossing_is_between_the_ends(
  edge: Edge,
  bound: HalfPlane,
  corner: Corner,
  other: HalfPlane,
) {
  require edge.is_on_its_line(), edge.is_within(other), determinant(edge.line, bound) != 0
  require edge.line.depth(corner) == 0, bound.depth(corner) == 0
  require bound.depth(edge.from) < 0 < bound.depth(edge.to)
    or bound.depth(edge.to) < 0 < bound.depth(edge.from)
  claim other.depth(corner) >= 0

  depths_along_a_line(edge.line, bound, other, edge.from)
  depths_along_a_line(edge.line, bound, other, edge.to)
  depths_along_a_line(edge.line, bound, other, corner)

  (inside, outside) = if bound.depth(edge.to) < 0 {
    (edge.from, edge.to)
  } else {
    (edge.to, edge.from)
  }

  weighted_mean(
    (determinant(edge.line, bound), determinant(other, edge.line), volume(edge.line, bound, other)),
    Depths { bound: bound.depth(inside), other: other.depth(inside), w: inside.w },
    Depths { bound: bound.depth(outside), other: other.depth(outside), w: outside.w },
    Depths { bound: 0, other: other.depth(corner), w: corner.w },
  )
}

spec fn volume(line: HalfPlane, bound: HalfPlane, other: HalfPlane) -> Int {
  -(
    line.c * determinant(bound, other)
      + bound.c * determinant(other, line)
      + other.c * determinant(line, bound)
  )
}

// For the points of one line, the depths in two half-planes are in a fixed linear relation.
proof fn depths_along_a_line(line: HalfPlane, bound: HalfPlane, other: HalfPlane, corner: Corner) {
  require line.depth(corner) == 0
  claim determinant(line, bound) * other.depth(corner)
      + determinant(other, line) * bound.depth(corner)
    == volume(line, bound, other) * corner.w
}

spec data Depths { bound: Int, other: Int, w: Int }

spec fn is_related(relation: (Int, Int, Int), depths: Depths) -> Bool {
  depths.w > 0 and relation.0 * depths.other + relation.1 * depths.bound == relation.2 * depths.w
}

proof fn weighted_mean(
  relation: (Int, Int, Int),
  inside: Depths,
  outside: Depths,
  between: Depths,
) {
  require relation.0 != 0
  require is_related(relation, inside), is_related(relation, outside), is_related(relation, between)
  require outside.bound < 0, between.bound == 0, inside.bound > 0
  require inside.other >= 0, outside.other >= 0
  claim between.other >= 0

  // The depth of the point between them is total / weight, and neither of those is negative.
  weight = outside.w * inside.bound - inside.w * outside.bound
  total = outside.other * inside.bound - inside.other * outside.bound
  prove weight > 0 and total >= 0 and between.other * weight == total * between.w
}

// Along an edge, the depth in a half-plane changes by its advance times a fixed rate.
proof fn depth_follows_advance(edge: Edge, bound: HalfPlane) {
  spec start = bound.depth(edge.from)
  spec end = bound.depth(edge.to)
  spec rate = determinant(bound, edge.line)

  require edge.is_on_its_line(), edge.line.a != 0 or edge.line.b != 0

  claim if start <= 0 < end {
    (rate > 0 and edge.advance() > 0) or (rate < 0 and edge.advance() < 0)
  }

  claim if end <= 0 < start {
    (rate < 0 and edge.advance() > 0) or (rate > 0 and edge.advance() < 0)
  }

  claim if start == 0 and end == 0 { rate == 0 or edge.advance() == 0 }

  square = edge.line.a * edge.line.a + edge.line.b * edge.line.b
  change = end * edge.from.w - start * edge.to.w
  prove square > 0
  prove square * change == rate * edge.advance()
  prove if start <= 0 < end { change > 0 }
  prove if end <= 0 < start { change < 0 }
}

// The new edge runs clockwise, because its end is within the line of the edge before it.
proof fn closing_edge_fits(
  shape: Shape,
  bound: HalfPlane,
  before: Edge,
  after: Edge,
  closing: Edge,
) {
  require before.remains_of(shape, bound), after.remains_of(shape, bound), before.enters(bound)
  require before.to != after.from, are_linked(before.to, after.from, bound)
  require closing == Edge { line: bound, from: before.to, to: after.from }
  claim closing.remains_of(shape, bound)

  depth_follows_advance(before, bound)
  prove shape.is_within(before.line)
  depth_follows_advance(closing, before.line)
}

proof fn remains_are_convex(shape: Shape, bound: HalfPlane, edges: [Edge]) {
  require every edge in edges { edge.remains_of(shape, bound) }
  claim every edge in edges { are_within(edges, edge.line) } by {
    prove edge.line == bound or shape.is_within(edge.line)
  }
}
