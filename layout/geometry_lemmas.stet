part of geometry

spec fn determinant(first: HalfPlane, second: HalfPlane) -> Int {
  first.a * second.b - second.a * first.b
}

// Where a bound crosses an edge, the new corner is within whatever the edge was within. That's
// because its depth there is a weighted mean of the depths of the edge's ends.
proof fn crossing_is_between_the_ends(
  edge: Edge,
  bound: HalfPlane,
  corner: Corner,
  other: HalfPlane,
) {
  require edge.is_on_its_line(), edge.is_within(other), determinant(edge.line, bound) != 0
  require edge.line.depth(corner) == 0, bound.depth(corner) == 0
  require bound.depth(edge.from) < 0 < bound.depth(edge.to)
    or bound.depth(edge.to) < 0 < bound.depth(edge.from)
  claim other.depth(corner) >= 0

  depths_along_a_line(edge.line, bound, other, edge.from)
  depths_along_a_line(edge.line, bound, other, edge.to)
  depths_along_a_line(edge.line, bound, other, corner)

  (inside, outside) = if bound.depth(edge.to) < 0 {
    (edge.from, edge.to)
  } else {
    (edge.to, edge.from)
  }

  weighted_mean(
    (determinant(edge.line, bound), determinant(other, edge.line), volume(edge.line, bound, other)),
    Depths { bound: bound.depth(inside), other: other.depth(inside), w: inside.w },
    Depths { bound: bound.depth(outside), other: other.depth(outside), w: outside.w },
    Depths { bound: 0, other: other.depth(corner), w: corner.w },
  )
}

spec fn volume(line: HalfPlane, bound: HalfPlane, other: HalfPlane) -> Int {
  -(
    line.c * determinant(bound, other)
      + bound.c * determinant(other, line)
      + other.c * determinant(line, bound)
  )
}

// For the points of one line, the depths in two half-planes are in a fixed linear relation.
proof fn depths_along_a_line(line: HalfPlane, bound: HalfPlane, other: HalfPlane, corner: Corner) {
  require line.depth(corner) == 0
  claim determinant(line, bound) * other.depth(corner)
      + determinant(other, line) * bound.depth(corner)
    == volume(line, bound, other) * corner.w
}

spec data Depths { bound: Int, other: Int, w: Int }

spec fn is_related(relation: (Int, Int, Int), depths: Depths) -> Bool {
  depths.w > 0 and relation.0 * depths.other + relation.1 * depths.bound == relation.2 * depths.w
}

proof fn weighted_mean(
  relation: (Int, Int, Int),
  inside: Depths,
  outside: Depths,
  between: Depths,
) {
  require relation.0 != 0
  require is_related(relation, inside), is_related(relation, outside), is_related(relation, between)
  require outside.bound < 0, between.bound == 0, inside.bound > 0
  require inside.other >= 0, outside.other >= 0
  claim between.other >= 0

  // The depth of the point between them is total / weight, and neither of those is negative.
  weight = outside.w * inside.bound - inside.w * outside.bound
  total = outside.other * inside.bound - inside.other * outside.bound
  prove weight > 0 and total >= 0 and between.other * weight == total * between.w
}
