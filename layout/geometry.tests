const square = Rectangle { left: 0, top: 0, right: 10, bottom: 10 }

fn corners(bounds: [HalfPlane]) -> Text {
  shape = square.clipped(bounds) else return "nothing"
  shape.edges
    .map(edge => {
      corner = edge.from
      "{F64(Int(corner.x)) / F64(corner.w)},{F64(Int(corner.y)) / F64(corner.w)}"
    })
    .join(" ")
}

test "a line takes a corner off" {
  expect corners([HalfPlane { a: 2, b: 2, c: 5 }]) == "2.5,0 10,0 10,10 0,10 0,2.5"
}

test "a line through two corners leaves a triangle, with no corner repeated" {
  expect corners([HalfPlane { a: 1, b: 1, c: 10 }]) == "10,0 10,10 0,10"
}

test "a line that misses, touches a corner or runs along an edge keeps all or nothing" {
  (a, b, c) = each((1, 0, -5), (1, 1, 0), (1, 0, 0))
  expect corners([HalfPlane { a, b, c }]) == "0,0 10,0 10,10 0,10"
  expect corners([HalfPlane { a: -a, b: -b, c: -c }]) == "nothing"
}

type Small = Int where -3 <= it <= 3

// Small numbers often put a line exactly through a corner, or along an edge.
test "a clipped shape is closed, and has just the points that are within its bounds" (
  lines: [(Small, Small, Small, Small); 4],
) {
  bounds = lines.map(((a, b, x, y)) => HalfPlane { a, b, c: a * (5 + x) + b * (5 + y) })
  shape = square.clipped(bounds)
  edges = shape?.edges else []
  for at, edge in edges {
    expect edge.to == edges[(at + 1) % edges.size].from
    expect edge.from.x * edge.to.w != edge.to.x * edge.from.w
      or edge.from.y * edge.to.w != edge.to.y * edge.from.w
  }

  for x in 1..10 {
    for y in 1..10 {
      corner = Point { x, y }.corner()
      is_in_shape = not edges.is_empty() and edges.all(edge => edge.line.depth(corner) > 0)
      expect is_in_shape
        == bounds.all(bound => (bound.a, bound.b) == (0, 0) or bound.depth(corner) > 0)
    }
  }
}
