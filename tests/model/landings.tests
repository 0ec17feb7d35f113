// Checks where a pushed balloon has landed.

import manga { Format, Oval, Point, Vertex }
import ../helpers { at }
import ./plane { Line, corners, distance, is_inside, tolerance, vertex }

// Looks along each row for a nearer place that holds as much of the balloon, or any that holds more
// and isn't too far. On the largest page, it only tries the rows near the landing, and a sample of
// the rest.
pub fn expect_landing(before: Oval, landing: Point, lines: [Line], paper: Format) {
  var rows = List<Int>()
  for y in 0..=paper.height by max(1, paper.height / 1000) { rows.push(y) }
  for y in landing.y - 30..=landing.y + 30 { rows.push(y) }

  (least, most) = centres_move(before.centre, rows, lines)
  longer_side = F64(max(before.width, before.height))
  expect distance(landing, before.centre).ceil() <= most + longer_side

  var part_inside = before
  loop {
    places = rows.filter_map(y => nearest_in_row(part_inside, y, lines))
    if lines.all(line => line.distance(vertex(landing)) >= reach(part_inside, line) - 1e-6) {
      expect places.all(place => distance(place, before.centre) >= distance(landing, before.centre))
      return
    }

    expect places.all(place => distance(place, before.centre).ceil() > least + longer_side)
    expect part_inside.width + part_inside.height > 0
    part_inside.width /= 2
    part_inside.height /= 2
  }
}

// Returns the least and the most that the shortest move to a whole-number point inside can be, when
// it's rounded up.
fn centres_move(start: Point, rows: [Int], lines: [Line]) -> (F64, F64) {
  v = vertex(start)
  feet = lines.map(line => {
    Vertex { x: v.x - line.distance(v) * line.x, y: v.y - line.distance(v) * line.y }
  })

  exact = (feet.filter(foot => is_inside(foot, lines, -1e-6)) + corners(lines, 0.0)).map(
    near => ((near.x - v.x).powi(2) + (near.y - v.y).powi(2)).sqrt()
  )
  whole = rows
    .filter_map(y => nearest_in_row(Oval { centre: start, width: 0, height: 0 }, y, lines))
    .map(place => distance(place, start))
  least = exact.min() else panic("a panel has corners")
  most = whole.min() else panic("a panel has room around the landing")
  ((least - tolerance).ceil(), most.ceil())
}

// Returns the nearest place in a row where the balloon surely fits. Only a slanted gutter is
// rounded.
fn nearest_in_row(oval: Oval, y: Int, lines: [Line]) -> Point? {
  var low = -F64.infinity(), high = F64.infinity()
  for line in lines {
    doubt = if line.x * line.y == 0.0 { -1e-6 } else { tolerance }
    missing = reach(oval, line) + doubt - line.distance(vertex(at(0, y)))
    if line.x > 0.0 { low = max(low, (missing / line.x).ceil()) }
    if line.x < 0.0 { high = min(high, (missing / line.x).floor()) }
    if low > high or (line.x == 0.0 and missing > 0.0) { return none }
  }

  at(try F64(oval.centre.x).clamp(low, high).to_int(), y)
}

// Returns how far a balloon's box reaches from its centre toward the line.
fn reach(oval: Oval, line: Line) -> F64 {
  (line.x.abs() * F64(oval.width) + line.y.abs() * F64(oval.height)) / 2.0
}
