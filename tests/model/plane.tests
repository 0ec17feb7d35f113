// Plane geometry in floating point, which shares nothing with the library's.

import manga { Frame, Point, Vertex }

// The library rounds a gutter up by less than a millionth of its width.
pub const tolerance = 0.01

// The points where x * p.x + y * p.y >= offset, for an (x, y) of length 1.
pub data Line { x: F64, y: F64, offset: F64 }

pub fn Line.distance(self, v: Vertex) -> F64 { @x * v.x + @y * v.y - @offset }
pub fn Line.flipped(self) -> Line { Line { x: -@x, y: -@y, offset: -@offset } }
pub fn vertex(point: Point) -> Vertex { Vertex { x: F64(point.x), y: F64(point.y) } }

pub fn distance(p: Point, q: Point) -> F64 { F64((p.x - q.x).pow(2) + (p.y - q.y).pow(2)).sqrt() }

pub fn frame_lines(frame: Frame) -> List<Line> {
  [
    Line { x: 1.0, y: 0.0, offset: F64(frame.left) },
    Line { x: -1.0, y: 0.0, offset: -F64(frame.right) },
    Line { x: 0.0, y: 1.0, offset: F64(frame.top) },
    Line { x: 0.0, y: -1.0, offset: -F64(frame.bottom) },
  ]
}

// Returns every crossing of two lines that's at least `inset` inside all of them.
pub fn corners(lines: [Line], inset: F64) -> List<Vertex> {
  var found = List<Vertex>()
  for i, p in lines {
    for q in lines[..i] {
      (w, c, d) = (p.x * q.y - q.x * p.y, p.offset + inset, q.offset + inset)
      if w.abs() < 1e-12 { continue }
      v = Vertex { x: (c * q.y - d * p.y) / w, y: (d * p.x - c * q.x) / w }
      if is_inside(v, lines, inset - 1e-6) { found.push(v) }
    }
  }

  found
}

pub fn top_right(lines: [Line]) -> List<Vertex> {
  all = corners(lines, 0.0)
  all.filter(v => all.all(other => other.x - other.y < v.x - v.y + 1e-6))
}

pub fn is_inside(v: Vertex, lines: [Line], inset: F64) -> Bool {
  lines.all(line => line.distance(v) >= inset)
}

fn sides(outline: [Vertex]) -> List<(Vertex, Vertex)> {
  List.filled_by(outline.size, i => (outline[i], outline[(i + 1) % outline.size]))
}

// A side that's too short has no direction to speak of.
pub fn lines_of(outline: [Vertex]) -> List<Line> {
  sides(outline).filter_map(((p, q)) => {
    length = ((q.x - p.x).powi(2) + (q.y - p.y).powi(2)).sqrt()
    (x, y) = ((p.y - q.y) / length, (q.x - p.x) / length)
    if length > tolerance { Line { x, y, offset: x * p.x + y * p.y } } else { none }
  })
}

pub fn area(outline: [Vertex]) -> F64 {
  sides(outline).sum(((p, q)) => p.x * q.y - q.x * p.y) / 2.0
}

// Returns the distance between two outlines, which is negative if they overlap.
pub fn gap(one: [Vertex], other: [Vertex]) -> F64 {
  if not (is_beyond(one, other) or is_beyond(other, one)) { return -1.0 }
  distances = sides(one).flat_map(side => other.map(v => distance_to(side, v)))
    + sides(other).flat_map(side => one.map(v => distance_to(side, v)))
  distances.min() else panic("an outline has corners")
}

fn is_beyond(one: [Vertex], other: [Vertex]) -> Bool {
  lines_of(one).any(line => other.all(v => line.distance(v) < 0.0))
}

fn distance_to(side: (Vertex, Vertex), v: Vertex) -> F64 {
  (p, q) = side
  (dx, dy) = (q.x - p.x, q.y - p.y)
  along = (((v.x - p.x) * dx + (v.y - p.y) * dy) / (dx * dx + dy * dy)).clamp(0.0, 1.0)
  ((p.x + along * dx - v.x).powi(2) + (p.y + along * dy - v.y).powi(2)).sqrt()
}
