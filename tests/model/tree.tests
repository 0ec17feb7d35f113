// The model of a page: a tree of cuts, laid out afresh each time.

import manga { BalloonId, CutId, Format, PanelId, Point, Vertex }
import math { pi }
import ../helpers { at }
import ./plane { Line, corners, frame_lines, tolerance, top_right }

// (x, y) points to the side that's read first, and `step` leads from one point of the line to
// another.
pub data Cut { id: CutId, x: F64, y: F64, through: Point, step: Point, gutter: F64 }
pub type Tree = leaf(PanelId, List<BalloonId>) | split(Cut, Tree, Tree)
pub data Leaf { id: PanelId, balloons: List<BalloonId>, lines: List<Line> }

pub fn new_cut(id: CutId, around: [Line], from: Point, to: Point, paper: Format) -> Cut {
  (dx, dy) = (F64(to.x - from.x), F64(to.y - from.y))
  is_level = dy.abs() <= dx.abs()
  length = (dx * dx + dy * dy).sqrt()
  var scale = (if is_level { dx / dx.abs() } else { dy / dy.abs() }) / length
  if dx * dy < 0.0 {
    distances =
      top_right(around).map(v => (dy * (v.x - F64(from.x)) - dx * (v.y - F64(from.y))) / length)
    if distances.all(away => away > 1e-6) { scale = 1.0 / length }
    if distances.all(away => away < -1e-6) { scale = -1.0 / length }
  }

  gutter = F64(if is_level { paper.row_gutter } else { paper.column_gutter })
  Cut {
    id,
    x: dy * scale,
    y: -dx * scale,
    through: from,
    step: at(to.x - from.x, to.y - from.y),
    gutter,
  }
}

// Rotates the cut by the smallest angle that lays it along the line. A quarter turn has two.
pub fn Cut.turned(self, from: Point, to: Point, paper: Format) -> Cut? {
  (dx, dy) = (F64(to.x - from.x), F64(to.y - from.y))
  apart = dy.atan2(dx) - @x.atan2(-@y)
  angle = apart - pi * (apart / pi).round()
  if angle.abs() > pi / 2.0 - 1e-13 { return none }

  (x, y) = (@x * angle.cos() - @y * angle.sin(), @x * angle.sin() + @y * angle.cos())
  Cut {
    id: @id,
    // A level or an upright cut has to be exactly that.
    x: if dy == 0.0 { 0.0 } else { x },
    y: if dx == 0.0 { 0.0 } else { y },
    through: from,
    step: at(to.x - from.x, to.y - from.y),
    gutter: F64(if dy.abs() <= dx.abs() { paper.row_gutter } else { paper.column_gutter }),
  }
}

pub fn Cut.has_upper_or_right_first(self) -> Bool { @y < 0.0 or @x > 0.0 }

// The sign is 1 for the side that's read first, and -1 for the other.
pub fn Cut.side(self, sign: F64) -> Line {
  offset = @x * F64(@through.x) + @y * F64(@through.y)
  Line { x: sign * @x, y: sign * @y, offset: sign * offset + @gutter / 2.0 }
}

pub fn Cut.is_reached_by(self, outline: [Vertex]) -> Bool {
  outline.any(v => max(@side(1.0).distance(v), @side(-1.0).distance(v)) < tolerance)
}

pub fn leaves(tree: Tree, lines: [Line]) -> List<Leaf> {
  match tree {
    :leaf(id, balloons) => [Leaf { id, balloons, lines }]
    :split(cut, first, second) =>
      leaves(first, lines + [cut.side(1.0)]) + leaves(second, lines + [cut.side(-1.0)])
  }
}

// Returns the lines around each cut's gutter.
pub fn strips(tree: Tree, lines: [Line]) -> List<List<Line>> {
  :split(cut, first, second) = tree else return []
  (upper, lower) = (cut.side(1.0), cut.side(-1.0))
  strips(first, lines + [upper])
    + [lines + [upper.flipped(), lower.flipped()]]
    + strips(second, lines + [lower])
}

// Draws each cut afresh, and returns those that would then be read from the other side.
pub fn backward_cuts(tree: Tree, lines: [Line], paper: Format) -> List<CutId> {
  :split(cut, first, second) = tree else return []
  to = at(cut.through.x + cut.step.x, cut.through.y + cut.step.y)
  fresh = new_cut(cut.id, lines, cut.through, to, paper)
  own: List<CutId> = if fresh.x * cut.x + fresh.y * cut.y < 0.0 { [cut.id] } else { [] }
  backward_cuts(first, lines + [cut.side(1.0)], paper)
    + own
    + backward_cuts(second, lines + [cut.side(-1.0)], paper)
}

pub fn Tree.laid_out(self, paper: Format) -> List<Leaf> { leaves(self, frame_lines(paper.frame)) }

pub fn Tree.has(self, id: PanelId) -> Bool { leaves(self, []).any(leaf => leaf.id == id) }

pub fn Tree.replacing(self, id: PanelId, with_tree: Tree) -> Tree {
  match self {
    :leaf(own, _) => if own == id { with_tree } else { self }
    :split(cut, a, b) => :split(cut, a.replacing(id, with_tree), b.replacing(id, with_tree))
  }
}

pub fn Tree.with_cut(self, moved: Cut) -> Tree {
  :split(cut, a, b) = self else return self
  :split(if cut.id == moved.id { moved } else { cut }, a.with_cut(moved), b.with_cut(moved))
}

pub fn Tree.joined(self, one: Leaf, next: Leaf) -> Tree {
  :split(cut, a, b) = self else return self
  if not (a.has(one.id) and b.has(next.id)) {
    return :split(cut, a.joined(one, next), b.joined(one, next))
  }

  a.replacing(one.id, b.replacing(next.id, :leaf(one.id, one.balloons + next.balloons)))
}

pub fn Tree.cuts(self) -> List<Cut> {
  :split(cut, a, b) = self else return []
  a.cuts() + [cut] + b.cuts()
}

// Returns the cuts that were made inside either side of one.
pub fn Tree.cuts_inside(self, id: CutId) -> List<Cut> {
  :split(cut, a, b) = self else return []
  if cut.id == id { a.cuts() + b.cuts() } else { a.cuts_inside(id) + b.cuts_inside(id) }
}

pub fn has_room(tree: Tree, paper: Format, extra: F64) -> Bool {
  tree.laid_out(paper).all(leaf => leaf.has_room(paper, extra))
}

pub fn Leaf.has_room(self, paper: Format, extra: F64) -> Bool {
  not corners(@lines, F64(paper.smallest_panel) / 2.0 + extra).is_empty()
}
