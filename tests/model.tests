// Compares random edits with a plain model: a tree of cuts, laid out afresh in floating point.

import manga { BalloonId, Book, CutId, Format, Frame, Oval, PageId, PanelId, Point, Vertex }
import random
import ./helpers { at, format }

// The library rounds a gutter up by less than a millionth of its width.
const tolerance = 0.01

// The points where x * p.x + y * p.y >= offset, for an (x, y) of length 1.
data Line { x: F64, y: F64, offset: F64 }

data Cut { id: CutId, x: F64, y: F64, through: Point, gutter: F64 }
type Tree = leaf(PanelId, List<BalloonId>) | split(Cut, Tree, Tree)
data Leaf { id: PanelId, balloons: List<BalloonId>, lines: List<Line> }

fn Line.distance(self, v: Vertex) -> F64 { @x * v.x + @y * v.y - @offset }
fn vertex(point: Point) -> Vertex { Vertex { x: F64(point.x), y: F64(point.y) } }

fn new_cut(id: CutId, from: Point, to: Point, paper: Format) -> Cut {
  (dx, dy) = (F64(to.x - from.x), F64(to.y - from.y))
  is_level = dy.abs() <= dx.abs()
  length = (dx * dx + dy * dy).sqrt()
  scale = (if is_level { dx / dx.abs() } else { dy / dy.abs() }) / length
  gutter = F64(if is_level { paper.row_gutter } else { paper.column_gutter })
  Cut { id, x: dy * scale, y: -dx * scale, through: from, gutter }
}

// The sign is 1 for the upper or right side, and -1 for the other.
fn Cut.side(self, sign: F64) -> Line {
  offset = @x * F64(@through.x) + @y * F64(@through.y)
  Line { x: sign * @x, y: sign * @y, offset: sign * offset + @gutter / 2.0 }
}

fn Cut.is_reached_by(self, outline: [Vertex]) -> Bool {
  outline.any(v => max(@side(1.0).distance(v), @side(-1.0).distance(v)) < tolerance)
}

fn leaves(tree: Tree, lines: [Line]) -> List<Leaf> {
  match tree {
    :leaf(id, balloons) => [Leaf { id, balloons, lines }]
    :split(cut, first, second) =>
      leaves(first, lines + [cut.side(1.0)]) + leaves(second, lines + [cut.side(-1.0)])
  }
}

fn Tree.laid_out(self, paper: Format) -> List<Leaf> {
  frame = paper.frame
  leaves(self, [
    Line { x: 1.0, y: 0.0, offset: F64(frame.left) },
    Line { x: -1.0, y: 0.0, offset: -F64(frame.right) },
    Line { x: 0.0, y: 1.0, offset: F64(frame.top) },
    Line { x: 0.0, y: -1.0, offset: -F64(frame.bottom) },
  ])
}

fn Tree.has(self, id: PanelId) -> Bool { leaves(self, []).any(leaf => leaf.id == id) }

fn Tree.replacing(self, id: PanelId, with_tree: Tree) -> Tree {
  match self {
    :leaf(own, _) => if own == id { with_tree } else { self }
    :split(cut, a, b) => :split(cut, a.replacing(id, with_tree), b.replacing(id, with_tree))
  }
}

fn Tree.slid(self, id: CutId, through: Point) -> Tree {
  :split(cut, a, b) = self else return self
  :split(
    if cut.id == id { Cut { ..cut, through } } else { cut },
    a.slid(id, through),
    b.slid(id, through),
  )
}

fn Tree.joined(self, one: Leaf, next: Leaf) -> Tree {
  :split(cut, a, b) = self else return self
  if not (a.has(one.id) and b.has(next.id)) {
    return :split(cut, a.joined(one, next), b.joined(one, next))
  }

  a.replacing(one.id, b.replacing(next.id, :leaf(one.id, one.balloons + next.balloons)))
}

fn Tree.cuts(self) -> List<Cut> {
  :split(cut, a, b) = self else return []
  a.cuts() + [cut] + b.cuts()
}

// Returns the cuts that were made inside either side of one.
fn Tree.cuts_inside(self, id: CutId) -> List<Cut> {
  :split(cut, a, b) = self else return []
  if cut.id == id { a.cuts() + b.cuts() } else { a.cuts_inside(id) + b.cuts_inside(id) }
}

// Returns every crossing of two lines that's at least `inset` inside all of them.
fn corners(lines: [Line], inset: F64) -> List<Vertex> {
  var found = List<Vertex>()
  for i, p in lines {
    for q in lines[..i] {
      (w, c, d) = (p.x * q.y - q.x * p.y, p.offset + inset, q.offset + inset)
      if w.abs() < 1e-12 { continue }
      v = Vertex { x: (c * q.y - d * p.y) / w, y: (d * p.x - c * q.x) / w }
      if is_inside(v, lines, inset - 1e-6) { found.push(v) }
    }
  }

  found
}

fn is_inside(v: Vertex, lines: [Line], inset: F64) -> Bool {
  lines.all(line => line.distance(v) >= inset)
}

fn has_room(tree: Tree, paper: Format, extra: F64) -> Bool {
  tree.laid_out(paper)
    .all(leaf => not corners(leaf.lines, F64(paper.smallest_panel) / 2.0 + extra).is_empty())
}

fn sides(outline: [Vertex]) -> List<(Vertex, Vertex)> {
  List.filled_by(outline.size, i => (outline[i], outline[(i + 1) % outline.size]))
}

// A side that's too short has no direction to speak of.
fn lines_of(outline: [Vertex]) -> List<Line> {
  sides(outline).filter_map(((p, q)) => {
    length = ((q.x - p.x).powi(2) + (q.y - p.y).powi(2)).sqrt()
    (x, y) = ((p.y - q.y) / length, (q.x - p.x) / length)
    if length > tolerance { Line { x, y, offset: x * p.x + y * p.y } } else { none }
  })
}

fn area(outline: [Vertex]) -> F64 { sides(outline).sum(((p, q)) => p.x * q.y - q.x * p.y) / 2.0 }

fn expect_agreement(book: Book, page: PageId, tree: Tree, paper: Format) {
  (panels, gutters, model) = (book.panels(page), book.gutters(page), tree.laid_out(paper))
  expect panels.map(panel => panel.id) == model.map(leaf => leaf.id)
  expect book.reading_order() == model.map(leaf => leaf.id)
  expect gutters.map(gutter => (gutter.cut, gutter.through))
    == tree.cuts().map(cut => (cut.id, cut.through))

  for i, panel in panels {
    lines = lines_of(panel.outline)
    expect panel.outline.all(v => is_inside(v, model[i].lines, -tolerance))
    expect corners(model[i].lines, 0.0).all(v => is_inside(v, lines, -tolerance))
    expect panel.balloons.map(balloon => balloon.id) == model[i].balloons
    expect panel.balloons.all(balloon => is_inside(vertex(balloon.oval.centre), lines, -tolerance))

    // These look only at what a reader would see, and not at the model.
    narrowest = F64(min(paper.row_gutter, paper.column_gutter)) - tolerance
    for other in panels[..i] { expect gap(panel.outline, other.outline) >= narrowest }
  }

  frame = paper.frame
  covered = panels.sum(panel => area(panel.outline)) + gutters.sum(gutter => area(gutter.outline))
  expect (covered - F64((frame.right - frame.left) * (frame.bottom - frame.top))).abs() < 0.1
}

// Returns the distance between two outlines, which is negative if they overlap.
fn gap(one: [Vertex], other: [Vertex]) -> F64 {
  if not (is_beyond(one, other) or is_beyond(other, one)) { return -1.0 }
  distances = sides(one).flat_map(side => other.map(v => distance_to(side, v)))
    + sides(other).flat_map(side => one.map(v => distance_to(side, v)))
  distances.min() else panic("an outline has corners")
}

fn is_beyond(one: [Vertex], other: [Vertex]) -> Bool {
  lines_of(one).any(line => other.all(v => line.distance(v) < 0.0))
}

fn distance_to(side: (Vertex, Vertex), v: Vertex) -> F64 {
  (p, q) = side
  (dx, dy) = (q.x - p.x, q.y - p.y)
  along = (((v.x - p.x) * dx + (v.y - p.y) * dy) / (dx * dx + dy * dy)).clamp(0.0, 1.0)
  ((p.x + along * dx - v.x).powi(2) + (p.y + along * dy - v.y).powi(2)).sqrt()
}

type Run { paper: Format, book: Book, page: PageId, tree: Tree, rng: random.Rng }

// Half of the points are on a coarse grid, so that cuts are often level, or meet at a corner.
fn Run.point(edit self) -> Point {
  if @rng.below(2) == 0 {
    return at(@rng.below(@paper.width), @rng.below(@paper.height))
  }

  at(@rng.below(6) * @paper.width / 5, @rng.below(8) * @paper.height / 7)
}

fn Run.leaf(edit self) -> Leaf {
  all = @tree.laid_out(@paper)
  all[@rng.below(all.size)]
}

fn Run.balloons(self) -> List<manga.Balloon> {
  @book.panels(@page).flat_map(panel => panel.balloons)
}

fn Run.cut(edit self) {
  (leaf, from, end) = (@leaf(), @point(), @point())
  to = [at(end.x, from.y), at(from.x, end.y), end, end][@rng.below(4)]
  if from == to { return }

  cut = new_cut(CutId { page: @page, number: 0 }, from, to, @paper)
  before = @balloons()
  split = @book.cut(leaf.id, from, to) catch :would_squeeze(_) {
    half = Tree.leaf(leaf.id, [])
    expect not has_room(@tree.replacing(leaf.id, :split(cut, half, half)), @paper, tolerance)
    return
  }

  expect not @tree.has(split.second) and @tree.cuts().all(other => other.id != split.cut)
  upper = before.filter(balloon => {
    cut.side(1.0).distance(vertex(balloon.oval.centre)) + cut.gutter / 2.0 > -1e-8
  })

  first = Tree.leaf(leaf.id, leaf.balloons.filter(id => upper.any(balloon => balloon.id == id)))
  second =
    Tree.leaf(split.second, leaf.balloons.filter(id => upper.all(balloon => balloon.id != id)))
  @tree = @tree.replacing(leaf.id, :split(Cut { ..cut, id: split.cut }, first, second))
  @expect_moved(before, split.moved)
}

fn Run.slide(edit self) {
  cuts = @tree.cuts()
  if cuts.is_empty() { return }
  (id, through, before) = (cuts[@rng.below(cuts.size)].id, @point(), @balloons())
  moved = @book.slide(id, through) catch :would_squeeze(_) {
    expect not has_room(@tree.slid(id, through), @paper, tolerance)
    return
  }

  @tree = @tree.slid(id, through)
  @expect_moved(before, moved)
}

// Just the balloons that were reported have moved, and each of them had to.
fn Run.expect_moved(self, before: [manga.Balloon], moved: [BalloonId]) {
  expect @balloons().filter(balloon => not before.has(balloon)).map(balloon => balloon.id) == moved
  for leaf in @tree.laid_out(@paper) {
    for balloon in before.filter(
      old_one => moved.has(old_one.id) and leaf.balloons.has(old_one.id)
    ) {
      expect not is_inside(vertex(balloon.oval.centre), leaf.lines, tolerance)
    }
  }
}

fn Run.rejoin(edit self) {
  (all, gutters, before) = (@tree.laid_out(@paper), @book.gutters(@page), @balloons())
  if gutters.is_empty() { return }
  i = @rng.below(gutters.size)

  _ = @book.rejoin(all[i].id, all[i + 1].id) catch :no_whole_border {
    // The only good reasons are that one of the two doesn't reach the cut, or that another gutter
    // runs into it.
    (cut, panels) = (@tree.cuts()[i], @book.panels(@page))
    inner = @tree.cuts_inside(cut.id).map(other => other.id)
    expect not cut.is_reached_by(panels[i].outline)
      or not cut.is_reached_by(panels[i + 1].outline)
      or gutters.any(gutter => inner.has(gutter.cut) and cut.is_reached_by(gutter.outline))
    return
  }

  @tree = @tree.joined(all[i], all[i + 1])
  @expect_moved(before, [])
}

fn Run.add_balloon(edit self) {
  (leaf, centre) = (@leaf(), @point())
  oval = Oval {
    centre,
    width: 1 + @rng.below(@paper.width / 3),
    height: 1 + @rng.below(@paper.height / 3),
  }

  before = @balloons()
  id = @book.add_balloon(leaf.id, oval) catch :outside_panel {
    expect not is_inside(vertex(centre), leaf.lines, tolerance)
    return
  }

  expect before.all(balloon => balloon.id != id)
  @tree = @tree.replacing(leaf.id, :leaf(leaf.id, leaf.balloons + [id]))
}

const tiny = Format {
  width: 25,
  height: 35,
  frame: Frame { left: 0, top: 0, right: 25, bottom: 35 },
  row_gutter: 1,
  column_gutter: 1,
  smallest_panel: 3,
  binding_zone: 0,
  first_page: :left,
}

const largest = Format {
  width: 1_000_000,
  height: 1_000_000,
  frame: Frame { left: 0, top: 0, right: 1_000_000, bottom: 1_000_000 },
  row_gutter: 9999,
  column_gutter: 1,
  smallest_panel: 3,
  binding_zone: 0,
  first_page: :left,
}

test "random edits agree with the model" {
  set_time_limit(120s)
  paper = each(format, tiny, largest)
  var book = Book.new(paper)
  page = book.insert_page(0)
  tree = Tree.leaf(book.panels(page)[0].id, [])
  var run = Run { paper, book, page, tree, rng: random.new(each(0..60)) }

  for _ in 0..150 {
    match run.rng.below(10) {
      0..=3 => run.cut()
      4..=6 => run.slide()
      7 => run.rejoin()
      else => run.add_balloon()
    }

    expect has_room(run.tree, paper, -tolerance)
    expect_agreement(run.book, page, run.tree, paper)
  }
}
