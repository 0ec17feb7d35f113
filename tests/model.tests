// Compares random edits with a plain model: each page is a tree of cuts, laid out afresh in
// floating point.

import manga {
  BalloonId, Book, CutId, Format, Frame, Oval, PageId, PageSide, PanelId, Picture, Point, Refusal,
  Vertex,
}
import math { pi }
import random
import ./helpers { at, format }
import ./save_helpers { expect_same_answers, reopened }

// The library rounds a gutter up by less than a millionth of its width.
const tolerance = 0.01

// The points where x * p.x + y * p.y >= offset, for an (x, y) of length 1.
data Line { x: F64, y: F64, offset: F64 }

// (x, y) points to the side that's read first, and `step` leads from one point of the line to
// another.
data Cut { id: CutId, x: F64, y: F64, through: Point, step: Point, gutter: F64 }
type Tree = leaf(PanelId, List<BalloonId>) | split(Cut, Tree, Tree)
data Leaf { id: PanelId, balloons: List<BalloonId>, lines: List<Line> }

fn Line.distance(self, v: Vertex) -> F64 { @x * v.x + @y * v.y - @offset }
fn Line.flipped(self) -> Line { Line { x: -@x, y: -@y, offset: -@offset } }
fn vertex(point: Point) -> Vertex { Vertex { x: F64(point.x), y: F64(point.y) } }

fn new_cut(id: CutId, around: [Line], from: Point, to: Point, paper: Format) -> Cut {
  (dx, dy) = (F64(to.x - from.x), F64(to.y - from.y))
  is_level = dy.abs() <= dx.abs()
  length = (dx * dx + dy * dy).sqrt()
  var scale = (if is_level { dx / dx.abs() } else { dy / dy.abs() }) / length
  if dx * dy < 0.0 {
    distances =
      top_right(around).map(v => (dy * (v.x - F64(from.x)) - dx * (v.y - F64(from.y))) / length)
    if distances.all(away => away > 1e-6) { scale = 1.0 / length }
    if distances.all(away => away < -1e-6) { scale = -1.0 / length }
  }

  gutter = F64(if is_level { paper.row_gutter } else { paper.column_gutter })
  Cut {
    id,
    x: dy * scale,
    y: -dx * scale,
    through: from,
    step: at(to.x - from.x, to.y - from.y),
    gutter,
  }
}

// Rotates the cut by the smallest angle that lays it along the line. A quarter turn has two.
fn Cut.turned(self, from: Point, to: Point, paper: Format) -> Cut? {
  (dx, dy) = (F64(to.x - from.x), F64(to.y - from.y))
  apart = dy.atan2(dx) - @x.atan2(-@y)
  angle = apart - pi * (apart / pi).round()
  if angle.abs() > pi / 2.0 - 1e-13 { return none }

  (x, y) = (@x * angle.cos() - @y * angle.sin(), @x * angle.sin() + @y * angle.cos())
  Cut {
    id: @id,
    // A level or an upright cut has to be exactly that.
    x: if dy == 0.0 { 0.0 } else { x },
    y: if dx == 0.0 { 0.0 } else { y },
    through: from,
    step: at(to.x - from.x, to.y - from.y),
    gutter: F64(if dy.abs() <= dx.abs() { paper.row_gutter } else { paper.column_gutter }),
  }
}

fn Cut.has_upper_or_right_first(self) -> Bool { @y < 0.0 or @x > 0.0 }

fn top_right(lines: [Line]) -> List<Vertex> {
  all = corners(lines, 0.0)
  all.filter(v => all.all(other => other.x - other.y < v.x - v.y + 1e-6))
}

// The sign is 1 for the side that's read first, and -1 for the other.
fn Cut.side(self, sign: F64) -> Line {
  offset = @x * F64(@through.x) + @y * F64(@through.y)
  Line { x: sign * @x, y: sign * @y, offset: sign * offset + @gutter / 2.0 }
}

fn Cut.is_reached_by(self, outline: [Vertex]) -> Bool {
  outline.any(v => max(@side(1.0).distance(v), @side(-1.0).distance(v)) < tolerance)
}

fn leaves(tree: Tree, lines: [Line]) -> List<Leaf> {
  match tree {
    :leaf(id, balloons) => [Leaf { id, balloons, lines }]
    :split(cut, first, second) =>
      leaves(first, lines + [cut.side(1.0)]) + leaves(second, lines + [cut.side(-1.0)])
  }
}

// Returns the lines around each cut's gutter.
fn strips(tree: Tree, lines: [Line]) -> List<List<Line>> {
  :split(cut, first, second) = tree else return []
  (upper, lower) = (cut.side(1.0), cut.side(-1.0))
  strips(first, lines + [upper])
    + [lines + [upper.flipped(), lower.flipped()]]
    + strips(second, lines + [lower])
}

// Draws each cut afresh, and returns those that would then be read from the other side.
fn backward_cuts(tree: Tree, lines: [Line], paper: Format) -> List<CutId> {
  :split(cut, first, second) = tree else return []
  to = at(cut.through.x + cut.step.x, cut.through.y + cut.step.y)
  fresh = new_cut(cut.id, lines, cut.through, to, paper)
  own: List<CutId> = if fresh.x * cut.x + fresh.y * cut.y < 0.0 { [cut.id] } else { [] }
  backward_cuts(first, lines + [cut.side(1.0)], paper)
    + own
    + backward_cuts(second, lines + [cut.side(-1.0)], paper)
}

fn Tree.laid_out(self, paper: Format) -> List<Leaf> { leaves(self, frame_lines(paper.frame)) }

fn frame_lines(frame: Frame) -> List<Line> {
  [
    Line { x: 1.0, y: 0.0, offset: F64(frame.left) },
    Line { x: -1.0, y: 0.0, offset: -F64(frame.right) },
    Line { x: 0.0, y: 1.0, offset: F64(frame.top) },
    Line { x: 0.0, y: -1.0, offset: -F64(frame.bottom) },
  ]
}

fn Tree.has(self, id: PanelId) -> Bool { leaves(self, []).any(leaf => leaf.id == id) }

fn Tree.replacing(self, id: PanelId, with_tree: Tree) -> Tree {
  match self {
    :leaf(own, _) => if own == id { with_tree } else { self }
    :split(cut, a, b) => :split(cut, a.replacing(id, with_tree), b.replacing(id, with_tree))
  }
}

fn Tree.with_cut(self, moved: Cut) -> Tree {
  :split(cut, a, b) = self else return self
  :split(if cut.id == moved.id { moved } else { cut }, a.with_cut(moved), b.with_cut(moved))
}

fn Tree.joined(self, one: Leaf, next: Leaf) -> Tree {
  :split(cut, a, b) = self else return self
  if not (a.has(one.id) and b.has(next.id)) {
    return :split(cut, a.joined(one, next), b.joined(one, next))
  }

  a.replacing(one.id, b.replacing(next.id, :leaf(one.id, one.balloons + next.balloons)))
}

fn Tree.cuts(self) -> List<Cut> {
  :split(cut, a, b) = self else return []
  a.cuts() + [cut] + b.cuts()
}

// Returns the cuts that were made inside either side of one.
fn Tree.cuts_inside(self, id: CutId) -> List<Cut> {
  :split(cut, a, b) = self else return []
  if cut.id == id { a.cuts() + b.cuts() } else { a.cuts_inside(id) + b.cuts_inside(id) }
}

// Returns every crossing of two lines that's at least `inset` inside all of them.
fn corners(lines: [Line], inset: F64) -> List<Vertex> {
  var found = List<Vertex>()
  for i, p in lines {
    for q in lines[..i] {
      (w, c, d) = (p.x * q.y - q.x * p.y, p.offset + inset, q.offset + inset)
      if w.abs() < 1e-12 { continue }
      v = Vertex { x: (c * q.y - d * p.y) / w, y: (d * p.x - c * q.x) / w }
      if is_inside(v, lines, inset - 1e-6) { found.push(v) }
    }
  }

  found
}

fn is_inside(v: Vertex, lines: [Line], inset: F64) -> Bool {
  lines.all(line => line.distance(v) >= inset)
}

fn has_room(tree: Tree, paper: Format, extra: F64) -> Bool {
  tree.laid_out(paper).all(leaf => leaf.has_room(paper, extra))
}

fn Leaf.has_room(self, paper: Format, extra: F64) -> Bool {
  not corners(@lines, F64(paper.smallest_panel) / 2.0 + extra).is_empty()
}

fn sides(outline: [Vertex]) -> List<(Vertex, Vertex)> {
  List.filled_by(outline.size, i => (outline[i], outline[(i + 1) % outline.size]))
}

// A side that's too short has no direction to speak of.
fn lines_of(outline: [Vertex]) -> List<Line> {
  sides(outline).filter_map(((p, q)) => {
    length = ((q.x - p.x).powi(2) + (q.y - p.y).powi(2)).sqrt()
    (x, y) = ((p.y - q.y) / length, (q.x - p.x) / length)
    if length > tolerance { Line { x, y, offset: x * p.x + y * p.y } } else { none }
  })
}

fn area(outline: [Vertex]) -> F64 { sides(outline).sum(((p, q)) => p.x * q.y - q.x * p.y) / 2.0 }

fn expect_agreement(book: Book, page: PageId, tree: Tree, paper: Format) {
  (panels, gutters, model) = (book.panels(page), book.gutters(page), tree.laid_out(paper))
  expect panels.map(panel => panel.id) == model.map(leaf => leaf.id)
  expect gutters.map(gutter => (gutter.cut, gutter.through))
    == tree.cuts().map(cut => (cut.id, cut.through))

  for i, panel in panels {
    lines = lines_of(panel.outline)
    expect_outline(panel.outline, model[i].lines)
    expect panel.balloons.map(balloon => balloon.id) == model[i].balloons
    expect panel.balloons.all(balloon => is_inside(vertex(balloon.oval.centre), lines, -tolerance))

    // These look only at what a reader would see, and not at the model.
    narrowest = F64(min(paper.row_gutter, paper.column_gutter)) - tolerance
    for other in panels[..i] { expect gap(panel.outline, other.outline) >= narrowest }
  }

  frame = paper.frame
  for i, strip in strips(tree, frame_lines(frame)) { expect_outline(gutters[i].outline, strip) }

  covered = panels.sum(panel => area(panel.outline)) + gutters.sum(gutter => area(gutter.outline))
  expect (covered - F64((frame.right - frame.left) * (frame.bottom - frame.top))).abs() < 0.1
}

fn expect_outline(outline: [Vertex], lines: [Line]) {
  own_lines = lines_of(outline)
  expect outline.all(v => is_inside(v, lines, -tolerance))
  expect corners(lines, 0.0).all(v => is_inside(v, own_lines, -tolerance))
}

// Returns the distance between two outlines, which is negative if they overlap.
fn gap(one: [Vertex], other: [Vertex]) -> F64 {
  if not (is_beyond(one, other) or is_beyond(other, one)) { return -1.0 }
  distances = sides(one).flat_map(side => other.map(v => distance_to(side, v)))
    + sides(other).flat_map(side => one.map(v => distance_to(side, v)))
  distances.min() else panic("an outline has corners")
}

fn is_beyond(one: [Vertex], other: [Vertex]) -> Bool {
  lines_of(one).any(line => other.all(v => line.distance(v) < 0.0))
}

fn distance_to(side: (Vertex, Vertex), v: Vertex) -> F64 {
  (p, q) = side
  (dx, dy) = (q.x - p.x, q.y - p.y)
  along = (((v.x - p.x) * dx + (v.y - p.y) * dy) / (dx * dx + dy * dy)).clamp(0.0, 1.0)
  ((p.x + along * dx - v.x).powi(2) + (p.y + along * dy - v.y).powi(2)).sqrt()
}

data Page { id: PageId, tree: Tree }

// A save's bytes, and the book and the model as they were then.
data Save {
  bytes: List<u8>,
  book: Book,
  pages: List<Page>,
  ovals: Map<BalloonId, Oval>,
  pictures: List<Picture>,
}

type Run {
  paper: Format,
  book: Book,
  rng: random.Rng,
  pages: List<Page> = [],
  // The position of the page that's being edited.
  open: Int = 0,
  ovals: Map<BalloonId, Oval> = Map(),
  pictures: List<Picture> = [],
  saves: List<Save> = [],
  // These ids are no longer in use. Only going back brings one into use again.
  gone_pages: List<PageId> = [],
  gone_panels: List<PanelId> = [],
  gone_cuts: List<CutId> = [],
  gone_balloons: List<BalloonId> = [],
}

fn Run.page(self) -> PageId { @pages[@open].id }
fn Run.tree(self) -> Tree { @pages[@open].tree }

// Half of the points are on a coarse grid, so that cuts are often level, or meet at a corner.
fn Run.point(edit self) -> Point {
  if @rng.below(2) == 0 {
    return at(@rng.below(@paper.width), @rng.below(@paper.height))
  }

  at(@rng.below(6) * @paper.width / 5, @rng.below(8) * @paper.height / 7)
}

fn Run.leaf(edit self) -> Leaf {
  all = @tree().laid_out(@paper)
  all[@rng.below(all.size)]
}

fn Run.oval(edit self) -> Oval {
  Oval {
    centre: @point(),
    width: 1 + @rng.below(@paper.width / 3),
    height: 1 + @rng.below(@paper.height / 3),
  }
}

fn Run.insert_page(edit self) {
  @open = @rng.below(@pages.size + 1)
  id = @book.insert_page(@open)
  expect @pages.all(page => page.id != id) and not @gone_pages.has(id)
  @pages.insert(@open, Page { id, tree: :leaf(@book.panels(id)[0].id, []) })
}

fn Run.two_points(edit self) -> (Point, Point) {
  (from, end) = (@point(), @point())
  (from, [at(end.x, from.y), at(from.x, end.y), end, end][@rng.below(4)])
}

fn Run.cut(edit self) {
  leaf = @leaf()
  (from, to) = @two_points()
  if from == to { return }

  cut = new_cut(CutId { page: @page(), number: 0 }, leaf.lines, from, to, @paper)
  split = @book.cut(leaf.id, from, to) catch :would_squeeze(_) {
    half = Tree.leaf(leaf.id, [])
    expect not has_room(@tree().replacing(leaf.id, :split(cut, half, half)), @paper, tolerance)
    return
  }

  expect not @tree().has(split.second) and @tree().cuts().all(other => other.id != split.cut)
  expect not @gone_panels.has(split.second) and not @gone_cuts.has(split.cut)
  expect not @book.warnings().backward_cuts.has(split.cut)
  upper = leaf.balloons.filter(id => {
    cut.side(1.0).distance(vertex(@ovals[id].centre)) + cut.gutter / 2.0 > -1e-8
  })

  first = Tree.leaf(leaf.id, upper)
  second = Tree.leaf(split.second, leaf.balloons.filter(id => not upper.has(id)))
  @pages[@open].tree =
    @tree().replacing(leaf.id, :split(Cut { ..cut, id: split.cut }, first, second))
  @expect_moved(split.moved)
}

fn Run.slide(edit self) {
  cuts = @tree().cuts()
  cut = @rng.choice(cuts) else return
  through = @point()
  tree = @tree().with_cut(Cut { ..cut, through })
  moved = @book.slide(cut.id, through) catch :would_squeeze(_) {
    expect not has_room(tree, @paper, tolerance)
    return
  }

  @pages[@open].tree = tree
  @expect_moved(moved)
}

fn Run.turn(edit self) {
  cuts = @tree().cuts()
  cut = @rng.choice(cuts) else return
  (from, to) = @two_points()
  if from == to {
    expect @book.turn(cut.id, from, to) fails :no_line
    return
  }

  turned = cut.turned(from, to, @paper) else {
    expect @book.turn(cut.id, from, to) fails :quarter_turn
    return
  }

  tree = @tree().with_cut(turned)
  moved = @book.turn(cut.id, from, to) catch reason {
    if reason is :would_squeeze(id) {
      expect tree.laid_out(@paper)
        .any(leaf => leaf.id == id and not leaf.has_room(@paper, tolerance))
    } else {
      expect reason == :backward_turn and not turned.has_upper_or_right_first()
      expect has_room(tree, @paper, -tolerance)
    }

    return
  }

  expect turned.has_upper_or_right_first()
  @pages[@open].tree = tree
  @expect_moved(moved)
}

// Each balloon that was reported had to move, and landed well. The model learns where those are
// now, so any other that moved will disagree with it.
fn Run.expect_moved(edit self, moved: [BalloonId]) {
  now = @book.panels(@page()).flat_map(panel => panel.balloons)
  expect now.filter(balloon => balloon.oval != @ovals[balloon.id]).map(balloon => balloon.id)
    == moved
  for leaf in @tree().laid_out(@paper) {
    for balloon in now.filter(other => moved.has(other.id) and leaf.balloons.has(other.id)) {
      expect not is_inside(vertex(@ovals[balloon.id].centre), leaf.lines, tolerance)
      expect_landing(@ovals[balloon.id], balloon.oval.centre, leaf.lines, @paper)
      @ovals[balloon.id].centre = balloon.oval.centre
    }
  }
}

// Looks along each row for a nearer place that holds as much of the balloon, or any that holds more
// and isn't too far. On the largest page, it only tries the rows near the landing, and a sample of
// the rest.
fn expect_landing(before: Oval, landing: Point, lines: [Line], paper: Format) {
  var rows = List<Int>()
  for y in 0..=paper.height by max(1, paper.height / 1000) { rows.push(y) }
  for y in landing.y - 30..=landing.y + 30 { rows.push(y) }

  (least, most) = centres_move(before.centre, rows, lines)
  longer_side = F64(max(before.width, before.height))
  expect distance(landing, before.centre).ceil() <= most + longer_side

  var part_inside = before
  loop {
    places = rows.filter_map(y => nearest_in_row(part_inside, y, lines))
    if lines.all(line => line.distance(vertex(landing)) >= line.reach(part_inside) - 1e-6) {
      expect places.all(place => distance(place, before.centre) >= distance(landing, before.centre))
      return
    }

    expect places.all(place => distance(place, before.centre).ceil() > least + longer_side)
    expect part_inside.width + part_inside.height > 0
    part_inside.width /= 2
    part_inside.height /= 2
  }
}

// Returns the least and the most that the shortest move to a whole-number point inside can be, when
// it's rounded up.
fn centres_move(start: Point, rows: [Int], lines: [Line]) -> (F64, F64) {
  v = vertex(start)
  feet = lines.map(line => {
    Vertex { x: v.x - line.distance(v) * line.x, y: v.y - line.distance(v) * line.y }
  })

  exact = (feet.filter(foot => is_inside(foot, lines, -1e-6)) + corners(lines, 0.0)).map(
    near => ((near.x - v.x).powi(2) + (near.y - v.y).powi(2)).sqrt()
  )
  whole = rows
    .filter_map(y => nearest_in_row(Oval { centre: start, width: 0, height: 0 }, y, lines))
    .map(place => distance(place, start))
  least = exact.min() else panic("a panel has corners")
  most = whole.min() else panic("a panel has room around the landing")
  ((least - tolerance).ceil(), most.ceil())
}

// Returns the nearest place in a row where the balloon surely fits. Only a slanted gutter is
// rounded.
fn nearest_in_row(oval: Oval, y: Int, lines: [Line]) -> Point? {
  var low = -F64.infinity(), high = F64.infinity()
  for line in lines {
    doubt = if line.x * line.y == 0.0 { -1e-6 } else { tolerance }
    missing = line.reach(oval) + doubt - line.distance(vertex(at(0, y)))
    if line.x > 0.0 { low = max(low, (missing / line.x).ceil()) }
    if line.x < 0.0 { high = min(high, (missing / line.x).floor()) }
    if low > high or (line.x == 0.0 and missing > 0.0) { return none }
  }

  at(try F64(oval.centre.x).clamp(low, high).to_int(), y)
}

// Returns how far a balloon's box reaches from its centre toward the line.
fn Line.reach(self, oval: Oval) -> F64 {
  (@x.abs() * F64(oval.width) + @y.abs() * F64(oval.height)) / 2.0
}

fn distance(p: Point, q: Point) -> F64 { F64((p.x - q.x).pow(2) + (p.y - q.y).pow(2)).sqrt() }

fn Run.rejoin(edit self) {
  (all, gutters) = (@tree().laid_out(@paper), @book.gutters(@page()))
  if gutters.is_empty() { return }
  (i, panels) = (@rng.below(gutters.size), @book.panels(@page()))

  _ = @book.rejoin(all[i].id, all[i + 1].id) catch :no_whole_border {
    // The only good reasons are that one of the two doesn't reach the cut, or that another gutter
    // runs into it.
    cut = @tree().cuts()[i]
    inner = @tree().cuts_inside(cut.id).map(other => other.id)
    expect not cut.is_reached_by(panels[i].outline)
      or not cut.is_reached_by(panels[i + 1].outline)
      or gutters.any(gutter => inner.has(gutter.cut) and cut.is_reached_by(gutter.outline))
    return
  }

  after = @book.panels(@page())
  expect_joined(panels.map(panel => panel.outline), after.map(panel => panel.outline), i)
  @gone_cuts.push(gutters[i].cut)
  @gone_panels.push(all[i + 1].id)
  @pages[@open].tree = @tree().joined(all[i], all[i + 1])
}

// The model joins whatever the library agrees to, so this looks only at what a reader would see:
// nothing is trimmed off the two panels, and no other panel changes.
fn expect_joined(before: [List<Vertex>], after: [List<Vertex>], i: Int) {
  expect (before[i] + before[i + 1]).all(v => is_inside(v, lines_of(after[i]), -tolerance))
  for k, outline in after {
    if k == i { continue }
    was = before[if k < i { k } else { k + 1 }]
    expect outline.size == was.size and outline.all(v => was.has(v))
  }
}

fn Run.add_balloon(edit self) {
  (leaf, oval) = (@leaf(), @oval())
  id = @book.add_balloon(leaf.id, oval) catch :outside_panel {
    expect not is_inside(vertex(oval.centre), leaf.lines, tolerance)
    return
  }

  expect not @ovals.has(id) and not @gone_balloons.has(id)
  @ovals[id] = oval
  @pages[@open].tree = @tree().replacing(leaf.id, :leaf(leaf.id, leaf.balloons + [id]))
}

fn Run.place_balloon(edit self) {
  (leaf, oval) = (@leaf(), @oval())
  id = @rng.choice(leaf.balloons) else return
  @book.place_balloon(id, oval) catch :outside_panel {
    expect not is_inside(vertex(oval.centre), leaf.lines, tolerance)
    return
  }

  @ovals[id] = oval
}

fn Run.remove_balloon(edit self) {
  leaf = @leaf()
  id = @rng.choice(leaf.balloons) else return
  @book.remove_balloon(id)
  _ = @ovals.swap_remove(id)
  @gone_balloons.push(id)
  others = leaf.balloons.filter(other => other != id)
  @pages[@open].tree = @tree().replacing(leaf.id, :leaf(leaf.id, others))
}

// Half of the pictures are on consecutive pages, so that some of them face each other.
fn Run.picture(edit self) -> Picture {
  left = if @rng.below(2) == 0 { (@open + 1) % @pages.size } else { @rng.below(@pages.size) }
  Picture { right: @page(), left: @pages[left].id }
}

fn Run.add_picture(edit self) {
  picture = @picture()
  if picture.right == picture.left {
    expect @book.add_picture(picture) fails :same_page
  } else {
    @book.add_picture(picture)
    @pictures.push_unique(picture)
  }
}

fn Run.remove_picture(edit self) {
  picture = @picture()
  if @pictures.has(picture) {
    @book.remove_picture(picture)
    @pictures.retain(other => other != picture)
  } else {
    expect @book.remove_picture(picture) fails :unknown_picture
  }
}

fn Run.use_gone_ids(edit self) {
  (leaf, oval) = (@leaf(), @oval())
  for id in @gone_pages { expect @book.panels(id) fails :unknown_page }
  if @rng.choice(@gone_panels) is some(id) {
    unknown = @reason_on(id.page, :unknown_panel)
    expect @book.cut(id, at(-1, -1), oval.centre) fails why and why == unknown
    expect @book.add_balloon(id, oval) fails reason and reason == unknown
    if id.page == @page() { expect @book.rejoin(leaf.id, id) fails :unknown_panel }
  }

  if @rng.choice(@gone_cuts) is some(id) {
    unknown = @reason_on(id.page, :unknown_cut)
    expect @book.slide(id, oval.centre) fails why and why == unknown
    expect @book.turn(id, at(-1, -1), oval.centre) fails reason and reason == unknown
  }

  if @rng.choice(@gone_balloons) is some(id) {
    unknown = @reason_on(id.page, :unknown_balloon)
    expect @book.place_balloon(id, oval) fails why and why == unknown
    expect @book.remove_balloon(id) fails reason and reason == unknown
  }
}

fn Run.reason_on(self, page: PageId, usual: Refusal) -> Refusal {
  if @gone_pages.has(page) { :unknown_page } else { usual }
}

fn Run.save(edit self) {
  @saves.push(Save {
    bytes: @book.save(),
    book: @book,
    pages: @pages,
    ovals: @ovals,
    pictures: @pictures,
  })
}

fn Run.go_back(edit self) {
  save = copy @saves[@rng.below(@saves.size)]
  places = @book.list_pages()
  changed = save.book.list_pages().filter(place => {
    not places.has(place)
      or save.book.panels(place.id) != @book.panels(place.id)
      or save.book.gutters(place.id) != @book.gutters(place.id)
      or pictures_on(place.id, save.pictures) != pictures_on(place.id, @pictures)
  })

  expect @book.go_back(save.bytes) == changed.map(place => place.id)
  expect_same_answers(@book, save.book)

  @gone_pages = not_in_use(@gone_pages + page_ids(@pages), page_ids(save.pages))
  @gone_panels = not_in_use(@gone_panels + panel_ids(@pages), panel_ids(save.pages))
  @gone_cuts = not_in_use(@gone_cuts + cut_ids(@pages), cut_ids(save.pages))
  @gone_balloons = not_in_use(@gone_balloons + @ovals.keys(), save.ovals.keys())
  (@pages, @ovals, @pictures, @open) = (save.pages, save.ovals, save.pictures, 0)
}

fn pictures_on(page: PageId, pictures: [Picture]) -> Set<Picture> {
  Set.of(pictures.filter(picture => picture.right == page or picture.left == page))
}

fn not_in_use<Id: Equal + Copy>(ids: [Id], in_use: [Id]) -> List<Id> {
  ids.filter(id => not in_use.has(id))
}

fn page_ids(pages: [Page]) -> List<PageId> { pages.map(page => page.id) }

fn panel_ids(pages: [Page]) -> List<PanelId> {
  pages.flat_map(page => leaves(page.tree, [])).map(leaf => leaf.id)
}

fn cut_ids(pages: [Page]) -> List<CutId> {
  pages.flat_map(page => page.tree.cuts()).map(cut => cut.id)
}

// Leafs through the model, and compares what concerns the whole book.
fn Run.expect_book_agreement(self) {
  var places = List<(PageId, PageSide)>(), facing = List<Picture>()
  var order = List<PanelId>(), near_binding = List<BalloonId>()
  var side = @paper.first_page
  for i, page in @pages {
    places.push((page.id, side))
    if side == :right and @pages.get(i + 1) is some(next) {
      facing.push(Picture { right: page.id, left: next.id })
    }

    model = leaves(page.tree, [])
    order.append(model.map(leaf => leaf.id))
    balloons = model.flat_map(leaf => leaf.balloons)
    expect @book.panels(page.id).flat_map(panel => panel.balloons)
      == balloons.map(id => manga.Balloon { id, oval: @ovals[id] })

    spine = if side == :right { 0 } else { @paper.width }
    near_binding.append(balloons.filter(id => {
      F64((@ovals[id].centre.x - spine).abs()) - F64(@ovals[id].width) / 2.0
        < F64(@paper.binding_zone)
    }))

    side = if side == :right { :left } else { :right }
  }

  expect @book.list_pages().map(place => (place.id, place.side)) == places
  expect @book.reading_order() == order and @book.list_pictures() == @pictures
  expect @book.warnings() == manga.Warnings {
    near_binding,
    split_pictures: @pictures.filter(picture => not facing.has(picture)),
    backward_cuts: @pages.flat_map(
      page => backward_cuts(page.tree, frame_lines(@paper.frame), @paper)
    ),
  }
}

type Step =
  | insert_page
  | cut
  | cut_or_rejoin
  | slide
  | turn
  | rejoin
  | add_balloon
  | place_balloon
  | remove_balloon
  | add_picture
  | remove_picture
  | save
  | go_back
  | reopen
  | use_gone_ids

// Starts from one blank page, takes that many random steps, and checks the whole book after each.
// A step is drawn in proportion to its weight.
fn expect_random_run(paper: Format, seed: Int, steps: Int, weights: [(Step, Size)]) {
  var run = Run { paper, book: Book.new(paper), rng: random.new(seed) }
  run.insert_page()
  run.save()

  choices = weights.flat_map(((step, weight)) => List.filled(weight, step))
  for _ in 0..steps {
    if choices.has(:insert_page) { run.open = run.rng.below(run.pages.size) }
    run.take_step(choices[run.rng.below(choices.size)])

    expect has_room(run.tree(), paper, -tolerance)
    for page in run.pages { expect_agreement(run.book, page.id, page.tree, paper) }
    run.expect_book_agreement()
    _ = reopened(run.book)
  }
}

fn Run.take_step(edit self, step: Step) {
  match step {
    :insert_page => @insert_page()
    :cut => @cut()
    :cut_or_rejoin => if @tree().cuts().size < 4 { @cut() } else { @rejoin() }
    :slide => @slide()
    :turn => @turn()
    :rejoin => @rejoin()
    :add_balloon => @add_balloon()
    :place_balloon => @place_balloon()
    :remove_balloon => @remove_balloon()
    :add_picture => @add_picture()
    :remove_picture => @remove_picture()
    :save => @save()
    :go_back => @go_back()
    :reopen => @book = reopened(@book)
    :use_gone_ids => @use_gone_ids()
  }
}

const tiny = Format {
  width: 25,
  height: 35,
  frame: Frame { left: 0, top: 0, right: 25, bottom: 35 },
  row_gutter: 1,
  column_gutter: 1,
  smallest_panel: 3,
  binding_zone: 0,
  first_page: :left,
}

const largest = Format {
  width: 1_000_000,
  height: 1_000_000,
  frame: Frame { left: 0, top: 0, right: 1_000_000, bottom: 1_000_000 },
  row_gutter: 9999,
  column_gutter: 1,
  smallest_panel: 3,
  binding_zone: 0,
  first_page: :left,
}

test "random edits agree with the model" {
  set_time_limit(120s)
  expect_random_run(each(format, tiny, largest), seed: each(0..60), steps: 150, weights: [
    (:cut, 4),
    (:slide, 3),
    (:rejoin, 1),
    (:add_balloon, 2),
  ])
}

// A crowded page refuses most turns, so this one keeps to a few panels.
test "random turns agree with the model" {
  set_time_limit(120s)
  expect_random_run(each(format, tiny, largest), seed: each(0..30), steps: 150, weights: [
    (:cut_or_rejoin, 2),
    (:slide, 1),
    (:turn, 7),
    (:add_balloon, 2),
  ])
}

test "every kind of call, all over a growing book, agrees with the model" {
  set_time_limit(120s)
  paper = Format { ..each(format, tiny, largest), first_page: each(PageSide.all) }
  expect_random_run(paper, seed: each(0..12), steps: 300, weights: [
    (:insert_page, 1),
    (:cut, 10),
    (:slide, 12),
    (:rejoin, 4),
    (:add_balloon, 15),
    (:place_balloon, 8),
    (:remove_balloon, 3),
    (:add_picture, 3),
    (:remove_picture, 2),
    (:turn, 8),
    (:use_gone_ids, 2),
  ])
}

test "edits among saves, reopenings and goings back agree with the model" {
  set_time_limit(120s)
  expect_random_run(each(format, tiny, largest), seed: each(0..20), steps: 300, weights: [
    (:insert_page, 2),
    (:cut, 9),
    (:slide, 4),
    (:rejoin, 2),
    (:add_balloon, 6),
    (:place_balloon, 1),
    (:remove_balloon, 1),
    (:add_picture, 2),
    (:remove_picture, 1),
    (:save, 4),
    (:go_back, 3),
    (:reopen, 2),
    (:turn, 4),
    (:use_gone_ids, 3),
  ])
}
