// A random run, which makes each call on both a book and the model, and compares them.

import manga {
  BalloonId, Book, CutId, Format, Oval, PageId, PageSide, PanelId, Picture, Point, Refusal, Vertex,
}
import random
import ../helpers { at }
import ../save_helpers { expect_same_answers, reopened }
import ./landings { expect_landing }
import ./plane { Line, area, corners, frame_lines, gap, is_inside, lines_of, tolerance, vertex }
import ./tree { Cut, Leaf, Tree, backward_cuts, has_room, leaves, new_cut, strips }

pub type Step =
  | insert_page
  | cut
  | cut_or_rejoin  // This keeps the page to five panels at most.
  | slide
  | turn
  | rejoin
  | add_balloon
  | place_balloon
  | remove_balloon
  | add_picture
  | remove_picture
  | save
  | go_back
  | reopen
  | use_gone_ids

// Starts from one blank page, takes that many random steps, and checks the whole book after each.
// A step is drawn in proportion to its weight.
pub fn expect_random_run(paper: Format, seed: Int, steps: Int, weights: [(Step, Size)]) {
  var run = Run { paper, book: Book.new(paper), rng: random.new(seed) }
  run.insert_page()
  run.save()

  choices = weights.flat_map(((step, weight)) => List.filled(weight, step))
  for _ in 0..steps {
    // In a book that grows, each step is on a random page.
    if choices.has(:insert_page) { run.open = run.rng.below(run.pages.size) }
    run.take_step(choices[run.rng.below(choices.size)])

    expect has_room(run.tree(), paper, -tolerance)
    for page in run.pages { expect_agreement(run.book, page.id, page.tree, paper) }
    run.expect_book_agreement()
    _ = reopened(run.book)
  }
}

data Page { id: PageId, tree: Tree }

// A save's bytes, and the book and the model as they were then.
data Save {
  bytes: List<u8>,
  book: Book,
  pages: List<Page>,
  ovals: Map<BalloonId, Oval>,
  pictures: List<Picture>,
}

type Run {
  paper: Format,
  book: Book,
  rng: random.Rng,
  pages: List<Page> = [],
  // The position of the page that's being edited.
  open: Int = 0,
  ovals: Map<BalloonId, Oval> = Map(),
  pictures: List<Picture> = [],
  saves: List<Save> = [],
  // These ids are no longer in use. Only going back brings one into use again.
  gone_pages: List<PageId> = [],
  gone_panels: List<PanelId> = [],
  gone_cuts: List<CutId> = [],
  gone_balloons: List<BalloonId> = [],
}

fn Run.take_step(edit self, step: Step) {
  match step {
    :insert_page => @insert_page()
    :cut => @cut()
    :cut_or_rejoin => if @tree().cuts().size < 4 { @cut() } else { @rejoin() }
    :slide => @slide()
    :turn => @turn()
    :rejoin => @rejoin()
    :add_balloon => @add_balloon()
    :place_balloon => @place_balloon()
    :remove_balloon => @remove_balloon()
    :add_picture => @add_picture()
    :remove_picture => @remove_picture()
    :save => @save()
    :go_back => @go_back()
    :reopen => @book = reopened(@book)
    :use_gone_ids => @use_gone_ids()
  }
}

fn Run.page(self) -> PageId { @pages[@open].id }
fn Run.tree(self) -> Tree { @pages[@open].tree }

// Half of the points are on a coarse grid, so that cuts are often level, or meet at a corner.
fn Run.point(edit self) -> Point {
  if @rng.below(2) == 0 {
    return at(@rng.below(@paper.width), @rng.below(@paper.height))
  }

  at(@rng.below(6) * @paper.width / 5, @rng.below(8) * @paper.height / 7)
}

fn Run.leaf(edit self) -> Leaf {
  all = @tree().laid_out(@paper)
  all[@rng.below(all.size)]
}

fn Run.oval(edit self) -> Oval {
  Oval {
    centre: @point(),
    width: 1 + @rng.below(@paper.width / 3),
    height: 1 + @rng.below(@paper.height / 3),
  }
}

fn Run.insert_page(edit self) {
  @open = @rng.below(@pages.size + 1)
  id = @book.insert_page(@open)
  expect @pages.all(page => page.id != id) and not @gone_pages.has(id)
  @pages.insert(@open, Page { id, tree: :leaf(@book.panels(id)[0].id, []) })
}

fn Run.two_points(edit self) -> (Point, Point) {
  (from, end) = (@point(), @point())
  (from, [at(end.x, from.y), at(from.x, end.y), end, end][@rng.below(4)])
}

fn Run.cut(edit self) {
  leaf = @leaf()
  (from, to) = @two_points()
  if from == to { return }

  cut = new_cut(CutId { page: @page(), number: 0 }, leaf.lines, from, to, @paper)
  split = @book.cut(leaf.id, from, to) catch :would_squeeze(_) {
    half = Tree.leaf(leaf.id, [])
    expect not has_room(@tree().replacing(leaf.id, :split(cut, half, half)), @paper, tolerance)
    return
  }

  expect not @tree().has(split.second) and @tree().cuts().all(other => other.id != split.cut)
  expect not @gone_panels.has(split.second) and not @gone_cuts.has(split.cut)
  expect not @book.warnings().backward_cuts.has(split.cut)
  upper = leaf.balloons.filter(id => {
    cut.side(1.0).distance(vertex(@ovals[id].centre)) + cut.gutter / 2.0 > -1e-8
  })

  first = Tree.leaf(leaf.id, upper)
  second = Tree.leaf(split.second, leaf.balloons.filter(id => not upper.has(id)))
  @pages[@open].tree =
    @tree().replacing(leaf.id, :split(Cut { ..cut, id: split.cut }, first, second))
  @expect_moved(split.moved)
}

fn Run.slide(edit self) {
  cuts = @tree().cuts()
  cut = @rng.choice(cuts) else return
  through = @point()
  tree = @tree().with_cut(Cut { ..cut, through })
  moved = @book.slide(cut.id, through) catch :would_squeeze(_) {
    expect not has_room(tree, @paper, tolerance)
    return
  }

  @pages[@open].tree = tree
  @expect_moved(moved)
}

fn Run.turn(edit self) {
  cuts = @tree().cuts()
  cut = @rng.choice(cuts) else return
  (from, to) = @two_points()
  if from == to {
    expect @book.turn(cut.id, from, to) fails :no_line
    return
  }

  turned = cut.turned(from, to, @paper) else {
    expect @book.turn(cut.id, from, to) fails :quarter_turn
    return
  }

  tree = @tree().with_cut(turned)
  moved = @book.turn(cut.id, from, to) catch reason {
    if reason is :would_squeeze(id) {
      expect tree.laid_out(@paper)
        .any(leaf => leaf.id == id and not leaf.has_room(@paper, tolerance))
    } else {
      expect reason == :backward_turn and not turned.has_upper_or_right_first()
      expect has_room(tree, @paper, -tolerance)
    }

    return
  }

  expect turned.has_upper_or_right_first()
  @pages[@open].tree = tree
  @expect_moved(moved)
}

// Each balloon that was reported had to move, and landed well. The model learns where those are
// now, so any other that moved will disagree with it.
fn Run.expect_moved(edit self, moved: [BalloonId]) {
  now = @book.panels(@page()).flat_map(panel => panel.balloons)
  expect now.filter(balloon => balloon.oval != @ovals[balloon.id]).map(balloon => balloon.id)
    == moved
  for leaf in @tree().laid_out(@paper) {
    for balloon in now.filter(other => moved.has(other.id) and leaf.balloons.has(other.id)) {
      expect not is_inside(vertex(@ovals[balloon.id].centre), leaf.lines, tolerance)
      expect_landing(@ovals[balloon.id], balloon.oval.centre, leaf.lines, @paper)
      @ovals[balloon.id].centre = balloon.oval.centre
    }
  }
}

fn Run.rejoin(edit self) {
  (all, gutters) = (@tree().laid_out(@paper), @book.gutters(@page()))
  if gutters.is_empty() { return }
  (i, panels) = (@rng.below(gutters.size), @book.panels(@page()))

  _ = @book.rejoin(all[i].id, all[i + 1].id) catch :no_whole_border {
    // The only good reasons are that one of the two doesn't reach the cut, or that another gutter
    // runs into it.
    cut = @tree().cuts()[i]
    inner = @tree().cuts_inside(cut.id).map(other => other.id)
    expect not cut.is_reached_by(panels[i].outline)
      or not cut.is_reached_by(panels[i + 1].outline)
      or gutters.any(gutter => inner.has(gutter.cut) and cut.is_reached_by(gutter.outline))
    return
  }

  after = @book.panels(@page())
  expect_joined(panels.map(panel => panel.outline), after.map(panel => panel.outline), i)
  @gone_cuts.push(gutters[i].cut)
  @gone_panels.push(all[i + 1].id)
  @pages[@open].tree = @tree().joined(all[i], all[i + 1])
}

// The model joins whatever the library agrees to, so this looks only at what a reader would see:
// nothing is trimmed off the two panels, and no other panel changes.
fn expect_joined(before: [List<Vertex>], after: [List<Vertex>], i: Int) {
  expect (before[i] + before[i + 1]).all(v => is_inside(v, lines_of(after[i]), -tolerance))
  for k, outline in after {
    if k == i { continue }
    was = before[if k < i { k } else { k + 1 }]
    expect outline.size == was.size and outline.all(v => was.has(v))
  }
}

fn Run.add_balloon(edit self) {
  (leaf, oval) = (@leaf(), @oval())
  id = @book.add_balloon(leaf.id, oval) catch :outside_panel {
    expect not is_inside(vertex(oval.centre), leaf.lines, tolerance)
    return
  }

  expect not @ovals.has(id) and not @gone_balloons.has(id)
  @ovals[id] = oval
  @pages[@open].tree = @tree().replacing(leaf.id, :leaf(leaf.id, leaf.balloons + [id]))
}

fn Run.place_balloon(edit self) {
  (leaf, oval) = (@leaf(), @oval())
  id = @rng.choice(leaf.balloons) else return
  @book.place_balloon(id, oval) catch :outside_panel {
    expect not is_inside(vertex(oval.centre), leaf.lines, tolerance)
    return
  }

  @ovals[id] = oval
}

fn Run.remove_balloon(edit self) {
  leaf = @leaf()
  id = @rng.choice(leaf.balloons) else return
  @book.remove_balloon(id)
  _ = @ovals.swap_remove(id)
  @gone_balloons.push(id)
  others = leaf.balloons.filter(other => other != id)
  @pages[@open].tree = @tree().replacing(leaf.id, :leaf(leaf.id, others))
}

// Half of the pictures are on consecutive pages, so that some of them face each other.
fn Run.picture(edit self) -> Picture {
  left = if @rng.below(2) == 0 { (@open + 1) % @pages.size } else { @rng.below(@pages.size) }
  Picture { right: @page(), left: @pages[left].id }
}

fn Run.add_picture(edit self) {
  picture = @picture()
  if picture.right == picture.left {
    expect @book.add_picture(picture) fails :same_page
  } else {
    @book.add_picture(picture)
    @pictures.push_unique(picture)
  }
}

fn Run.remove_picture(edit self) {
  picture = @picture()
  if @pictures.has(picture) {
    @book.remove_picture(picture)
    @pictures.retain(other => other != picture)
  } else {
    expect @book.remove_picture(picture) fails :unknown_picture
  }
}

fn Run.use_gone_ids(edit self) {
  (leaf, oval) = (@leaf(), @oval())
  for id in @gone_pages { expect @book.panels(id) fails :unknown_page }
  if @rng.choice(@gone_panels) is some(id) {
    unknown = @reason_on(id.page, :unknown_panel)
    expect @book.cut(id, at(-1, -1), oval.centre) fails why and why == unknown
    expect @book.add_balloon(id, oval) fails reason and reason == unknown
    if id.page == @page() { expect @book.rejoin(leaf.id, id) fails :unknown_panel }
  }

  if @rng.choice(@gone_cuts) is some(id) {
    unknown = @reason_on(id.page, :unknown_cut)
    expect @book.slide(id, oval.centre) fails why and why == unknown
    expect @book.turn(id, at(-1, -1), oval.centre) fails reason and reason == unknown
  }

  if @rng.choice(@gone_balloons) is some(id) {
    unknown = @reason_on(id.page, :unknown_balloon)
    expect @book.place_balloon(id, oval) fails why and why == unknown
    expect @book.remove_balloon(id) fails reason and reason == unknown
  }
}

fn Run.reason_on(self, page: PageId, usual: Refusal) -> Refusal {
  if @gone_pages.has(page) { :unknown_page } else { usual }
}

fn Run.save(edit self) {
  @saves.push(Save {
    bytes: @book.save(),
    book: @book,
    pages: @pages,
    ovals: @ovals,
    pictures: @pictures,
  })
}

fn Run.go_back(edit self) {
  save = copy @saves[@rng.below(@saves.size)]
  places = @book.list_pages()
  changed = save.book.list_pages().filter(place => {
    not places.has(place)
      or save.book.panels(place.id) != @book.panels(place.id)
      or save.book.gutters(place.id) != @book.gutters(place.id)
      or pictures_on(place.id, save.pictures) != pictures_on(place.id, @pictures)
  })

  expect @book.go_back(save.bytes) == changed.map(place => place.id)
  expect_same_answers(@book, save.book)

  @gone_pages = not_in_use(@gone_pages + page_ids(@pages), page_ids(save.pages))
  @gone_panels = not_in_use(@gone_panels + panel_ids(@pages), panel_ids(save.pages))
  @gone_cuts = not_in_use(@gone_cuts + cut_ids(@pages), cut_ids(save.pages))
  @gone_balloons = not_in_use(@gone_balloons + @ovals.keys(), save.ovals.keys())
  (@pages, @ovals, @pictures, @open) = (save.pages, save.ovals, save.pictures, 0)
}

fn pictures_on(page: PageId, pictures: [Picture]) -> Set<Picture> {
  Set.of(pictures.filter(picture => picture.right == page or picture.left == page))
}

fn not_in_use<Id: Equal + Copy>(ids: [Id], in_use: [Id]) -> List<Id> {
  ids.filter(id => not in_use.has(id))
}

fn page_ids(pages: [Page]) -> List<PageId> { pages.map(page => page.id) }

fn panel_ids(pages: [Page]) -> List<PanelId> {
  pages.flat_map(page => leaves(page.tree, [])).map(leaf => leaf.id)
}

fn cut_ids(pages: [Page]) -> List<CutId> {
  pages.flat_map(page => page.tree.cuts()).map(cut => cut.id)
}

fn expect_agreement(book: Book, page: PageId, tree: Tree, paper: Format) {
  (panels, gutters, model) = (book.panels(page), book.gutters(page), tree.laid_out(paper))
  expect panels.map(panel => panel.id) == model.map(leaf => leaf.id)
  expect gutters.map(gutter => (gutter.cut, gutter.through))
    == tree.cuts().map(cut => (cut.id, cut.through))

  for i, panel in panels {
    lines = lines_of(panel.outline)
    expect_outline(panel.outline, model[i].lines)
    expect panel.balloons.map(balloon => balloon.id) == model[i].balloons
    expect panel.balloons.all(balloon => is_inside(vertex(balloon.oval.centre), lines, -tolerance))

    // These look only at what a reader would see, and not at the model.
    narrowest = F64(min(paper.row_gutter, paper.column_gutter)) - tolerance
    for other in panels[..i] { expect gap(panel.outline, other.outline) >= narrowest }
  }

  frame = paper.frame
  for i, strip in strips(tree, frame_lines(frame)) { expect_outline(gutters[i].outline, strip) }

  covered = panels.sum(panel => area(panel.outline)) + gutters.sum(gutter => area(gutter.outline))
  expect (covered - F64((frame.right - frame.left) * (frame.bottom - frame.top))).abs() < 0.1
}

fn expect_outline(outline: [Vertex], lines: [Line]) {
  own_lines = lines_of(outline)
  expect outline.all(v => is_inside(v, lines, -tolerance))
  expect corners(lines, 0.0).all(v => is_inside(v, own_lines, -tolerance))
}

// Leafs through the model, and compares what concerns the whole book.
fn Run.expect_book_agreement(self) {
  var places = List<(PageId, PageSide)>(), facing = List<Picture>()
  var order = List<PanelId>(), near_binding = List<BalloonId>()
  var side = @paper.first_page
  for i, page in @pages {
    places.push((page.id, side))
    if side == :right and @pages.get(i + 1) is some(next) {
      facing.push(Picture { right: page.id, left: next.id })
    }

    model = leaves(page.tree, [])
    order.append(model.map(leaf => leaf.id))
    balloons = model.flat_map(leaf => leaf.balloons)
    expect @book.panels(page.id).flat_map(panel => panel.balloons)
      == balloons.map(id => manga.Balloon { id, oval: @ovals[id] })

    spine = if side == :right { 0 } else { @paper.width }
    near_binding.append(balloons.filter(id => {
      F64((@ovals[id].centre.x - spine).abs()) - F64(@ovals[id].width) / 2.0
        < F64(@paper.binding_zone)
    }))

    side = if side == :right { :left } else { :right }
  }

  expect @book.list_pages().map(place => (place.id, place.side)) == places
  expect @book.reading_order() == order and @book.list_pictures() == @pictures
  expect @book.warnings() == manga.Warnings {
    near_binding,
    split_pictures: @pictures.filter(picture => not facing.has(picture)),
    backward_cuts: @pages.flat_map(
      page => backward_cuts(page.tree, frame_lines(@paper.frame), @paper)
    ),
  }
}
