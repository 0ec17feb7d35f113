part page_lemmas, restore

import ./balloon { Balloon, Oval, are_the_same, have_distinct_ids, share_no_id }
import ./cut { Border, Cut, Side }
import ./geometry { Point, Shape }
import ./ids { BalloonId, CutId, PageId, PanelId }
import ./panel {
  Panel, area_within, balloons_inside_stay_put, covering_loses_no_point, frame_has_room, leave_room,
  own_balloons_are_settled, shape_is_its_area,
}
import ./refusal { Refusal }
import ./sheet { Sheet }
import ./tree { old_place }

// The cuts form a tree, but each panel keeps its own path through it, and the panels are kept in
// reading order. So nothing recurses, however deeply the cuts are nested.
pub type Page {
  pub readonly id: PageId,
  pub readonly sheet: Sheet,
  pub readonly panels: List<Panel>,
  // Every id on this page has a lower number.
  pub readonly next_number: Int,
}
  claim not @panels.is_empty()
  // **No overlap, and reading order.**
  claim are_in_order(@panels)
  // **No hole.**
  claim tree.is_tree(paths_of(@panels))
  // **Every panel once.**
  claim every j, later in @panels {
    every earlier in @panels[..j] { earlier.id != later.id }
  }
  // **Not squeezed.**
  claim every panel in @panels { panel.is_valid_on(@sheet) }
  claim every panel in @panels {
    panel.id.page == @id and 1 <= panel.id.number < @next_number and every border in panel.borders {
      border.cut.id.page == @id and 1 <= border.cut.id.number < @next_number
    }
  }
  claim every panel in @panels {
    every border in panel.borders { border.cut.has_gutter_for(@sheet) }
  }
  // **Every balloon once.**
  claim have_distinct_balloons(@panels)
  claim every panel in @panels {
    every balloon in panel.balloons {
      balloon.id.page == @id and 1 <= balloon.id.number < @next_number
    }
  }
  // Ids never come free again, and an edit uses them up one at a time.
  claim every method { old @next_number <= @next_number }
  claim every method except [skip_ids_below] { @next_number <= old @next_number + 1 }

// No balloon's id is in two panels, or twice in one.
spec fn have_distinct_balloons(panels: [Panel]) -> Bool {
  every panel in panels { have_distinct_ids(panel.balloons) } and every j in 0..panels.size {
    every i in 0..j { share_no_id(panels[i].balloons, panels[j].balloons) }
  }
}

// Any two panels are on opposite sides of some cut, and whatever is on the first side of a cut is
// read before whatever is on its second.
spec fn are_in_order(panels: [Panel]) -> Bool {
  every j in 0..panels.size {
    every i in 0..j { are_divided(panels[i], panels[j]) }
  }
    and every i in 0..panels.size {
      every j in 0..panels.size {
        if crosses_forward(panels[i], panels[j]) { i < j }
      }
    }
}

spec fn are_divided(earlier: Panel, later: Panel) -> Bool {
  any border in earlier.borders {
    border.side == :first and later.borders.has(border.cut.border(:second))
  }
}

spec fn crosses_forward(panel: Panel, other: Panel) -> Bool {
  tree.cross_forward(panel.borders, other.borders)
}

spec fn paths_of(panels: [Panel]) -> [List<Border>] { panels.map(panel => panel.borders) }

// A cut runs between the two panels, and has the earlier one on its upper or right side.
pub spec fn Page.is_read_before(self, earlier: PanelId, later: PanelId) -> Bool {
  any one in @panels {
    any other in @panels {
      one.id == earlier and other.id == later and are_divided(one, other)
    }
  }
}

// The cuts allow just one order.
pub proof fn order_is_never_both_ways(page: Page, one: PanelId, other: PanelId) {
  claim not (page.is_read_before(one, other) and page.is_read_before(other, one))
}

// No two panels overlap: there's a cut that has every corner of the one that's read earlier on its
// upper or right side, and every corner of the other across its gutter.
pub proof fn panels_never_overlap(page: Page, i: Int, j: Int) {
  require 0 <= i < j < page.panels.size
  claim any border in page.panels[i].borders {
    page.panels[i].shape.is_within(border.cut.border(:first).bound())
      and page.panels[j].shape.is_within(border.cut.border(:second).bound())
  }

  divided_panels_are_apart(page.panels[i], page.panels[j])
}

// The panels leave no hole: every point is on some panel's side of all the cuts above it. So if
// it's in the frame, only the gutter of one of those cuts can keep it out of that panel.
pub proof fn panels_leave_no_hole(page: Page, point: Point) {
  claim any panel in page.panels {
    every border in panel.borders { border.cut.side_of(point) == border.side }
  }

  tree.point_has_a_leaf(paths_of(page.panels), point, 0, 0)
}

// No balloon's centre is ever in another panel than its own.
pub proof fn balloons_never_stray(page: Page, own: Int, other: Int) {
  require 0 <= own < page.panels.size, 0 <= other < page.panels.size, own != other
  claim every balloon in page.panels[own].balloons {
    any border in page.panels[other].borders { not border.bound().contains(balloon.oval.centre) }
  }

  divided_panels_are_apart(page.panels[min(own, other)], page.panels[max(own, other)])
}

// What a cut made. `first` is read first, and has the id of the panel that was cut.
pub data Split {
  cut: CutId,
  first: PanelId,
  second: PanelId,
  // The balloons that had to be pushed out of the new gutter.
  moved: List<BalloonId>,
}

// A page's first panel is number 1.
pub const blank_next_number = 2

// A new page has one panel, which fills the frame.
pub fn Page.new(id: PageId, sheet: Sheet) -> Page {
  claim result.id == id and result.sheet == sheet and result.is_blank()

  proof frame_has_room(sheet)
  panel = Panel.new(PanelId { page: id, number: 1 }, [], [], sheet) else never
  Page { id, sheet, panels: [panel], next_number: blank_next_number }
}

pub spec fn Page.is_blank(self) -> Bool {
  @panels.size == 1 and @panels[0].borders.is_empty() and @panels[0].balloons.is_empty()
}

pub fn Page.cut(edit self, id: PanelId, from: Point, to: Point) -> Split fails Refusal {
  claim if fails { identical(self, old self) }
  claim @id == old @id and @sheet == old @sheet
  claim if (old self).can_cut(id, from, to) { succeeds }
  claim if succeeds {
    result.first == id and is_cut(old self, self, from, to, result)
  }

  claim if succeeds {
    result.cut == CutId { page: @id, number: old @next_number }
      and result.second == PanelId { page: @id, number: old @next_number }
  }

  claim if succeeds { not @has_backward_cut(result.cut) }

  (at, number) = (@position(id), @unused_number())
  whole = @panels[at]
  cut = Cut.new(CutId { page: @id, number }, whole.shape, from, to, @sheet) else fail :no_line
  new_id = PanelId { page: @id, number }
  first = half(whole, cut, :first, id, @sheet) else fail :would_squeeze(id)
  second = half(whole, cut, :second, new_id, @sheet) else fail :would_squeeze(id)
  moved = first.moved_balloons(whole.balloons) + second.moved_balloons(whole.balloons)

  proof halves_share_out_balloons(whole, cut, first, second)
  spec before = self
  @panels[at] = first
  @panels.insert(at + 1, second)
  proof cutting_keeps_order(before, @panels, at, cut)
  proof cutting_keeps_balloons_distinct(before, @panels, at)
  proof tree.splitting_keeps_a_tree(paths_of(before.panels), paths_of(@panels), at, cut)
  @next_number += 1
  proof new_cut_is_not_backward(before, self, at, cut)
  Split { cut: cut.id, first: id, second: new_id, moved }
}

// Both halves would have room.
pub spec fn Page.can_cut(self, id: PanelId, from: Point, to: Point) -> Bool {
  @has_ids_left() and any whole in @panels {
    whole.id == id
      and Cut.new(CutId { page: @id, number: @next_number }, whole.shape, from, to, @sheet)
        is some(cut)
      and leave_room(whole.borders + [cut.border(:first)], @sheet)
      and leave_room(whole.borders + [cut.border(:second)], @sheet)
  }
}

// The two halves take the panel's place, and no other panel changes. **No balloon is lost:** each
// goes to the half on its side of the line.
pub spec fn is_cut(before: Page, after: Page, from: Point, to: Point, split: Split) -> Bool {
  after.panels.size == before.panels.size + 1 and any at, whole in before.panels {
    whole.id == split.first
      and after.panels[at].id == split.first
      and after.panels[at + 1].id == split.second
      and Cut.new(split.cut, whole.shape, from, to, before.sheet) is some(cut)
      and cut.has_first_side_for(whole.shape)
      and is_half(whole, cut, :first, after.panels[at])
      and is_half(whole, cut, :second, after.panels[at + 1])
      and after.panels[at].has_settled(balloons_on(:first, cut, whole), before.sheet)
      and after.panels[at + 1].has_settled(balloons_on(:second, cut, whole), before.sheet)
      and after.panels[..at] == before.panels[..at]
      and after.panels[at + 2..] == before.panels[at + 1..]
  }
}

fn half(whole: Panel, cut: Cut, side: Side, id: PanelId, sheet: Sheet) -> Panel? {
  claim if result is some(panel) {
    panel.id == id
      and panel.is_valid_on(sheet)
      and is_half(whole, cut, side, panel)
      and panel.has_settled(balloons_on(side, cut, whole), sheet)
  } else {
    not leave_room(whole.borders + [cut.border(side)], sheet)
  }

  balloons = whole.balloons.filter(balloon => cut.side_of(balloon.oval.centre) == side)
  Panel.new(id, whole.borders + [cut.border(side)], balloons, sheet)
}

spec fn is_half(whole: Panel, cut: Cut, side: Side, panel: Panel) -> Bool {
  panel.borders == whole.borders + [cut.border(side)]
    and are_the_same(balloons_on(side, cut, whole), panel.balloons)
}

spec fn balloons_on(side: Side, cut: Cut, whole: Panel) -> [Balloon] {
  whole.balloons.filter(balloon => cut.side_of(balloon.oval.centre) == side)
}

// Moves a cut, without turning it, so that it runs through a point. Returns the balloons that it
// pushed.
pub fn Page.slide(edit self, id: CutId, through: Point) -> List<BalloonId> fails Refusal {
  claim if fails { identical(self, old self) }
  claim @id == old @id and @sheet == old @sheet
  claim keeps_its_balloons(old self, self)
  claim if (old self).can_slide(id, through) { succeeds }
  claim if succeeds { is_cut_slid(old self, self, id, through) }

  @move_cut(@find_cut(id).moved_to(through))
}

// Moves a cut onto the line through two points, the shorter way round. Returns the balloons that it
// pushed.
pub fn Page.turn(edit self, id: CutId, from: Point, to: Point) -> List<BalloonId> fails Refusal {
  claim if fails { identical(self, old self) }
  claim @id == old @id and @sheet == old @sheet
  claim keeps_its_balloons(old self, self)
  claim if (old self).can_turn(id, from, to) { succeeds }
  claim if succeeds { is_cut_turned(old self, self, id, from, to) }

  turn = @find_cut(id).turned(from, to, @sheet)
  if not turn.is_backward { return @move_cut(turn.cut) }

  // A backward turn is always refused, but a squeezed panel is the reason that comes first.
  for panel in @panels {
    borders = panel.borders.map(border => across_cut(border, turn.cut))
    if Panel.new(panel.id, borders, [], @sheet) is none { fail :would_squeeze(panel.id) }
  }

  fail :backward_turn
}

// The page has that cut, it can come round that way, and every panel would have room.
pub spec fn Page.can_turn(self, id: CutId, from: Point, to: Point) -> Bool {
  @find_cut(id) returns cut
    and cut.turned(from, to, @sheet) returns turn
    and not turn.is_backward
    and @has_room_with(turn.cut)
}

// That cut has turned onto the line and nothing else has. If the line is parallel, that's a slide.
pub spec fn is_cut_turned(before: Page, after: Page, id: CutId, from: Point, to: Point) -> Bool {
  before.find_cut(id) returns was
    and any cut: Cut {
      cut.is_turned_from(was, from, to, before.sheet) and is_cut_moved(before, after, cut)
    }
    and (is_cut_slid(before, after, id, from) or not was.is_parallel_to(from, to))
}

fn across_cut(border: Border, cut: Cut) -> Border {
  if border.cut.id != cut.id { return border }
  cut.border(if border.side == :first { :second } else { :first })
}

// Puts a cut in place of the one that has its id. Returns the balloons that it pushed.
fn Page.move_cut(edit self, cut: Cut) -> List<BalloonId> fails Refusal {
  proved require cut.has_gutter_for(@sheet)
  claim if fails { identical(self, old self) }
  claim @id == old @id and @sheet == old @sheet and @next_number == old @next_number
  claim keeps_its_balloons(old self, self)
  claim if (old self).has_room_with(cut) { succeeds }
  claim if succeeds { is_cut_moved(old self, self, cut) }

  var panels = List<Panel>(), moved = List<BalloonId>()
  for at, panel in @panels {
    // This is what moving_keeps_order needs of each panel.
    invariant every k in 0..at {
      is_moved(@panels[k], panels[k], cut) and panels[k].is_valid_on(@sheet)
    }

    borders = panel.borders.map(border => with_cut(border, cut))
    if borders == panel.borders {
      proof own_balloons_are_settled(panel, @sheet)
      panels.push(panel)
      continue
    }

    resized =
      Panel.new(panel.id, borders, panel.balloons, @sheet) else fail :would_squeeze(panel.id)
    moved.append(resized.moved_balloons(panel.balloons))
    panels.push(resized)
  }

  proof moving_keeps_order(self, panels, cut)
  proof moving_keeps_a_tree(self, panels, cut)
  proof moving_keeps_balloons_distinct(self, panels)
  @panels = panels
  moved
}

fn with_cut(border: Border, cut: Cut) -> Border {
  claim result.side == border.side
  claim result.cut == if border.cut.id == cut.id { cut } else { border.cut }

  if border.cut.id == cut.id { cut.border(border.side) } else { border }
}

spec fn Page.has_room_with(self, cut: Cut) -> Bool {
  every panel in @panels {
    leave_room(panel.borders.map(border => with_cut(border, cut)), @sheet)
  }
}

// Each panel is on the side of that cut that it was on, no other cut has moved, and balloons moved
// only as they had to.
spec fn is_cut_moved(before: Page, after: Page, cut: Cut) -> Bool {
  after.panels.size == before.panels.size and every k, panel in after.panels {
    panel.borders == before.panels[k].borders.map(border => with_cut(border, cut))
      and panel.has_settled(before.panels[k].balloons, before.sheet)
  }
}

// Every panel has the same place in the reading order, and the same balloons.
pub spec fn keeps_its_balloons(before: Page, after: Page) -> Bool {
  after.panels.size == before.panels.size and every at, panel in after.panels {
    panel.id == before.panels[at].id and are_the_same(before.panels[at].balloons, panel.balloons)
  }
}

// The page has that cut, and every panel would have room.
pub spec fn Page.can_slide(self, id: CutId, through: Point) -> Bool {
  @has_cut(id) and every panel in @panels {
    leave_room(panel.borders.map(border => slid(border, id, through)), @sheet)
  }
}

spec fn Page.has_cut(self, id: CutId) -> Bool {
  any panel in @panels {
    any border in panel.borders { border.cut.id == id }
  }
}

// That cut runs through the point now, no other cut has moved, and balloons moved only as they had
// to.
pub spec fn is_cut_slid(before: Page, after: Page, id: CutId, through: Point) -> Bool {
  after.panels.size == before.panels.size and every k, panel in after.panels {
    panel.borders == before.panels[k].borders.map(border => slid(border, id, through))
      and panel.has_settled(before.panels[k].balloons, before.sheet)
  }
}

spec fn slid(border: Border, id: CutId, through: Point) -> Border {
  claim result.cut.through == if border.cut.id == id { through } else { border.cut.through }
  claim result.side == border.side and result.cut.moved_to(border.cut.through) == border.cut

  if border.cut.id == id { border.cut.moved_to(through).border(border.side) } else { border }
}

// Removes the cut between two panels, and returns the id that they now share. The panels needn't be
// the two halves of one: of three tiers, the middle one can join either of the others.
pub fn Page.rejoin(edit self, one: PanelId, other: PanelId) -> PanelId fails Refusal {
  claim if fails { identical(self, old self) }
  claim @id == old @id and @sheet == old @sheet
  claim if succeeds { is_rejoined(old self, self, one, other, result) }

  (i, j) = (@position(one), @position(other))
  if (i - j).abs() != 1 { fail :not_consecutive }
  at = min(i, j)
  (earlier, later) = (@panels[at], @panels[at + 1])
  divider = cut_between(earlier, later)
  gathered = earlier.balloons + later.balloons

  var panels = List<Panel>()
  for place in 0..@panels.size - 1 {
    invariant panels.size == place

    // This is what rejoining_keeps_order needs of each panel.
    invariant every k in 0..place { is_regrown(self, at, divider.id, k, panels[k]) }

    panel = @panels[if place < at { place } else { place + 1 }]
    borders = without_cut(panel.borders, divider.id, earlier)
    id = if place == at { earlier.id } else { panel.id }
    balloons = if place == at { gathered } else { panel.balloons }
    grown = Panel.new(id, borders, balloons, @sheet) else fail :no_whole_border

    // If a third panel lies along the cut, it shows here, by growing or by being cut into.
    if not (grown.covers(panel)
        and if place == at { grown.covers(earlier) } else { panel.covers(grown) }) {
      fail :no_whole_border
    }

    proof covering_loses_no_point(grown, panel, @sheet)
    proof covering_loses_no_point(grown, if place == at { earlier } else { panel }, @sheet)
    proof balloons_inside_stay_put(grown, balloons, @sheet)
    panels.push(grown)
  }

  proof rejoining_keeps_order(self, panels, at, divider)
  proof rejoining_keeps_a_tree(self, panels, at, divider)
  proof rejoining_keeps_balloons_distinct(self, panels, at)
  joined = earlier.id
  @panels = panels
  joined
}

// The joined panel takes the place of the two, and has the balloons of both. Every other panel
// keeps its place, its outline and its balloons. No balloon moves.
pub spec fn is_rejoined(
  before: Page,
  after: Page,
  one: PanelId,
  other: PanelId,
  joined: PanelId,
) -> Bool {
  any at in 0..before.panels.size - 1 {
    before.panels[at].id == joined
      and (joined == one or joined == other)
      and before.panels[at + 1].id == (if joined == one { other } else { one })
      and are_joined(before.panels, after.panels, at)
  }
}

spec fn are_joined(before: [Panel], after: [Panel], at: Int) -> Bool {
  after.size == before.size - 1
    and 0 <= at < after.size
    and after[at].id == before[at].id
    and after[at].covers(before[at])
    and after[at].covers(before[at + 1])
    and after[at].balloons == before[at].balloons + before[at + 1].balloons
    and every place in 0..at { is_unchanged(before[place], after[place]) }
    and every place in at + 1..after.size { is_unchanged(before[place + 1], after[place]) }
}

spec fn is_unchanged(before: Panel, after: Panel) -> Bool {
  after.id == before.id
    and after.covers(before)
    and before.covers(after)
    and after.balloons == before.balloons
}

fn cut_between(earlier: Panel, later: Panel) -> Cut {
  proved require are_divided(earlier, later)
  claim earlier.borders.has(result.border(:first)) and later.borders.has(result.border(:second))

  divider = earlier.borders.last_where(border => divides(border, later)) else never
  divider.cut
}

fn divides(border: Border, later: Panel) -> Bool {
  border.side == :first and later.borders.has(border.cut.border(:second))
}

// Returns a panel's borders once a cut is gone. What was on the cut's second side moves into the
// place of `earlier`, the last panel on its first side, and so takes on that panel's borders.
fn without_cut(borders: [Border], id: CutId, earlier: Panel) -> List<Border> {
  claim is_without_cut(borders, result, id, earlier)
  claim is_respliced(borders, result, id, earlier)

  borders.flat_map(border => {
    if border.cut.id != id { return [border] }
    if border.side == :first { return [] }
    earlier.borders.filter(inherited => inherited.side == :second and not borders.has(inherited))
  })
}

pub fn Page.add_balloon(edit self, panel: PanelId, oval: Oval) -> BalloonId fails Refusal {
  claim if fails { identical(self, old self) }
  claim @id == old @id and @sheet == old @sheet
  claim succeeds == (old self).can_add_balloon(panel, oval.centre)
  claim if succeeds { is_balloon_added(old self, self, panel, result, oval) }
  claim if succeeds { result == BalloonId { page: @id, number: old @next_number } }

  at = @position(panel)
  id = BalloonId { page: @id, number: @unused_number() }
  balloons = @panels[at].balloons + [Balloon { id, oval }]
  @panels[at] = @panels[at].with_balloons(balloons, @sheet) else fail :outside_panel
  @next_number += 1
  id
}

pub spec fn Page.can_add_balloon(self, id: PanelId, centre: Point) -> Bool {
  @has_ids_left() and any panel in @panels { panel.id == id and panel.contains(centre, @sheet) }
}

// The balloon has an id that's new to the page, and comes after the panel's others.
pub spec fn is_balloon_added(
  before: Page,
  after: Page,
  owner: PanelId,
  id: BalloonId,
  oval: Oval,
) -> Bool {
  not before.has_balloon(id) and any at, panel in before.panels {
    panel.id == owner
      and are_balloons_set(before, after, at, panel.balloons + [Balloon { id, oval }])
  }
}

pub fn Page.place_balloon(edit self, id: BalloonId, oval: Oval) fails Refusal {
  claim if fails { identical(self, old self) }
  claim @id == old @id and @sheet == old @sheet
  claim succeeds == (old self).can_place_balloon(id, oval.centre)
  claim if succeeds { is_balloon_placed(old self, self, id, oval) }

  (at, k) = @find_balloon(id)
  var balloons = @panels[at].balloons
  balloons[k].oval = oval
  @set_balloons(at, balloons)
}

pub spec fn Page.can_place_balloon(self, id: BalloonId, centre: Point) -> Bool {
  any panel in @panels {
    panel.contains(centre, @sheet) and any balloon in panel.balloons { balloon.id == id }
  }
}

// The balloon keeps its panel, and its place among that panel's others.
pub spec fn is_balloon_placed(before: Page, after: Page, id: BalloonId, oval: Oval) -> Bool {
  any at, panel in before.panels {
    any k, balloon in panel.balloons {
      balloon.id == id
        and are_balloons_set(before, after, at, panel.balloons.with_item_at(k, Balloon {
          id,
          oval,
        }))
    }
  }
}

pub fn Page.remove_balloon(edit self, id: BalloonId) fails Refusal {
  claim if fails { identical(self, old self) }
  claim @id == old @id and @sheet == old @sheet
  claim succeeds == (old self).has_balloon(id)
  claim if succeeds { is_balloon_removed(old self, self, id) }

  (at, k) = @find_balloon(id)
  var balloons = @panels[at].balloons
  _ = balloons.remove(k)
  @set_balloons(at, balloons)
}

// The balloon is gone from the page, and it's the only one that is.
pub spec fn is_balloon_removed(before: Page, after: Page, id: BalloonId) -> Bool {
  not after.has_balloon(id) and any at, panel in before.panels {
    any k, balloon in panel.balloons {
      balloon.id == id and are_balloons_set(before, after, at, panel.balloons.without(k))
    }
  }
}

pub spec fn Page.has_balloon(self, id: BalloonId) -> Bool {
  any panel in @panels {
    any balloon in panel.balloons { balloon.id == id }
  }
}

// One panel has these balloons now, and nothing else about any panel has changed.
spec fn are_balloons_set(before: Page, after: Page, at: Int, balloons: [Balloon]) -> Bool {
  after.panels.size == before.panels.size and every k, panel in after.panels {
    panel.id == before.panels[k].id
      and panel.borders == before.panels[k].borders
      and panel.shape == before.panels[k].shape
      and if k == at {
        panel.balloons == balloons
      } else {
        panel.balloons == before.panels[k].balloons
      }
  }
}

fn Page.set_balloons(edit self, at: Size, take balloons: List<Balloon>) fails Refusal {
  require at < @panels.size
  proved require have_distinct_ids(balloons)
  proved require every balloon in balloons {
    any own in @panels[at].balloons { own.id == balloon.id }
  }

  claim if fails {
    identical(self, old self)
  } else {
    are_balloons_set(old self, self, at, balloons)
  }

  claim succeeds
    == every balloon in balloons { (old @panels)[at].contains(balloon.oval.centre, @sheet) }

  @panels[at] = @panels[at].with_balloons(balloons, @sheet) else fail :outside_panel
}

fn Page.find_cut(self, id: CutId) -> Cut fails Refusal {
  claim succeeds == @has_cut(id)
  claim if succeeds { result.id == id and result.has_gutter_for(@sheet) }
  claim if succeeds {
    every panel in @panels {
      every border in panel.borders { border.cut.id != id or border.cut == result }
    }
  } by {
    id_names_one_cut(self)
  }

  for panel in @panels {
    if panel.borders.first_where(border => border.cut.id == id) is some(own) { return own.cut }
  }

  fail :unknown_cut
}

// Returns the position of the panel that a balloon belongs to, and the balloon's place in it.
fn Page.find_balloon(self, id: BalloonId) -> (Size, Size) fails Refusal {
  claim succeeds == @has_balloon(id)
  claim if succeeds {
    result.0 < @panels.size and result.1 < @panels[result.0].balloons.size
  }

  claim if succeeds { @panels[result.0].balloons[result.1].id == id }

  for at, panel in @panels {
    if panel.balloons.find_where(balloon => balloon.id == id) is some(k) { return (at, k) }
  }

  fail :unknown_balloon
}

// Returns each cut and the shape of its gutter. There's one between each panel and the next.
pub fn Page.gutters(self) -> List<(Cut, Shape)> {
  claim result.size == @panels.size - 1
  claim every at in 0..result.size { @is_parted_by(result[at].0, at) }

  List.filled_by(@panels.size - 1, at => {
    (earlier, later) = (@panels[at], @panels[at + 1])
    cut = cut_between(earlier, later)
    (cut, earlier.gutter_before(later, cut, @sheet))
  })
}

// The cut runs between the panel at this position and the next.
pub spec fn Page.is_parted_by(self, cut: Cut, at: Int) -> Bool {
  0 <= at < @panels.size - 1
    and @panels[at].borders.has(cut.border(:first))
    and @panels[at + 1].borders.has(cut.border(:second))
}

// Lists the cuts whose other side would be first if they were drawn afresh, in the gutters' order.
pub fn Page.backward_cuts(self) -> List<CutId> {
  claim every id: CutId { result.has(id) == @has_backward_cut(id) }

  proof cuts_follow_panels(self)
  var backward = List<CutId>()
  for at, panel in @panels {
    invariant every id in backward { @has_backward_cut(id) }
    invariant every done in @panels[..at] {
      if done.borders.find_last_where(border => border.side == :first) is some(depth)
          and is_backward_at(depth, done.borders, @sheet) {
        backward.has(done.borders[depth].cut.id)
      }
    }

    // The cut that parts a panel from the next is the innermost that has it on its first side.
    depth = panel.borders.find_last_where(border => border.side == :first) else continue
    cut = panel.borders[depth].cut
    if cut.is_backward_across(panel.area_at(depth, @sheet)) { backward.push(cut.id) }
  }

  backward
}

pub spec fn Page.has_backward_cut(self, id: CutId) -> Bool {
  any panel in @panels {
    any depth, border in panel.borders {
      border.cut.id == id and is_backward_at(depth, panel.borders, @sheet)
    }
  }
}

// That cut doesn't have the first side that a new one would get, across the area that it divides.
spec fn is_backward_at(depth: Int, borders: [Border], sheet: Sheet) -> Bool {
  0 <= depth < borders.size
    and area_within(borders[..depth], sheet) is some(area)
    and not borders[depth].cut.has_first_side_for(area)
}

// Makes sure that nothing new on this page gets a lower number.
pub fn Page.skip_ids_below(edit self, number: Int) {
  claim self == Page { ..old self, next_number: max(old @next_number, number) }

  @next_number = max(@next_number, number)
}

spec fn Page.has_ids_left(self) -> Bool { @next_number < Int.max_value() }

fn Page.unused_number(self) -> Int fails Refusal {
  if @next_number == Int.max_value() { fail :out_of_range }
  @next_number
}

fn Page.position(self, id: PanelId) -> Size fails Refusal {
  claim if succeeds { result < @panels.size and @panels[result].id == id }

  @panels.find_where(panel => panel.id == id) else fail :unknown_panel
}
