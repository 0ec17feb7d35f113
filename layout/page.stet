// One page, and the rules that every edit of it keeps. Each kind of edit has a part in page/.

part page/cutting, page/moving, page/rejoining, page/balloons, page/gutters, page/restore
part page_lemmas

import ./balloon { Balloon, Oval, are_the_same, have_distinct_ids, share_no_id }
import ./cut { Border, Cut, Side }
import ./geometry { Point, Shape }
import ./ids { BalloonId, CutId, PageId, PanelId }
import ./panel {
  Panel, area_within, balloons_inside_stay_put, covering_loses_no_point, frame_has_room, leave_room,
  own_balloons_are_settled, shape_is_its_area,
}
import ./refusal { Refusal }
import ./sheet { Sheet }
import ./tree { old_place }

// The cuts form a tree, but each panel keeps its own path through it, and the panels are kept in
// reading order. So nothing recurses, however deeply the cuts are nested.
pub type Page {
  pub readonly id: PageId,
  pub readonly sheet: Sheet,
  pub readonly panels: List<Panel>,
  // Every id on this page has a lower number.
  pub readonly next_number: Int,
}
  claim not @panels.is_empty()
  // **No overlap, and reading order.**
  claim are_in_order(@panels)
  // **No hole.**
  claim tree.is_tree(paths_of(@panels))
  // **Every panel once.**
  claim every j, later in @panels {
    every earlier in @panels[..j] { earlier.id != later.id }
  }
  // **Not squeezed.**
  claim every panel in @panels { panel.is_valid_on(@sheet) }
  claim every panel in @panels {
    panel.id.page == @id and 1 <= panel.id.number < @next_number and every border in panel.borders {
      border.cut.id.page == @id and 1 <= border.cut.id.number < @next_number
    }
  }
  claim every panel in @panels {
    every border in panel.borders { border.cut.has_gutter_for(@sheet) }
  }
  // **Every balloon once.**
  claim have_distinct_balloons(@panels)
  claim every panel in @panels {
    every balloon in panel.balloons {
      balloon.id.page == @id and 1 <= balloon.id.number < @next_number
    }
  }
  // Ids never come free again, and an edit uses them up one at a time.
  claim every method { old @next_number <= @next_number }
  claim every method except [skip_ids_below] { @next_number <= old @next_number + 1 }

// No balloon's id is in two panels, or twice in one.
spec fn have_distinct_balloons(panels: [Panel]) -> Bool {
  every panel in panels { have_distinct_ids(panel.balloons) } and every j in 0..panels.size {
    every i in 0..j { share_no_id(panels[i].balloons, panels[j].balloons) }
  }
}

// Any two panels are on opposite sides of some cut, and whatever is on the first side of a cut is
// read before whatever is on its second.
spec fn are_in_order(panels: [Panel]) -> Bool {
  every j in 0..panels.size {
    every i in 0..j { are_divided(panels[i], panels[j]) }
  }
    and every i in 0..panels.size {
      every j in 0..panels.size {
        if crosses_forward(panels[i], panels[j]) { i < j }
      }
    }
}

spec fn are_divided(earlier: Panel, later: Panel) -> Bool {
  any border in earlier.borders {
    border.side == :first and later.borders.has(border.cut.border(:second))
  }
}

spec fn crosses_forward(panel: Panel, other: Panel) -> Bool {
  tree.cross_forward(panel.borders, other.borders)
}

spec fn paths_of(panels: [Panel]) -> [List<Border>] { panels.map(panel => panel.borders) }

// A cut runs between the two panels, and has the earlier one on its upper or right side.
pub spec fn Page.is_read_before(self, earlier: PanelId, later: PanelId) -> Bool {
  any one in @panels {
    any other in @panels {
      one.id == earlier and other.id == later and are_divided(one, other)
    }
  }
}

// The cuts allow just one order.
pub proof fn order_is_never_both_ways(page: Page, one: PanelId, other: PanelId) {
  claim not (page.is_read_before(one, other) and page.is_read_before(other, one))
}

// No two panels overlap: there's a cut that has every corner of the one that's read earlier on its
// upper or right side, and every corner of the other across its gutter.
pub proof fn panels_never_overlap(page: Page, i: Int, j: Int) {
  require 0 <= i < j < page.panels.size
  claim any border in page.panels[i].borders {
    page.panels[i].shape.is_within(border.cut.border(:first).bound())
      and page.panels[j].shape.is_within(border.cut.border(:second).bound())
  }

  divided_panels_are_apart(page.panels[i], page.panels[j])
}

// The panels leave no hole: every point is on some panel's side of all the cuts above it. So if
// it's in the frame, only the gutter of one of those cuts can keep it out of that panel.
pub proof fn panels_leave_no_hole(page: Page, point: Point) {
  claim any panel in page.panels {
    every border in panel.borders { border.cut.side_of(point) == border.side }
  }

  tree.point_has_a_leaf(paths_of(page.panels), point, 0, 0)
}

// No balloon's centre is ever in another panel than its own.
pub proof fn balloons_never_stray(page: Page, own: Int, other: Int) {
  require 0 <= own < page.panels.size, 0 <= other < page.panels.size, own != other
  claim every balloon in page.panels[own].balloons {
    any border in page.panels[other].borders { not border.bound().contains(balloon.oval.centre) }
  }

  divided_panels_are_apart(page.panels[min(own, other)], page.panels[max(own, other)])
}

// A page's first panel is number 1.
pub const blank_next_number = 2

// A new page has one panel, which fills the frame.
pub fn Page.new(id: PageId, sheet: Sheet) -> Page {
  claim result.id == id and result.sheet == sheet and result.is_blank()

  proof frame_has_room(sheet)
  panel = Panel.new(PanelId { page: id, number: 1 }, [], [], sheet) else never
  Page { id, sheet, panels: [panel], next_number: blank_next_number }
}

pub spec fn Page.is_blank(self) -> Bool {
  @panels.size == 1 and @panels[0].borders.is_empty() and @panels[0].balloons.is_empty()
}

// Makes sure that nothing new on this page gets a lower number.
pub fn Page.skip_ids_below(edit self, number: Int) {
  claim self == Page { ..old self, next_number: max(old @next_number, number) }

  @next_number = max(@next_number, number)
}

spec fn Page.has_ids_left(self) -> Bool { @next_number < Int.max_value() }

fn Page.unused_number(self) -> Int fails Refusal {
  if @next_number == Int.max_value() { fail :out_of_range }
  @next_number
}

fn Page.position(self, id: PanelId) -> Size fails Refusal {
  claim if succeeds { result < @panels.size and @panels[result].id == id }

  @panels.find_where(panel => panel.id == id) else fail :unknown_panel
}
