part page_lemmas

import ./cut { Border, Cut }
import ./geometry { Point, Shape }
import ./ids { CutId, PageId, PanelId }
import ./panel { Panel }
import ./refusal { Refusal }
import ./sheet { Sheet }

// The cuts form a tree, but each panel keeps its own path through it, and the panels are kept in
// reading order. So nothing recurses, however deeply the cuts are nested.
pub type Page {
  pub readonly id: PageId,
  pub readonly sheet: Sheet,
  pub readonly panels: List<Panel>,
  // Every id on this page has a lower number.
  next_number: Int,
}
  // **No overlap, and reading order.**
  claim are_in_order(@panels)
  // **Every panel once.**
  claim every j, later in @panels {
    every earlier in @panels[..j] { earlier.id != later.id }
  }
  // **Not squeezed.**
  claim every panel in @panels { panel.fits(@sheet) }
  claim every panel in @panels {
    panel.id.page == @id
      and panel.id.number < @next_number
      and every border in panel.borders { border.cut.id.number < @next_number }
  }

// Any two panels are on opposite sides of some cut, and whatever is on the first side of a cut is
// read before whatever is on its second.
spec fn are_in_order(panels: [Panel]) -> Bool {
  every j in 0..panels.size {
    every i in 0..j { are_divided(panels[i], panels[j]) }
  }
    and every i in 0..panels.size {
      every j in 0..panels.size {
        if crosses_forward(panels[i], panels[j]) { i < j }
      }
    }
}

spec fn are_divided(earlier: Panel, later: Panel) -> Bool {
  any border in earlier.borders {
    border.side == :first and later.borders.has(border.cut.border(:second))
  }
}

spec fn crosses_forward(panel: Panel, other: Panel) -> Bool {
  any near in panel.borders {
    any far in other.borders {
      near.cut.id == far.cut.id and near.side == :first and far.side == :second
    }
  }
}

// What a cut made. `first` is read first, and has the id of the panel that was cut.
pub data Split { cut: CutId, first: PanelId, second: PanelId }

// A new page has one panel, which fills the frame.
pub fn Page.new(id: PageId, sheet: Sheet) -> Page {
  claim result.id == id and result.sheet == sheet and result.panels.size == 1

  panel = Panel.new(PanelId { page: id, number: 1 }, [], sheet)
    else panic("a book's frame has room for a panel")
  Page { id, sheet, panels: [panel], next_number: 2 }
}

pub fn Page.cut(edit self, id: PanelId, from: Point, to: Point) -> Split fails Refusal {
  claim if fails { identical(self, old self) }
  claim @id == old @id and @sheet == old @sheet

  // The two halves take the panel's place, and no other panel changes.
  claim if succeeds {
    (old self).position(id) returns at
      and @panels.size == old @panels.size + 1
      and @panels[at].id == id
      and result.first == id
      and @panels[at + 1].id == result.second
      and @panels[..at] == (old @panels)[..at]
      and @panels[at + 2..] == (old @panels)[at + 1..]
  }

  at = @position(id)
  whole = @panels[at]
  cut = Cut.new(CutId { page: @id, number: @next_number }, from, to, @sheet) else fail :no_line
  new_id = PanelId { page: @id, number: @next_number }
  first = Panel.new(id, whole.borders + [cut.border(:first)], @sheet) else fail :would_squeeze(id)
  second =
    Panel.new(new_id, whole.borders + [cut.border(:second)], @sheet) else fail :would_squeeze(id)

  @panels[at] = first
  @panels.insert(at + 1, second)
  @next_number += 1
  Split { cut: cut.id, first: id, second: new_id }
}

// Moves a cut, without turning it, so that it runs through a point.
pub fn Page.slide(edit self, id: CutId, through: Point) fails Refusal {
  claim if fails { identical(self, old self) }
  claim @id == old @id and @sheet == old @sheet and @panels.size == old @panels.size
  claim every at, panel in @panels { panel.id == (old @panels)[at].id }
  claim if succeeds {
    every at, panel in @panels {
      panel.borders == (old @panels)[at].borders.map(border => slid(border, id, through))
    }
  }

  if not @panels.any(panel => panel.is_bounded_by(id)) { fail :unknown_cut }

  var panels = List<Panel>()
  for panel in @panels {
    borders = panel.borders.map(border => slid(border, id, through))
    panels.push(
      if borders == panel.borders {
        panel
      } else {
        Panel.new(panel.id, borders, @sheet) else fail :would_squeeze(panel.id)
      }
    )
  }

  @panels = panels
}

fn slid(border: Border, id: CutId, through: Point) -> Border {
  if border.cut.id == id { border.cut.moved_to(through).border(border.side) } else { border }
}

// Removes the cut between two panels, and returns the id that they now share. The panels needn't be
// the two halves of one: of three tiers, the middle one can join either of the others.
pub fn Page.rejoin(edit self, one: PanelId, other: PanelId) -> PanelId fails Refusal {
  claim if fails { identical(self, old self) }
  claim @id == old @id and @sheet == old @sheet

  // The joined panel takes the place of the two, and every other panel keeps its place and outline.
  claim if succeeds {
    (old self).position(one) returns i
      and (old self).position(other) returns j
      and are_joined(old @panels, @panels, min(i, j))
      and result == @panels[min(i, j)].id
  }

  (i, j) = (@position(one), @position(other))
  if (i - j).abs() != 1 { fail :not_consecutive }
  at = min(i, j)
  (earlier, later) = (@panels[at], @panels[at + 1])
  divider = earlier.borders.last_where(border => divides(border, later))
    else panic("any two panels are on opposite sides of a cut")

  var panels = List<Panel>()
  for place in 0..@panels.size - 1 {
    invariant panels.size == place
    invariant every k in 0..place { is_regrown(self, at, divider.cut.id, k, panels[k]) }

    panel = @panels[if place < at { place } else { place + 1 }]
    borders = without_cut(panel.borders, divider.cut.id, earlier)
    id = if place == at { earlier.id } else { panel.id }
    grown = Panel.new(id, borders, @sheet) else fail :no_whole_border

    // If a third panel lies along the cut, it shows here, by growing or by being cut into.
    if not (grown.covers(panel)
        and if place == at { grown.covers(earlier) } else { panel.covers(grown) }) {
      fail :no_whole_border
    }

    panels.push(grown)
  }

  proof rejoining_keeps_order(self, panels, at, divider.cut)
  joined = earlier.id
  @panels = panels
  joined
}

spec fn are_joined(before: [Panel], after: [Panel], at: Int) -> Bool {
  after.size == before.size - 1
    and 0 <= at < after.size
    and after[at].id == before[at].id
    and after[at].covers(before[at])
    and after[at].covers(before[at + 1])
    and every place in 0..at { is_unchanged(before[place], after[place]) }
    and every place in at + 1..after.size { is_unchanged(before[place + 1], after[place]) }
}

spec fn is_unchanged(before: Panel, after: Panel) -> Bool {
  after.id == before.id and after.covers(before) and before.covers(after)
}

fn divides(border: Border, later: Panel) -> Bool {
  border.side == :first and later.borders.has(border.cut.border(:second))
}

// Returns a panel's borders once a cut is gone. What was on the cut's second side moves into the
// place of `earlier`, the last panel on its first side, and so takes on that panel's borders.
fn without_cut(borders: [Border], id: CutId, earlier: Panel) -> List<Border> {
  claim is_without_cut(borders, result, id, earlier)

  borders.flat_map(border => {
    if border.cut.id != id { return [border] }
    if border.side == :first { return [] }
    earlier.borders.filter(inherited => inherited.side == :second and not borders.has(inherited))
  })
}

// Returns each cut and the shape of its gutter. There's one between each panel and the next.
pub fn Page.gutters(self) -> List<(Cut, Shape)> {
  // Only the last panel is on the first side of no cut.
  @panels.filter_map(panel => {
    depth = try panel.borders.find_last_where(border => border.side == :first)
    cut = panel.borders[depth].cut
    var bounds = cut.gutter_bounds()
    for border in panel.borders[..depth] { bounds.push(border.bound()) }
    (cut, @sheet.frame.clipped(bounds) else panic("a gutter lies between two panels"))
  })
}

fn Page.position(self, id: PanelId) -> Size fails Refusal {
  claim if succeeds { result < @panels.size and @panels[result].id == id }

  @panels.find_where(panel => panel.id == id) else fail :unknown_panel
}
