import ./cut { Border, Cut }
import ./geometry { Point, Shape }
import ./ids { CutId, PageId, PanelId }
import ./panel { Panel }
import ./refusal { Refusal }
import ./sheet { Sheet }

// The cuts form a tree, but each panel keeps its own path through it, and the panels are kept in
// reading order. So nothing recurses, however deeply the cuts are nested.
pub type Page {
  pub readonly id: PageId,
  pub readonly sheet: Sheet,
  pub readonly panels: List<Panel>,
  // Every id on this page has a lower number.
  next_number: Int,
}
  // **No overlap, and reading order.** Any two panels are on opposite sides of some cut.
  claim every j, later in @panels {
    every earlier in @panels[..j] { are_divided(earlier, later) }
  }
  // Whatever is on the first side of a cut is read before whatever is on its second.
  claim every i, panel in @panels {
    every j, other in @panels {
      if crosses_forward(panel, other) { i < j }
    }
  }
  // **Every panel once.**
  claim every j, later in @panels {
    every earlier in @panels[..j] { earlier.id != later.id }
  }
  // **Not squeezed.**
  claim every panel in @panels { panel.fits(@sheet) }
  claim every panel in @panels {
    panel.id.page == @id
      and panel.id.number < @next_number
      and every border in panel.borders { border.cut.id.number < @next_number }
  }

pub spec fn are_divided(earlier: Panel, later: Panel) -> Bool {
  any border in earlier.borders {
    border.side == :first and later.borders.has(border.cut.border(:second))
  }
}

spec fn crosses_forward(panel: Panel, other: Panel) -> Bool {
  any near in panel.borders {
    any far in other.borders {
      near.cut.id == far.cut.id and near.side == :first and far.side == :second
    }
  }
}

// What a cut made. `first` is read first, and has the id of the panel that was cut.
pub data Split { cut: CutId, first: PanelId, second: PanelId }

// A new page has one panel, which fills the frame.
pub fn Page.new(id: PageId, sheet: Sheet) -> Page {
  claim result.id == id and result.sheet == sheet and result.panels.size == 1

  panel = Panel.new(PanelId { page: id, number: 1 }, [], sheet)
    else panic("a book's frame has room for a panel")
  Page { id, sheet, panels: [panel], next_number: 2 }
}

pub fn Page.cut(edit self, id: PanelId, from: Point, to: Point) -> Split fails Refusal {
  claim if fails { identical(self, old self) }
  claim @id == old @id and @sheet == old @sheet

  // The two halves take the panel's place, and no other panel changes.
  claim if succeeds {
    (old self).position(id) returns at
      and @panels.size == old @panels.size + 1
      and @panels[at].id == id
      and result.first == id
      and @panels[at + 1].id == result.second
      and @panels[..at] == (old @panels)[..at]
      and @panels[at + 2..] == (old @panels)[at + 1..]
  }

  at = @position(id)
  whole = @panels[at]
  cut = Cut.new(CutId { page: @id, number: @next_number }, from, to, @sheet) else fail :no_line
  new_id = PanelId { page: @id, number: @next_number }
  first = Panel.new(id, whole.borders + [cut.border(:first)], @sheet) else fail :would_squeeze(id)
  second =
    Panel.new(new_id, whole.borders + [cut.border(:second)], @sheet) else fail :would_squeeze(id)

  @panels[at] = first
  @panels.insert(at + 1, second)
  @next_number += 1
  Split { cut: cut.id, first: id, second: new_id }
}

// Moves a cut, without turning it, so that it runs through a point.
pub fn Page.slide(edit self, id: CutId, through: Point) fails Refusal {
  claim if fails { identical(self, old self) }
  claim @id == old @id and @sheet == old @sheet and @panels.size == old @panels.size
  claim every at, panel in @panels { panel.id == (old @panels)[at].id }
  claim if succeeds {
    every at, panel in @panels {
      panel.borders == (old @panels)[at].borders.map(border => slid(border, id, through))
    }
  }

  if not @panels.any(panel => panel.is_bounded_by(id)) { fail :unknown_cut }

  var panels = List<Panel>()
  for panel in @panels {
    borders = panel.borders.map(border => slid(border, id, through))
    panels.push(
      if borders == panel.borders {
        panel
      } else {
        Panel.new(panel.id, borders, @sheet) else fail :would_squeeze(panel.id)
      }
    )
  }

  @panels = panels
}

fn slid(border: Border, id: CutId, through: Point) -> Border {
  if border.cut.id == id { border.cut.moved_to(through).border(border.side) } else { border }
}

// Returns each cut and the shape of its gutter. There's one between each panel and the next.
pub fn Page.gutters(self) -> List<(Cut, Shape)> {
  // Only the last panel is on the first side of no cut.
  @panels.filter_map(panel => {
    depth = try panel.borders.find_last_where(border => border.side == :first)
    cut = panel.borders[depth].cut
    var bounds = cut.gutter_bounds()
    for border in panel.borders[..depth] { bounds.push(border.bound()) }
    (cut, @sheet.frame.clipped(bounds) else panic("a gutter lies between two panels"))
  })
}

fn Page.position(self, id: PanelId) -> Size fails Refusal {
  claim if succeeds { result < @panels.size and @panels[result].id == id }

  @panels.find_where(panel => panel.id == id) else fail :unknown_panel
}
