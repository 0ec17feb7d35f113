import ./cut { Border, Cut }
import ./geometry { Point }
import ./ids { CutId, PageId, PanelId }
import ./panel { Panel }
import ./refusal { Refusal }
import ./sheet { Sheet }

// The cuts form a tree, but each panel keeps its own path through it, and the panels are kept in
// reading order. So nothing recurses, however deeply the cuts are nested.
pub type Page {
  pub readonly id: PageId,
  pub readonly sheet: Sheet,
  pub readonly panels: List<Panel>,
  // Every id on this page has a lower number.
  next_number: Int,
}
  // **No overlap, and reading order.** Any two panels are on opposite sides of some cut.
  claim every j, later in @panels {
    every earlier in @panels[..j] { are_divided(earlier, later) }
  }
  // Whatever is on the first side of a cut is read before whatever is on its second.
  claim every i, panel in @panels {
    every j, other in @panels {
      if crosses_forward(panel, other) { i < j }
    }
  }
  // **Every panel once.**
  claim every j, later in @panels {
    every earlier in @panels[..j] { earlier.id != later.id }
  }
  // **Not squeezed.**
  claim every panel in @panels { panel.fits(@sheet) }
  claim every panel in @panels {
    panel.id.page == @id
      and panel.id.number < @next_number
      and every border in panel.borders { border.cut.id.number < @next_number }
  }

pub spec fn are_divided(earlier: Panel, later: Panel) -> Bool {
  any border in earlier.borders {
    border.side == :first and later.borders.has(border.cut.border(:second))
  }
}

spec fn crosses_forward(panel: Panel, other: Panel) -> Bool {
  any near in panel.borders {
    any far in other.borders {
      near.cut.id == far.cut.id and near.side == :first and far.side == :second
    }
  }
}

// What a cut made. `first` is read first, and has the id of the panel that was cut.
pub data Split { cut: CutId, first: PanelId, second: PanelId }

// A new page has one panel, which fills the frame.
pub fn Page.new(id: PageId, sheet: Sheet) -> Page {
  claim result.id == id and result.sheet == sheet and result.panels.size == 1

  panel = Panel.new(PanelId { page: id, number: 1 }, [], sheet)
    else panic("a book's frame has room for a panel")
  Page { id, sheet, panels: [panel], next_number: 2 }
}

pub fn Page.cut(edit self, id: PanelId, from: Point, to: Point) -> Split fails Refusal {
  claim if fails { identical(self, old self) }
  claim @id == old @id and @sheet == old @sheet

  // The two halves take the panel's place, and no other panel changes.
  claim if succeeds {
    (old self).position(id) returns at
      and @panels.size == old @panels.size + 1
      and @panels[at].id == id
      and result.first == id
      and @panels[at + 1].id == result.second
      and @panels[..at] == (old @panels)[..at]
      and @panels[at + 2..] == (old @panels)[at + 1..]
  }

  at = @position(id)
  whole = @panels[at]
  cut = Cut.new(CutId { page: @id, number: @next_number }, from, to, @sheet) else fail :no_line
  new_id = PanelId { page: @id, number: @next_number }
  first = Panel.new(id, whole.borders + [cut.border(:first)], @sheet) else fail :would_squeeze(id)
  second =
    Panel.new(new_id, whole.borders + [cut.border(:second)], @sheet) else fail :would_squeeze(id)

  @panels[at] = first
  @panels.insert(at + 1, second)
  @next_number += 1
  Split { cut: cut.id, first: id, second: new_id }
}

fn Page.position(self, id: PanelId) -> Size fails Refusal {
  claim if succeeds { result < @panels.size and @panels[result].id == id }

  @panels.find_where(panel => panel.id == id) else fail :unknown_panel
}
