import ./ids { PageId, PanelId }
import ./panel { Panel }
import ./sheet { Sheet }

pub type Page { pub readonly id: PageId, pub readonly panels: List<Panel> }

// A new page has one panel, which fills the frame.
pub fn Page.new(id: PageId, sheet: Sheet) -> Page {
  panel = Panel.new(PanelId { page: id, number: 1 }, sheet)
    else panic("a book's frame has room for a panel")
  Page { id, panels: [panel] }
}
