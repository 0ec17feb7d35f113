import ./geometry { Shape }
import ./ids { PanelId }
import ./sheet { Sheet }

pub type Panel { pub readonly id: PanelId, pub readonly shape: Shape }

pub fn Panel.new(id: PanelId, sheet: Sheet) -> Panel? {
  Panel { id, shape: try sheet.frame.clipped([]) }
}
