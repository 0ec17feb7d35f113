import ./geometry { Coordinate, Length, Rectangle }

// Anything thinner might hold no whole-number point to put a balloon on.
pub type PanelSize = Length where it >= 3

// The measurements that all pages share. It's a caller's Format, once that has been checked.
pub data Sheet {
  width: Length,
  height: Length,
  frame: Rectangle,
  row_gutter: Length,
  column_gutter: Length,
  smallest_panel: PanelSize,
  binding_zone: Coordinate,
} where smallest_panel <= min(frame.right - frame.left, frame.bottom - frame.top)
