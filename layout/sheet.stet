import ./geometry { Coordinate, Length, Rectangle }

// Anything thinner might hold no whole-number point to put a balloon on.
pub type PanelSize = Length where it >= 3

// The measurements that all pages share. It's a caller's Format, once that has been checked.
pub data Sheet {
  width: Length,
  height: Length,
  frame: Rectangle,
  row_gutter: Length,
  column_gutter: Length,
  smallest_panel: PanelSize,
  binding_zone: Coordinate,
} where smallest_panel <= min(frame.right - frame.left, frame.bottom - frame.top)

pub spec fn Sheet.is_on_its_page(self) -> Bool {
  0 <= @frame.left
    and @frame.right <= @width
    and 0 <= @frame.top
    and @frame.bottom <= @height
    and 0 <= @binding_zone <= @width
}
