// Why a call was refused. A refused call changes nothing.
pub type Refusal = bad_format | out_of_range | unknown_page

pub Refusal is Shown {
  fn text(self) -> Text {
    match self {
      :bad_format => "the format's measurements are out of range, or don't fit on its page"
      :out_of_range => "a position or a size is out of range"
      :unknown_page => "the book has no such page"
    }
  }
}
