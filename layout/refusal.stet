import ./ids { PanelId }

// Why a call was refused. A refused call changes nothing.
pub type Refusal =
  | bad_format
  | out_of_range
  | unknown_page
  | unknown_panel
  | unknown_cut
  | unknown_balloon
  | unknown_picture
  | no_line
  | would_squeeze(PanelId)
  | not_consecutive
  | no_whole_border
  | outside_panel
  | same_page
  | damaged
  | later_version
  | other_format
  | quarter_turn
  | backward_turn

pub Refusal is Shown {
  fn text(self) -> Text {
    match self {
      :bad_format => "the format's measurements are out of range, or don't fit on its page"
      :out_of_range => "a position or a size is out of range"
      :unknown_page => "the book has no such page"
      :unknown_panel => "the page has no such panel"
      :unknown_cut => "the page has no such cut"
      :unknown_balloon => "the page has no such balloon"
      :unknown_picture => "the book has no such two-page picture"
      :no_line => "a cut needs two different points"
      :would_squeeze(_) => "that would squeeze a panel away"
      :not_consecutive => "the panels aren't read one after the other on one page"
      :no_whole_border => "the panels don't have a whole border to themselves"
      :outside_panel => "a balloon's centre has to be inside its panel"
      :same_page => "a two-page picture needs two different pages"
      :damaged => "the bytes aren't a save, or the save is damaged"
      :later_version => "the save is of a later version, so update the program to open it"
      :other_format => "the save is of a book that has another format"
      :quarter_turn => "an exact quarter turn has no shorter way round"
      :backward_turn => "that turn would have the left or lower side of the cut read first"
    }
  }
}
