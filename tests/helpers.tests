import manga { Book, CutId, Format, Frame, Oval, PanelId, Point, Split, Vertex, Warnings }

pub const format = Format {
  width: 1000,
  height: 1400,
  frame: Frame { left: 100, top: 100, right: 900, bottom: 1300 },
  row_gutter: 20,
  column_gutter: 10,
  smallest_panel: 50,
  binding_zone: 150,
  first_page: :left,
}

pub const b5 = Format {
  width: 1820,
  height: 2570,
  frame: Frame { left: 120, top: 170, right: 1700, bottom: 2400 },
  row_gutter: 60,
  column_gutter: 25,
  smallest_panel: 150,
  binding_zone: 180,
  first_page: :left,
}

pub const no_warnings = Warnings { near_binding: [], split_pictures: [], backward_cuts: [] }

// Returns a book of one page, and that page's only panel.
pub fn new_book(paper: Format = format) -> (Book, PanelId) {
  var book = Book.new(paper)
  page = book.insert_page(0)
  panel = book.panels(page)[0].id
  (book, panel)
}

pub fn at(x: Int, y: Int) -> Point { Point { x, y } }

pub fn oval(x: Int, y: Int) -> Oval { Oval { centre: at(x, y), width: 99, height: 199 } }

pub fn speech(x: Int, y: Int) -> Oval { Oval { centre: at(x, y), width: 240, height: 380 } }

pub fn cut_row(edit book: Book, panel: PanelId, y: Int) -> Split {
  book.cut(panel, at(0, y), at(book.format().width, y))
}

pub fn cut_column(edit book: Book, panel: PanelId, x: Int) -> Split {
  book.cut(panel, at(x, 0), at(x, book.format().height))
}

// Returns a B5 book whose page is cut level at y = 1200, its upper panel, and the cut.
pub fn halved_page() -> (Book, PanelId, CutId) { page_cut_at(1200) }

// The same with the cut at y = 800, so that the upper panel is a tier from (120, 170) to
// (1700, 770).
pub fn tier_page() -> (Book, PanelId, CutId) { page_cut_at(800) }

// The same with that tier cut upright at x = 900. That cut is returned last.
pub fn divided_tier_page() -> (Book, PanelId, CutId, CutId) {
  var (book, tier, row) = tier_page()
  column = cut_column(edit book, tier, 900).cut
  (book, tier, row, column)
}

fn page_cut_at(y: Int) -> (Book, PanelId, CutId) {
  var (book, panel) = new_book(b5)
  cut = cut_row(edit book, panel, y).cut
  (book, panel, cut)
}

// Writes the corners to that many decimal places, starting from the topmost and then leftmost.
pub fn describe(outline: [Vertex], places: Int = 0) -> Text {
  start = outline.find_min_by(vertex => (vertex.y, vertex.x)) else return ""
  scale = F64(10.pow(places))
  (outline[start..] + outline[..start])
    .map(v => "{(v.x * scale).round() / scale},{(v.y * scale).round() / scale}")
    .join(" ")
}

// Describes the panels of the page that `panel` is on, in reading order.
pub fn outlines(book: Book, panel: PanelId, places: Int = 0) -> List<Text> {
  book.panels(panel.page).map(each_panel => describe(each_panel.outline, places))
}
