import manga { CutId }
import ./helpers { at, b5, cut_column, cut_row, describe, new_book, outlines }

test "a gutter runs as far as the panel that was cut" {
  var (book, panel) = new_book()
  rows = cut_row(edit book, panel, 500)
  columns = cut_column(edit book, rows.first, 400)
  expect book.gutters(panel.page).map(gutter => (gutter.cut, describe(gutter.outline))) == [
    (columns.cut, "395,100 405,100 405,490 395,490"),
    (rows.cut, "100,490 900,490 900,510 100,510"),
  ]
}

test "a slide resizes the panels on both sides, and the cuts that end on it" {
  var (book, panel) = new_book()
  rows = cut_row(edit book, panel, 500)
  _ = cut_column(edit book, rows.first, 400)
  _ = book.slide(rows.cut, at(-7, 800))
  expect outlines(book, panel) == [
    "405,100 900,100 900,790 405,790",
    "100,100 395,100 395,790 100,790",
    "100,810 900,810 900,1300 100,1300",
  ]
  expect describe(book.gutters(panel.page)[0].outline) == "395,100 405,100 405,790 395,790"
}

test "a slanted cut keeps its slope, and sliding it back restores the page exactly" {
  var (book, panel) = new_book()
  split = book.cut(panel, at(100, 300), at(900, 900))
  before = book.panels(panel.page)
  through = book.gutters(panel.page)[0].through

  _ = book.slide(split.cut, at(500, 700))
  expect outlines(book, panel)[0] == "100,100 900,100 900,988 100,388"

  _ = book.slide(split.cut, through)
  expect book.panels(panel.page) == before
}

test "a slide that would squeeze a panel away is refused, and names the panel" {
  var (book, panel) = new_book()
  upper = cut_row(edit book, panel, 500)
  lower = cut_row(edit book, upper.second, 900)
  before = book.panels(panel.page)

  // The second would jump right over the lower cut.
  expect book.slide(upper.cut, at(0, each(831, 1100))) fails :would_squeeze(lower.first)
  expect book.slide(upper.cut, at(0, 0)) fails :would_squeeze(upper.first)
  expect book.panels(panel.page) == before

  _ = book.slide(upper.cut, at(0, 830))
}

test "a squeezed panel's id is in the reason, and not in its text" {
  var (book, panel) = new_book(b5)
  rows = cut_row(edit book, panel, 800)
  _ = cut_column(edit book, panel, 900)
  expect book.reading_order()[2] == rows.second
  expect book.slide(rows.cut, at(0, 2350)) fails reason
    and reason == :would_squeeze(rows.second)
    and manga.explain(reason) == "that would squeeze a panel away"
}

test "a slide needs a cut and a point in range" {
  var (book, panel) = new_book()
  split = cut_row(edit book, panel, 500)
  expect book.slide(CutId { ..split.cut, number: 99 }, at(0, 600)) fails :unknown_cut
  expect book.slide(split.cut, at(-1_000_001, 600)) fails :out_of_range
}
