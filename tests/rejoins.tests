import ./helpers { at, b5, cut_column, cut_row, describe, new_book, outlines }

test "rejoining undoes a cut, whichever half is named first" {
  var (book, panel) = new_book()
  _ = book.cut(panel, at(0, 900), at(1000, 701))
  before = (book.panels(panel.page), book.gutters(panel.page))
  split = book.cut(panel, at(300, 0), at(511, 1400))

  (one, other) = each((split.first, split.second), (split.second, split.first))
  expect book.rejoin(one, other) == panel
  expect (book.panels(panel.page), book.gutters(panel.page)) == before
  expect book.slide(split.cut, at(400, 400)) fails :unknown_cut
  expect cut_row(edit book, split.second, 400) fails :unknown_panel
}

test "any two neighbouring tiers can be joined, whichever cut came first" {
  var (book, panel) = new_book()
  middle = cut_row(edit book, panel, 700)
  top = cut_row(edit book, middle.first, 400)
  bottom = cut_row(edit book, middle.second, 1000)

  expect book.rejoin(top.second, bottom.first) == top.second
  expect outlines(book, panel) == [
    "100,100 900,100 900,390 100,390",
    "100,410 900,410 900,990 100,990",
    "100,1010 900,1010 900,1300 100,1300",
  ]
  expect book.gutters(panel.page).map(gutter => describe(gutter.outline))
    == ["100,390 900,390 900,410 100,410", "100,990 900,990 900,1010 100,1010"]

  // The cuts that are left still can't pass each other.
  expect book.slide(bottom.cut, at(0, 300)) fails :would_squeeze(top.second)
}

test "panels can't be joined across a cut that a third panel lies along" {
  var (book, panel) = new_book()
  rows = cut_row(edit book, panel, 700)
  columns = cut_column(edit book, each(rows.first, rows.second), 500)
  order = book.reading_order()
  (one, other) = if columns.first == panel { (order[1], order[2]) } else { (order[0], order[1]) }
  expect book.rejoin(one, other) fails :no_whole_border
}

test "panels that only meet at a corner can't be joined" {
  var (book, panel) = new_book()
  rows = cut_row(edit book, panel, 700)
  upper = cut_column(edit book, rows.first, 500)
  lower = cut_column(edit book, rows.second, 500)
  expect book.rejoin(upper.second, lower.first) fails :no_whole_border
}

test "where two cuts fan out from one point, a rejoin that would trim a corner is refused" {
  var (book, panel) = new_book()
  level = cut_row(edit book, panel, 700)
  slanted = book.cut(panel, at(100, 700), at(900, 300))

  // The slanted gutter would run on to y = 711.2, and the lowest panel starts at 710.
  expect book.rejoin(slanted.second, level.second) fails :no_whole_border
  expect book.rejoin(slanted.first, slanted.second) == panel
}

test "only panels that are read one after the other on one page can be joined" {
  var (book, panel) = new_book()
  upper = cut_row(edit book, panel, 400)
  lower = cut_row(edit book, upper.second, 800)
  next_page = book.insert_page(1)

  expect book.rejoin(panel, panel) fails :not_consecutive
  expect book.rejoin(upper.first, lower.second) fails :not_consecutive
  expect book.rejoin(lower.second, book.panels(next_page)[0].id) fails :not_consecutive
}

test "a strip that's read before both of its neighbours is rejoined with them in reading order" {
  var (book, strip) = new_book(b5)
  top_left = book.cut(strip, at(120, 700), at(1000, 170)).second
  bottom_right = book.cut(strip, at(1200, 2400), at(1700, 1500)).second
  expect book.reading_order() == [strip, bottom_right, top_left]
  shapes = outlines(book, strip)
  expect book.panels(strip.page).map(panel => panel.outline.size) == [6, 3, 3]
  expect shapes[1].contains("1700,2400") and shapes[2].starts_with("120,170 ")
  expect book.rejoin(strip, top_left) fails :not_consecutive

  expect book.rejoin(strip, bottom_right) == strip
  expect book.rejoin(strip, top_left) == strip
  expect book.reading_order() == [strip]
  expect outlines(book, strip) == ["120,170 1700,170 1700,2400 120,2400"]
}
