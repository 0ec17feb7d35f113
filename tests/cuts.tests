import manga { PanelId }
import ./helpers { at, b5, cut_column, cut_row, new_book, outlines }

test "a level cut leaves a row gutter, and the upper panel is read first" {
  var (book, panel) = new_book()
  (from, to) = each((at(0, 500), at(1000, 500)), (at(301, 500), at(300, 500)))
  split = book.cut(panel, from, to)
  expect outlines(book, panel)
    == ["100,100 900,100 900,490 100,490", "100,510 900,510 900,1300 100,1300"]
  expect split.first == panel and book.reading_order() == [split.first, split.second]
}

test "an upright cut leaves a column gutter, and the right panel is read first" {
  var (book, panel) = new_book()
  (from, to) = each((at(400, 0), at(400, 1400)), (at(400, 9), at(400, -9)))
  _ = book.cut(panel, from, to)
  expect outlines(book, panel)
    == ["405,100 900,100 900,1300 405,1300", "100,100 395,100 395,1300 100,1300"]
}

test "a slanted gutter is measured at right angles to its cut" {
  var (book, panel) = new_book()

  // On a slope of 3 in 4, half a gutter of 20 is 12.5 high.
  _ = book.cut(panel, at(100, 300), at(900, 900))
  ends = book.panels(panel.page).flat_map(half => half.outline.filter(v => 100.0 < v.y < 1300.0))
  expect ends.map(v => v.y).sorted() == [287.5, 312.5, 887.5, 912.5]
}

test "passing 45 degrees changes a rising cut's first side only if it meets the top right corner" {
  (rise, is_steep) = each((799, false), (800, false), (801, true))
  meets_corner = each(false, true)
  start = if meets_corner { 100 + rise } else { 1100 }
  var (book, panel) = new_book()
  _ = book.cut(panel, at(100, start), at(900, start - rise))
  expect outlines(book, panel)[0].starts_with("100,100 ") == not (is_steep and meets_corner)
}

test "a corner that's cut off the top right is read first, and so keeps the panel's id" {
  var (book, panel) = new_book(b5)
  split = book.cut(panel, at(1300, 170), at(1700, 570))
  expect outlines(book, panel, places: 1)[0] == "1342.4,170 1700,170 1700,527.6"
  expect book.reading_order() == [panel, split.second] and split.second != panel
}

test "everything on the first side of a cut is read before its second side" {
  var (book, panel) = new_book()
  columns = cut_column(edit book, panel, 500)
  left = cut_row(edit book, columns.second, 300)
  right = cut_row(edit book, columns.first, 1000)
  earlier_page = book.insert_page(0)
  expect book.reading_order()
    == [book.panels(earlier_page)[0].id, right.first, right.second, left.first, left.second]
}

test "a cut may leave just the smallest panel, and no less" {
  var (book, panel) = new_book()
  expect cut_row(edit book, panel, each(159, 1241, 100, 5000)) fails :would_squeeze(_)
  _ = cut_row(edit book, panel, 160)
  expect outlines(book, panel)[0] == "100,100 900,100 900,150 100,150"
}

test "a long, thin wedge counts as squeezed" {
  var (book, panel) = new_book()
  expect book.cut(panel, at(100, 100), at(900, 160)) fails :would_squeeze(_)
}

test "a cut needs a panel and two different points in range" {
  var (book, panel) = new_book()
  expect book.cut(panel, at(5, 5), at(5, 5)) fails :no_line
  expect book.cut(panel, at(0, 500), at(1_000_001, 500)) fails :out_of_range
  expect book.cut(panel, at(0, Int.min_value()), at(0, 500)) fails :out_of_range
  expect cut_row(edit book, PanelId { ..panel, number: 99 }, 500) fails :unknown_panel
}
