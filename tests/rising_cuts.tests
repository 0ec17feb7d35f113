// Which half of a "/" cut is read first.

import manga { Oval }
import ./helpers { at, b5, cut_column, cut_row, new_book, outlines, tier_page }

test "a tier that's divided at 45 degrees is read right half first" {
  var (book, tier, _) = tier_page()
  (from, to) = each((at(600, 770), at(1200, 170)), (at(1200, 170), at(600, 770)))
  split = book.cut(tier, from, to)
  expect outlines(book, tier, places: 1)[..2]
    == ["1242.4,170 1700,170 1700,770 642.4,770", "120,170 1157.6,170 557.6,770 120,770"]
  expect split.first == tier and book.reading_order()[..2] == [tier, split.second]
}

test "a narrow column that's crossed at 48 degrees is read upper half first" {
  var (book, panel) = new_book(b5)
  column = cut_column(edit book, panel, 1300).first
  _ = book.cut(column, at(1300, 1500), at(1700, 1050))
  expect outlines(book, column, places: 1)[0] == "1312.5,170 1700,170 1700,1031.2 1312.5,1467.1"
}

test "a triangle that's cut off the top left or the bottom right is read second" {
  var (book, panel) = new_book(b5)
  (from, to) = each((at(120, 700), at(1000, 170)), (at(1200, 2400), at(1700, 1500)))
  _ = book.cut(panel, from, to)
  expect book.panels(panel.page).map(half => half.outline.size) == [5, 3]
}

test "the top right corner is one of the panel's own, and not that of the box around it" {
  var (book, panel) = new_book(b5)
  lower = book.cut(panel, at(120, 500), at(1700, 900)).second
  middle = cut_row(edit book, lower, 1500).first
  _ = book.cut(middle, at(700, 1470), at(1600, 900))
  expect outlines(book, middle, places: 1)[1] == "1633.7,914.2 1700,930.9 1700,1470 756.1,1470"
}

test "a steep cut through the top right corner is read right half first" {
  var (book, panel) = new_book(b5)
  _ = book.cut(panel, at(120, 2400), at(1700, 170))
  expect outlines(book, panel)[1].starts_with("120,170 ")
}

test "a shallow cut through the top right corner is read upper half first" {
  var (book, tier, _) = tier_page()
  _ = book.cut(tier, at(120, 770), at(1700, 170))
  expect outlines(book, tier)[0].starts_with("120,170 ")
}

test "a corner that's in the new gutter, but not on its line, still decides" {
  var (book, tier, _) = tier_page()
  _ = book.cut(tier, at(120, 770), at(1699, 170))
  expect outlines(book, tier)[1].starts_with("120,170 ")
}

test "a cut between two corners that tie goes by its angle" {
  var (book, panel) = new_book(b5)
  large = book.cut(panel, at(1100, 170), at(1700, 770)).second
  (from, is_upper_first) = each((at(120, 1200), true), (at(900, 1400), false))
  _ = book.cut(large, from, at(1400, 470))
  expect outlines(book, large)[1].starts_with("120,170 ") == is_upper_first
}

test "two corners that tie decide if they're on the same side" {
  var (book, panel) = new_book(b5)
  large = book.cut(panel, at(1100, 170), at(1700, 770)).second
  (from, to) = each((at(120, 700), at(900, 170)), (at(1200, 2400), at(1700, 1500)))
  _ = book.cut(large, from, to)
  expect book.panels(panel.page)[1..].map(half => half.outline.size) == [6, 3]
}

test "a balloon on the line goes to the half with the top right corner" {
  var (book, tier, _) = tier_page()
  id = book.add_balloon(tier, Oval { centre: at(900, 470), width: 100, height: 100 })
  expect book.cut(tier, at(600, 770), at(1200, 170)).moved == [id]
  expect book.panels(tier.page)[0].balloons.map(balloon => balloon.id) == [id]
  expect outlines(book, tier)[0].contains("1700,170")
}

test "a slide keeps the side that's first, and cutting again decides it afresh" {
  var (book, tier, _) = tier_page()
  split = book.cut(tier, at(600, 770), at(1200, 170))
  order = book.reading_order()
  _ = book.slide(split.cut, at(1700, 300))
  slid = outlines(book, tier, places: 1)
  expect slid[0] == "1700,342.4 1700,770 1272.4,770" and book.reading_order() == order

  _ = book.rejoin(split.first, split.second)
  _ = book.cut(tier, at(1230, 770), at(1700, 300))
  expect outlines(book, tier, places: 1) == [slid[1], slid[0], slid[2]]
}
