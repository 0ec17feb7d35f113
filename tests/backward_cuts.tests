// The warning of cuts whose other side would be read first, if they were drawn afresh.

import manga { Book, Warnings }
import ./helpers {
  at, b5, cut_column, cut_row, halved_page, new_book, no_warnings, outlines, tier_page,
}
import ./save_helpers { reopened }

test "two columns that are read from the left are warned of, until they're turned or cut afresh" {
  var (book, panel) = new_book(b5)
  split = cut_row(edit book, panel, 1200)
  (from, to) = (at(900, 2400), at(901, 170))
  _ = book.turn(split.cut, from, to)
  expect outlines(book, panel)[0].starts_with("120,170 ")
  expect book.warnings().backward_cuts == [split.cut]
  expect reopened(book).warnings().backward_cuts == [split.cut]

  _ = book.turn(split.cut, at(0, 1300), at(1820, 1100))
  expect book.warnings().backward_cuts == []
  _ = book.turn(split.cut, from, to)
  expect book.warnings().backward_cuts == [split.cut]

  _ = book.cut(book.rejoin(split.first, split.second), from, to)
  expect outlines(book, panel)[0].contains("1700,170")
  expect book.warnings().backward_cuts == []
}

test "tiers that are read from the bottom are warned of page by page, and can't turn to level" {
  var book = Book.new(b5)
  (a, b) = (book.insert_page(0), book.insert_page(1))
  cuts = [b, a].map(page => {
    split = cut_column(edit book, book.panels(page)[0].id, 900)
    _ = book.turn(split.cut, at(0, 1300), at(1820, 1100))
    expect outlines(book, split.first)[0].contains("120,2400")
    split.cut
  })

  expect book.warnings().backward_cuts == cuts.reversed()
  for cut in cuts {
    expect book.turn(cut, at(120, 1200), at(1700, 1200)) fails :backward_turn
  }
}

test "a cut is warned of once it slides past the top right corner, or onto it at 45 degrees" {
  var (book, panel, _) = tier_page()
  cut = book.cut(panel, at(600, 770), at(1200, 170)).cut
  expect book.warnings().backward_cuts == []

  for through in [at(1700, 300), at(1700, 170)] {
    _ = book.slide(cut, through)
    expect book.warnings().backward_cuts == [cut]
  }

  _ = book.slide(cut, at(1699, 170))
  expect book.warnings().backward_cuts == []
}

test "a cut is warned of when another's gutter takes the top right corner across it" {
  var (book, panel) = new_book(b5)
  outer = cut_row(edit book, panel, 1200)
  inner = book.cut(outer.second, at(600, 2400), at(1700, 1400))
  expect book.warnings().backward_cuts == []

  // The corner is 30 below the outer cut, and a tie goes to the upper half.
  (y, is_warned) = each((1370, false), (1371, true), (1500, true))
  _ = book.slide(outer.cut, at(0, y))
  expect book.warnings().backward_cuts == if is_warned { [inner.cut] } else { [] }
}

test "a page's cuts are warned of in the order of its gutters, and not as they were made" {
  var (book, panel, outer) = halved_page()
  _ = book.turn(outer, at(900, 2400), at(901, 170))
  inner = book.cut(panel, at(900, 1200), at(120, 1201)).cut
  _ = book.turn(inner, at(500, 2400), at(501, 170))
  expect book.warnings().backward_cuts == [inner, outer]
}

test "going back to a save in which a cut was read backwards warns of it again" {
  var (book, panel, cut) = halved_page()
  _ = book.turn(cut, at(900, 2400), at(901, 170))
  bytes = book.save()
  _ = book.turn(cut, at(0, 1300), at(1820, 1100))
  expect book.warnings() == no_warnings

  expect book.go_back(bytes) == [panel.page]
  expect book.warnings() == Warnings { ..no_warnings, backward_cuts: [cut] }
}
