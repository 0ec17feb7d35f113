import manga { Book, Picture, Warnings }
import ./helpers { at, b5, cut_row, new_book, no_warnings, outlines, speech, tier_page }
import ./save_helpers { b5_numbers, forge, new_chapter, reopened }

test "a save is laid out as the example in SAVE-FORMAT.md is" {
  var (book, panel, _) = tier_page()
  _ = book.add_balloon(panel, speech(900, 500))

  upper = [1, 1, 2, 0, -3_996_720, 0, 800, 0, 1, 3, 900, 500, 240, 380]
  lower = [2, 1, 2, 0, -3_996_720, 0, 800, 1, 0]
  expect book.save() == forge(b5_numbers + [1, 4, 1, 1, 2] + upper + lower + [0])
}

test "a save has the next numbers in order of id, and the pages in reading order" {
  var (book, _) = new_chapter()
  _ = book.insert_page(1)

  cut: List<Int> = [2, -329_400, -3_996_720, 0, 900]
  upper = [1, 1] + cut + [0, 1, 3, 1600, 700, 240, 380]
  lower = [2, 1] + cut + [1, 0]
  pages: List<Int> =
    [4] + [1, 1, 1, 0, 0] + [4, 1, 1, 0, 0] + [2, 2] + upper + lower + [3, 1, 1, 0, 0]
  expect book.save() == forge(b5_numbers + [4, 2, 4, 2, 2] + pages + [1, 2, 3])
}

test "an opened book has the saved one's pages, balloons, warnings and format" {
  var (book, pages) = new_chapter()
  (a, b, c) = (pages[0], pages[1], pages[2])
  expect reopened(book).warnings() == no_warnings

  d = book.insert_page(1)
  opened = reopened(book)
  expect opened.list_pages().map(page => (page.id, page.side))
    == [(a, :left), (d, :right), (b, :left), (c, :right)]
  balloon = opened.panels(b)[0].balloons[0]
  expect balloon.oval == speech(1600, 700)
  expect opened.warnings() == Warnings {
    near_binding: [balloon.id],
    split_pictures: [Picture { right: b, left: c }],
    backward_cuts: [],
  }

  expect opened.format() == b5 and opened.format().height == 2570
}

test "opening decides no cut's first side afresh, and later calls answer alike" {
  var (book, panel, _) = tier_page()
  cut = book.cut(panel, at(600, 770), at(1200, 170)).cut
  _ = book.slide(cut, at(1700, 300))
  var opened = reopened(book)
  expect outlines(opened, panel, places: 1)[0] == "1700,342.4 1700,770 1272.4,770"

  expect opened.slide(cut, at(600, 770)) == book.slide(cut, at(600, 770))
  expect outlines(opened, panel, places: 1)[0] == "1242.4,170 1700,170 1700,770 642.4,770"
  expect outlines(opened, panel, places: 1) == outlines(book, panel, places: 1)
  expect opened.add_balloon(panel, speech(1500, 500)) == book.add_balloon(panel, speech(1500, 500))
  expect opened.insert_page(1) == book.insert_page(1)
  expect opened.save() == book.save()
}

test "what was rejoined or removed before a save stays gone, and its id stays used" {
  var (book, panel) = new_book(b5)
  first = cut_row(edit book, panel, 800)
  second = cut_row(edit book, first.second, 1600)
  _ = book.rejoin(panel, first.second)
  removed = book.add_balloon(panel, speech(900, 500))
  book.remove_balloon(removed)

  var opened = reopened(book)
  expect outlines(opened, panel)[0] == "120,170 1700,170 1700,1570 120,1570"
  expect opened.slide(first.cut, at(0, 800)) fails :unknown_cut
  expect opened.slide(second.cut, at(0, 349)) fails :would_squeeze(_)
  expect opened.slide(second.cut, at(0, 350)) == []
  expect opened.add_balloon(panel, speech(900, 250)) != removed
}

test "a book with no pages opens with no pages" { expect reopened(Book.new(b5)).list_pages() == [] }
