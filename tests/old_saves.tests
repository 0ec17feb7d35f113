// Every later version has to open these files. Never write one again, or change what's expected of
// it. A new version adds a file of its own.

import manga { Balloon, BalloonId, Book, CutId, PageId, PanelId, Picture, Warnings }
import ./helpers { at, b5, cut_row, outlines, speech }
import ./save_helpers { reopened }

// It has cuts of every slope, and a "/" that has slid past the corner that decided its first side.
// A fifth page, and balloon 6 of the first, were undone before it was saved.
const version_1: [u8] = embed "version_1.save"

fn page(number: Int) -> PageId { PageId { number } }
fn panel(on: Int, number: Int) -> PanelId { PanelId { page: page(on), number } }
fn balloon(on: Int, number: Int) -> BalloonId { BalloonId { page: page(on), number } }

test "a save of version 1 opens as the book that it was" {
  book = reopened(Book.open(version_1))
  expect book.format() == b5
  expect book.list_pages().map(place => place.id) == [1, 4, 2, 3].map(page)
  expect book.reading_order().map(id => (id.page.number, id.number))
    == [(1, 1), (1, 3), (1, 2), (1, 4), (4, 1), (2, 1), (2, 2), (3, 1)]

  expect outlines(book, panel(1, 1), places: 1) == [
    "1700,342.4 1700,770 1272.4,770",
    "120,170 1700,170 1700,257.6 1187.6,770 120,770",
    "912.5,830 1700,830 1700,2400 912.5,2400",
    "120,830 887.5,830 887.5,2400 120,2400",
  ]

  expect outlines(book, panel(2, 1))
    == ["120,170 1700,170 1700,730 120,860", "1700,790 1700,2400 120,2400 120,920"]
  expect book.gutters(page(1)).map(gutter => (gutter.cut.number, gutter.through))
    == [(3, at(1700, 300)), (2, at(0, 800)), (4, at(900, 0))]

  expect book.panels(page(1))[3].balloons
    == [Balloon { id: balloon(1, 5), oval: speech(500, 1500) }]
  expect book.panels(page(2))[0].balloons
    == [Balloon { id: balloon(2, 3), oval: speech(1600, 700) }]
  expect book.warnings() == Warnings {
    near_binding: [balloon(2, 3)],
    split_pictures: [Picture { right: page(2), left: page(3) }],
    backward_cuts: [CutId { page: page(1), number: 3 }],
  }
}

test "a book that goes back to a save of version 1 passes over the ids that were undone" {
  var book = Book.new(b5)
  expect book.go_back(version_1) == [1, 4, 2, 3].map(page)
  expect book.insert_page(0) == page(6)
  expect cut_row(edit book, panel(1, 4), 2000).cut == CutId { page: page(1), number: 7 }
}
