import manga { Book, Format, Frame, PageId }
import ./helpers { b5, format, new_book, no_warnings, outlines }

test "a new page has one panel, which fills the frame" {
  (book, panel) = new_book()
  expect outlines(book, panel) == ["100,100 900,100 900,1300 100,1300"]
}

test "an inserted page moves the later ones to the other side, and they keep their ids" {
  var book = Book.new(format)
  (first, last) = (book.insert_page(0), book.insert_page(1))
  expect book.list_pages().map(page => (page.id, page.side)) == [(first, :left), (last, :right)]

  middle = book.insert_page(1)
  expect book.list_pages().map(page => (page.id, page.side))
    == [(first, :left), (middle, :right), (last, :left)]
}

test "a book can start on a right page" {
  var book = Book.new(Format { ..format, first_page: :right })
  for at in 0..2 { _ = book.insert_page(at) }
  expect book.list_pages().map(page => page.side) == [:right, :left]
}

test "the frame isn't mirrored on facing pages, and a panel near the binding isn't warned of" {
  var book = Book.new(Format { ..b5, frame: Frame { ..b5.frame, left: 60, right: 1600 } })
  for position in 0..2 { _ = book.insert_page(position) }
  expect book.list_pages().map(page => page.side) == [:left, :right]
  for panel in book.reading_order() {
    expect outlines(book, panel, places: 1) == ["60,170 1600,170 1600,2400 60,2400"]
  }

  expect book.warnings() == no_warnings
}

test "a position or a page that the book doesn't have is refused" {
  var book = Book.new(format)
  expect book.insert_page(each(-1, 1, Int.max_value())) fails :out_of_range
  expect book.panels(PageId { number: 1 }) fails :unknown_page
}

test "a book gives its format back, with every field as it was given" {
  paper = each(format, Format { ..format, height: 1401, first_page: :right })
  expect new_book(paper).0.format() == paper
}

test "a format that makes no sense is refused" {
  expect Book.new(
    each(
      Format { ..format, width: 899 },
      Format { ..format, height: 1299 },
      Format { ..format, width: manga.max_coordinate + 1 },
      Format { ..format, frame: Frame { ..format.frame, left: -1 } },
      Format { ..format, frame: Frame { ..format.frame, top: 1300 } },
      Format { ..format, row_gutter: 0 },
      Format { ..format, column_gutter: -10 },
      Format { ..format, smallest_panel: 2 },
      Format { ..format, smallest_panel: 801 },
      Format { ..format, binding_zone: -1 },
      Format { ..format, binding_zone: 1001 },
    )
  ) fails :bad_format
}

test "a format is accepted at each of its limits" {
  most = manga.max_coordinate
  var book = Book.new(
    each(
      Format { ..format, width: 900, height: 1300 },
      Format { ..format, width: most, height: most },
      Format { ..format, row_gutter: 1, column_gutter: most },
      Format { ..format, row_gutter: most, column_gutter: 1 },
      Format { ..format, smallest_panel: 3 },
      Format { ..format, smallest_panel: 800 },
      Format { ..format, binding_zone: 0 },
      Format { ..format, binding_zone: 1000 },
    )
  )

  _ = book.insert_page(0)
  expect outlines(book, book.reading_order()[0]) == ["100,100 900,100 900,1300 100,1300"]
}

test "the frame may be the whole page, and just as wide as the smallest panel" {
  frame = Frame { left: 0, top: 0, right: 51, bottom: 51 }
  var book =
    Book.new(Format { ..format, width: 51, height: 51, frame, smallest_panel: 51, binding_zone: 5 })
  page = book.insert_page(0)
  expect book.panels(page).size == 1
}
