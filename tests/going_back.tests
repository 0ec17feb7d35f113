import manga { Balloon, Book, Format, Oval, Picture, Warnings }
import ./helpers { at, b5, cut_row, halved_page, new_book, no_warnings, outlines, speech }
import ./save_helpers { expect_same_answers, new_chapter, reopened }

test "going back undoes an inserted page, and then redoes it" {
  var (book, pages) = new_chapter()
  (b, c, earlier) = (pages[1], pages[2], book.save())
  d = book.insert_page(1)
  (later, warnings) = (book.save(), book.warnings())

  expect book.go_back(earlier) == [b, c]
  expect book.warnings() == no_warnings
  expect book.panels(d) fails :unknown_page
  expect book.go_back(earlier) == []

  expect book.go_back(later) == [d, b, c]
  expect book.warnings() == warnings
  expect warnings.near_binding.size == 1 and warnings.split_pictures.size == 1
  expect book.save() == later
}

test "going back returns a pushed balloon to where it was" {
  var (book, panel, cut) = halved_page()
  _ = book.insert_page(1)
  balloon = book.add_balloon(panel, speech(900, 900))
  bytes = book.save()
  expect book.slide(cut, at(0, 700)) == [balloon]
  expect book.panels(panel.page)[0].balloons[0].oval == speech(900, 480)

  expect book.go_back(bytes) == [panel.page]
  expect outlines(book, panel)[0] == "120,170 1700,170 1700,1170 120,1170"
  expect book.panels(panel.page)[0].balloons == [Balloon { id: balloon, oval: speech(900, 900) }]
}

test "no id is given out again, though its page goes, is saved over and returns" {
  var (book, first) = new_book(b5)
  without_page = book.save()
  page = book.insert_page(1)
  with_page = book.save()
  panel = book.panels(page)[0].id
  split = cut_row(edit book, panel, 1200)
  balloon = book.add_balloon(panel, speech(900, 900))
  expect book.go_back(without_page) == []

  var opened = reopened(book)
  another = opened.insert_page(1)
  expect another != page
  expect opened.go_back(with_page) == [page]
  expect opened.panels(page).map(blank => (blank.id, blank.balloons.size)) == [(panel, 0)]

  new_split = cut_row(edit opened, panel, 1200)
  expect new_split.cut != split.cut and new_split.second != split.second
  expect opened.add_balloon(panel, speech(900, 900)) != balloon
  expect not [first.page, page, another].has(opened.insert_page(0))

  expect opened.slide(split.cut, at(0, 1000)) fails :unknown_cut
  expect opened.add_balloon(split.second, speech(900, 1500)) fails :unknown_panel
  expect opened.remove_balloon(balloon) fails :unknown_balloon
}

test "ids that only the saved book gave out aren't given out again" {
  var (book, panel) = new_book(b5)
  start = book.save()
  page = book.insert_page(1)
  balloon = book.add_balloon(panel, speech(900, 900))
  _ = book.go_back(start)

  var behind = Book.open(start)
  expect behind.go_back(book.save()) == []
  expect behind.insert_page(1) != page
  expect behind.add_balloon(panel, speech(900, 900)) != balloon
}

test "going back to a book with no pages empties this one" {
  var book = new_chapter().0
  expect book.go_back(Book.new(b5).save()) == []
  expect_same_answers(book, Book.new(b5))
}

test "a save of another format is refused" {
  var book = new_book(
    each(
      Format { ..b5, row_gutter: 61 },
      Format { ..b5, height: 2571 },
      Format { ..b5, binding_zone: 0 },
      Format { ..b5, first_page: :right },
    )
  ).0

  before = book.save()
  expect book.go_back(Book.new(b5).save()) fails :other_format
  expect book.save() == before
}

test "a save of another book is accepted, if it has the same format" {
  var (book, panel) = new_book(b5)
  (other, pages) = new_chapter()
  expect pages[0] == panel.page
  expect book.go_back(other.save()) == pages[1..]
  expect_same_answers(book, other)
}

test "a page that reads back as it did isn't listed, whatever else has happened" {
  var (book, pages) = new_chapter()
  bytes = book.save()
  _ = (book.insert_page(0), book.insert_page(0))
  picture = Picture { right: pages[1], left: pages[2] }
  book.remove_picture(picture)
  book.add_picture(picture)
  panel = book.panels(pages[0])[0].id
  book.remove_balloon(book.add_balloon(panel, speech(900, 900)))
  _ = book.rejoin(panel, cut_row(edit book, panel, 800).second)
  expect book.go_back(bytes) == []
}

test "a page is listed if just a balloon's size or a gutter's point differs" {
  var (book, pages) = new_chapter()
  (page, bytes) = (pages[1], book.save())
  (panels, gutter) = (book.panels(page), book.gutters(page)[0])

  balloon = panels[0].balloons[0]
  book.place_balloon(balloon.id, Oval { ..balloon.oval, width: 241 })
  expect book.go_back(bytes) == [page]

  _ = book.slide(gutter.cut, at(1820, 750))
  expect book.panels(page) == panels
  expect book.go_back(bytes) == [page]
}

test "going back lists the pages of each picture that it adds or takes away, if they're there" {
  var book = Book.new(b5)
  (a, b, c) = (book.insert_page(0), book.insert_page(1), book.insert_page(2))
  (ab, bc) = (Picture { right: a, left: b }, Picture { right: b, left: c })
  without = book.save()
  book.add_picture(bc)
  with_one = book.save()

  expect book.go_back(without) == [b, c] and book.list_pictures() == []
  expect book.go_back(with_one) == [b, c] and book.list_pictures() == [bc]
  expect book.go_back(with_one) == []

  book.add_picture(ab)
  expect book.list_pictures() == [bc, ab] and reopened(book).list_pictures() == [bc, ab]
  expect book.go_back(with_one) == [a, b]

  d = book.insert_page(3)
  book.add_picture(Picture { right: c, left: d })
  expect book.go_back(with_one) == [c]
}

test "pages whose pictures change are listed once each, in reading order" {
  var (book, pages) = new_chapter()
  bytes = book.save()
  book.remove_picture(Picture { right: pages[1], left: pages[2] })
  book.add_picture(Picture { right: pages[2], left: pages[1] })
  expect book.go_back(bytes) == pages[1..]

  book.add_picture(Picture { right: pages[2], left: pages[0] })
  _ = book.add_balloon(book.panels(pages[2])[0].id, speech(900, 900))
  expect book.go_back(bytes) == [pages[0], pages[2]]
}

test "going back doesn't list a page that keeps its side, though its picture is split or mended" {
  var book = Book.new(b5)
  (_, b, c) = (book.insert_page(0), book.insert_page(1), book.insert_page(2))
  picture = Picture { right: b, left: c }
  book.add_picture(picture)
  facing = book.save()
  (d, e) = (book.insert_page(2), book.insert_page(3))
  parted = book.save()

  expect book.go_back(facing) == [] and book.warnings() == no_warnings
  expect book.go_back(parted) == [d, e]
  expect book.warnings() == Warnings { ..no_warnings, split_pictures: [picture] }
}

test "going back restores the order of the pictures, and lists no page for that" {
  var (book, pages) = new_chapter()
  book.add_picture(Picture { right: pages[0], left: pages[1] })
  (bytes, pictures) = (book.save(), book.list_pictures())
  book.remove_picture(pictures[0])
  book.add_picture(pictures[0])
  expect book.go_back(bytes) == [] and book.list_pictures() == pictures
}

test "200 pages open, and go back, with the same panels in the same order" {
  var book = Book.new(b5)
  for position in 0..200 {
    var panel = book.panels(book.insert_page(position))[0].id
    for y in [900, 1650, 2400] {
      tier = panel
      if y < 2400 {
        panel = book.cut(tier, at(0, y + 20), at(1820, y - 20)).second
      }

      halves = book.cut(tier, at(890, y - 700), at(930, y))
      for above in [200, 500] {
        _ = book.add_balloon(halves.first, speech(1300, y - above))
        _ = book.add_balloon(halves.second, speech(500, y - above))
      }
    }
  }

  expect reopened(book).reading_order().size == 1200
  var empty = Book.new(b5)
  expect empty.go_back(book.save()) == book.list_pages().map(page => page.id)
  expect_same_answers(empty, book)
}
