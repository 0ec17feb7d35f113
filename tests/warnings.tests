import manga { Book, Format, Oval, PageId, Picture }
import ./helpers { at, cut_column, format, new_book, oval }

fn book_of(count: Int, first_page: manga.PageSide) -> (Book, List<PageId>) {
  var book = Book.new(Format { ..format, first_page }), pages = List<PageId>()
  for position in 0..count { pages.push(book.insert_page(position)) }
  (book, pages)
}

test "the binding is at a left page's right edge, until an inserted page turns it over" {
  var (book, panel) = new_book()
  on_right = book.add_balloon(panel, oval(801, 300))
  on_left = book.add_balloon(panel, oval(199, 300))
  expect book.warnings().near_binding == [on_right]

  _ = book.insert_page(1)
  expect book.warnings().near_binding == [on_right]

  _ = book.insert_page(0)
  expect book.warnings().near_binding == [on_left]
}

test "a balloon that only touches the binding zone isn't warned of" {
  var (book, panel) = new_book()
  for x in [200, 800] {
    _ = book.add_balloon(panel, Oval { centre: at(x, 300), width: 100, height: 900 })
  }

  expect book.warnings().near_binding.is_empty()
  _ = book.insert_page(0)
  expect book.warnings().near_binding.is_empty()
}

test "a slide can push a balloon toward the binding" {
  var (book, panel) = new_book()
  split = cut_column(edit book, panel, 300)
  id = book.add_balloon(panel, oval(500, 300))
  expect book.warnings().near_binding.is_empty()

  _ = book.slide(split.cut, at(780, 0))
  expect book.warnings().near_binding == [id]
}

test "one page before a picture splits it, and a second mends it" {
  var (book, pages) = book_of(3, :left)
  picture = Picture { right: pages[1], left: pages[2] }
  book.add_picture(picture)
  book.add_picture(picture)
  expect book.warnings().split_pictures.is_empty()

  _ = book.insert_page(0)
  expect book.warnings().split_pictures == [picture]

  _ = book.insert_page(2)
  expect book.warnings().split_pictures.is_empty()
}

test "two pages between a picture's halves split it, though each keeps its side" {
  var (book, pages) = book_of(2, :right)
  picture = Picture { right: pages[0], left: pages[1] }
  book.add_picture(picture)
  expect book.warnings().split_pictures.is_empty()

  for _ in 0..2 { _ = book.insert_page(1) }
  expect book.warnings().split_pictures == [picture]

  book.remove_picture(picture)
  expect book.warnings().split_pictures.is_empty()
  expect book.remove_picture(picture) fails :unknown_picture
}

test "a picture whose halves are the wrong way round is warned of" {
  var (book, pages) = book_of(2, :right)
  picture = Picture { right: pages[1], left: pages[0] }
  book.add_picture(picture)
  expect book.warnings().split_pictures == [picture]
}

test "pictures are listed once each, in the order that they were added" {
  var (book, pages) = book_of(4, :right)
  pictures = [2, 0, 1].map(k => Picture { right: pages[k], left: pages[k + 1] })
  for picture in pictures { book.add_picture(picture) }
  book.add_picture(pictures[0])
  expect book.list_pictures() == pictures

  book.remove_picture(pictures[0])
  book.add_picture(pictures[0])
  expect book.list_pictures() == [pictures[1], pictures[2], pictures[0]]
}

test "a picture needs two of the book's pages" {
  var (book, pages) = book_of(1, :right)
  expect book.add_picture(Picture { right: pages[0], left: pages[0] }) fails :same_page
  expect book.add_picture(Picture {
    right: pages[0],
    left: PageId { number: 2 },
  }) fails :unknown_page
}
