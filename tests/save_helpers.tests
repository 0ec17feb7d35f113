import crc
import manga { Book, PageId, Picture }
import ./helpers { at, b5, speech }

pub const b5_numbers: List<Int> = [1820, 2570, 120, 170, 1700, 2400, 60, 25, 150, 180, 0]

// Makes a save as SAVE-FORMAT.md says to, with none of the library's code.
pub fn forge(numbers: [Int], version: Int = 1) -> List<u8> {
  enveloped(numbers.flat_map(eight_bytes), version)
}

pub fn enveloped(contents: [u8], version: Int) -> List<u8> {
  with_checksum(concat(["MANGASAV", eight_bytes(version), eight_bytes(contents.size), contents]))
}

pub fn with_checksum(bytes: [u8]) -> List<u8> { bytes + crc.crc32(0, bytes).le_bytes() }

fn eight_bytes(number: Int) -> List<u8> { List.filled_by(8, k => u8.wrap(number >> (8 * k))) }

pub fn expect_same_answers(book: Book, other: Book) {
  expect book.format() == other.format() and book.list_pages() == other.list_pages()
  expect book.reading_order() == other.reading_order() and book.warnings() == other.warnings()
  expect book.list_pictures() == other.list_pictures()
  for page in book.list_pages() {
    expect book.panels(page.id) == other.panels(page.id)
    expect book.gutters(page.id) == other.gutters(page.id)
  }
}

// Saves the book and opens it, which has to give the same answers and the same bytes.
pub fn reopened(book: Book) -> Book {
  bytes = book.save()
  opened = Book.open(bytes)
  expect_same_answers(opened, book)
  expect opened.save() == bytes
  opened
}

// Returns a book of pages A, B and C. B and C share a picture, and B has a cut, and a balloon that
// sticks out of its upper panel.
pub fn new_chapter() -> (Book, List<PageId>) {
  var book = Book.new(b5)
  (a, b, c) = (book.insert_page(0), book.insert_page(1), book.insert_page(2))
  book.add_picture(Picture { right: b, left: c })
  split = book.cut(book.panels(b)[0].id, at(0, 900), at(1820, 750))
  _ = book.add_balloon(split.first, speech(1600, 700))
  (book, [a, b, c])
}
