// A book as the numbers of a save, which SAVE-FORMAT.md describes.

part of manga

spec fn Book.is_saved_in(self, bytes: [u8]) -> Bool {
  any contents: List<Int> { envelope.holds(bytes, contents) and @is_saved_as(contents) }
}

spec fn Book.is_saved_as(self, contents: [Int]) -> Bool {
  opaque

  any numbers: List<Int> { @is_saved_with(numbers, contents) }
}

spec fn Book.is_saved_with(self, next_numbers: List<Int>, contents: [Int]) -> Bool {
  @has_next_numbers(next_numbers)
    and contents
      == format_numbers(@format())
        + counted(next_numbers)
        + pages_numbers(@pages)
        + pictures_numbers(@pictures)
}

fn Book.contents(self) -> List<Int> {
  claim @is_saved_as(result)

  var out = List<Int>()
  next_numbers = @next_numbers()
  put_format(edit out, @format())
  put_next_numbers(edit out, next_numbers)
  put_pages(edit out, @pages)
  put_pictures(edit out, @pictures)
  out
}

fn read_book(contents: [Int]) -> Book fails Refusal {
  claim every book: Book {
    if book.is_saved_as(contents) { succeeds and result == book }
  }

  var input = Reader { rest: contents }
  format = read_format(edit input)
  prove every book: Book {
    if book.is_saved_as(contents) {
      format == book.format() and any numbers: List<Int> {
        book.has_next_numbers(numbers)
          and every number in numbers { number >= blank_next_number }
          and input.rest
            == counted(numbers) + pages_numbers(book.pages) + pictures_numbers(book.pictures)
      }
    }
  }

  sheet = format.sheet() else fail :damaged
  next_numbers = read_next_numbers(edit input)
  prove every book: Book {
    if book.is_saved_as(contents) {
      (sheet, format.first_page) == (book.sheet, book.first_page)
        and book.has_next_numbers(next_numbers)
        and input.rest == pages_numbers(book.pages) + pictures_numbers(book.pictures)
    }
  }

  pages = read_pages(edit input, next_numbers, sheet)
  prove every book: Book {
    if book.is_saved_as(contents) {
      pages == book.pages and input.rest == pictures_numbers(book.pictures)
    }
  }

  pictures = read_pictures(edit input)
  prove every book: Book {
    if book.is_saved_as(contents) { pictures == book.pictures and input.rest.is_empty() }
  }

  if not input.rest.is_empty() { fail :damaged }

  page_ids = distinct_ids(pages) else fail :damaged
  if not are_distinct_pairs(pictures, page_ids) { fail :damaged }
  reserved = reserved_beside(pages, next_numbers)
  prove every book: Book {
    if book.is_saved_as(contents) { reserved == book.reserved }
  }

  Book { sheet, first_page: format.first_page, pages, pictures, reserved }
}

fn distinct_ids(pages: [Page]) -> Set<PageId>? {
  claim (result is not none) == every j in 0..pages.size {
    every i in 0..j { pages[i].id != pages[j].id }
  }

  claim if result is some(found) {
    every id: PageId {
      found.has(id) == any each_page in pages { each_page.id == id }
    }
  }

  var seen = Set<PageId>()
  for each_page in pages {
    if not seen.add(each_page.id) { return none }
  }

  seen
}

fn are_distinct_pairs(pictures: [Picture], page_ids: Set<PageId>) -> Bool {
  claim result == every j, picture in pictures {
    picture.right != picture.left
      and page_ids.has(picture.right)
      and page_ids.has(picture.left)
      and every i in 0..j { pictures[i] != picture }
  }

  var seen = Set<Picture>()
  for picture in pictures {
    Picture { right, left } = picture
    if right == left or not page_ids.has(right) or not page_ids.has(left) { return false }
    if not seen.add(picture) { return false }
  }

  true
}

spec fn format_numbers(format: Format) -> [Int] {
  Frame { left, top, right, bottom } = format.frame
  [format.width, format.height, left, top, right, bottom]
    + [format.row_gutter, format.column_gutter, format.smallest_panel, format.binding_zone]
    + [if format.first_page == :left { 0 } else { 1 }]
}

fn put_format(edit out: List<Int>, format: Format) {
  claim out == old out + format_numbers(format)

  Frame { left, top, right, bottom } = format.frame
  out.extend([format.width, format.height, left, top, right, bottom])
  out.extend([format.row_gutter, format.column_gutter, format.smallest_panel, format.binding_zone])
  out.push(if format.first_page == :left { 0 } else { 1 })
}

fn read_format(edit input: Reader) -> Format fails Refusal {
  claim every format: Format {
    if format_numbers(format).is_prefix_of(old input.rest) {
      succeeds and result == format and old input.rest == format_numbers(format) + input.rest
    }
  }

  Format {
    width: input.number(),
    height: input.number(),
    frame: Frame {
      left: input.number(),
      top: input.number(),
      right: input.number(),
      bottom: input.number(),
    },
    row_gutter: input.number(),
    column_gutter: input.number(),
    smallest_panel: input.number(),
    binding_zone: input.number(),
    first_page: if input.flag() { :right } else { :left },
  }
}

spec fn counted(numbers: [Int]) -> [Int] { [numbers.size] + numbers }

fn put_next_numbers(edit out: List<Int>, numbers: [Int]) {
  claim out == old out + counted(numbers)

  out.push(numbers.size)
  out.extend(numbers)
}

fn read_next_numbers(edit input: Reader) -> List<Int> fails Refusal {
  claim if succeeds {
    every number in result { number >= blank_next_number }
  }

  claim every numbers: List<Int> {
    if counted(numbers).is_prefix_of(old input.rest)
        and every number in numbers { number >= blank_next_number } {
      succeeds and result == numbers and old input.rest == counted(numbers) + input.rest
    }
  }

  count = input.count()
  var found = List<Int>()
  for at in 0..count {
    invariant found.size == at and old input.rest == [count] + found + input.rest

    found.push(input.number())
  }

  if found.any(number => number < blank_next_number) { fail :damaged }
  found
}

spec fn pictures_numbers(pictures: [Picture]) -> [Int] {
  [pictures.size] + pictures.flat_map(picture_numbers)
}

spec fn picture_numbers(picture: Picture) -> [Int] { [picture.right.number, picture.left.number] }

fn put_pictures(edit out: List<Int>, pictures: [Picture]) {
  claim out == old out + pictures_numbers(pictures)

  out.push(pictures.size)
  for picture in pictures { out.extend([picture.right.number, picture.left.number]) }
}

fn read_pictures(edit input: Reader) -> List<Picture> fails Refusal {
  claim every pictures: List<Picture> {
    if pictures_numbers(pictures).is_prefix_of(old input.rest) {
      succeeds and result == pictures and old input.rest == pictures_numbers(pictures) + input.rest
    }
  }

  count = input.count()
  var found = List<Picture>()
  for at in 0..count {
    invariant every pictures: List<Picture> {
      if pictures_numbers(pictures).is_prefix_of(old input.rest) {
        count == pictures.size
          and found == pictures[..at]
          and old input.rest == [count] + pictures[..at].flat_map(picture_numbers) + input.rest
      }
    }

    found.push(read_picture(edit input))
  }

  found
}

fn read_picture(edit input: Reader) -> Picture fails Refusal {
  claim every picture: Picture {
    if picture_numbers(picture).is_prefix_of(old input.rest) {
      succeeds and result == picture and old input.rest == picture_numbers(picture) + input.rest
    }
  }

  Picture { right: PageId { number: input.number() }, left: PageId { number: input.number() } }
}
