// A book as the numbers of a save, which SAVE-FORMAT.md describes.

part of manga

fn Book.contents(self) -> List<Int> {
  var out = List<Int>()
  put_format(edit out, @format())
  put_next_numbers(edit out, @next_numbers())
  put_pages(edit out, @pages)
  put_pictures(edit out, @pictures)
  out
}

fn read_book(contents: [Int]) -> Book fails Refusal {
  var input = Reader { rest: contents }
  format = read_format(edit input)
  sheet = format.sheet() else fail :damaged
  next_numbers = read_next_numbers(edit input)
  pages = read_pages(edit input, next_numbers, sheet)
  pictures = read_pictures(edit input)
  if not input.rest.is_empty() { fail :damaged }

  page_ids = distinct_ids(pages) else fail :damaged
  if not are_distinct_pairs(pictures, page_ids) { fail :damaged }
  reserved = reserved_beside(pages, next_numbers)
  Book { sheet, first_page: format.first_page, pages, pictures, reserved }
}

fn distinct_ids(pages: [Page]) -> Set<PageId>? {
  claim (result is not none) == every j in 0..pages.size {
    every i in 0..j { pages[i].id != pages[j].id }
  }

  claim if result is some(found) {
    every id: PageId {
      found.has(id) == any each_page in pages { each_page.id == id }
    }
  }

  var seen = Set<PageId>()
  for each_page in pages {
    if not seen.add(each_page.id) { return none }
  }

  seen
}

fn are_distinct_pairs(pictures: [Picture], page_ids: Set<PageId>) -> Bool {
  claim result == every j, picture in pictures {
    picture.right != picture.left
      and page_ids.has(picture.right)
      and page_ids.has(picture.left)
      and every i in 0..j { pictures[i] != picture }
  }

  var seen = Set<Picture>()
  for picture in pictures {
    Picture { right, left } = picture
    if right == left or not page_ids.has(right) or not page_ids.has(left) { return false }
    if not seen.add(picture) { return false }
  }

  true
}

fn put_format(edit out: List<Int>, format: Format) {
  Frame { left, top, right, bottom } = format.frame
  out.extend([format.width, format.height, left, top, right, bottom])
  out.extend([format.row_gutter, format.column_gutter, format.smallest_panel, format.binding_zone])
  out.push(if format.first_page == :left { 0 } else { 1 })
}

fn read_format(edit input: Reader) -> Format fails Refusal {
  Format {
    width: input.number(),
    height: input.number(),
    frame: Frame {
      left: input.number(),
      top: input.number(),
      right: input.number(),
      bottom: input.number(),
    },
    row_gutter: input.number(),
    column_gutter: input.number(),
    smallest_panel: input.number(),
    binding_zone: input.number(),
    first_page: if input.flag() { :right } else { :left },
  }
}

fn put_next_numbers(edit out: List<Int>, numbers: [Int]) {
  out.push(numbers.size)
  out.extend(numbers)
}

fn read_next_numbers(edit input: Reader) -> List<Int> fails Refusal {
  claim if succeeds {
    every number in result { number >= blank_next_number }
  }

  var found = List<Int>()
  for _ in 0..input.count() { found.push(input.number()) }
  if found.any(number => number < blank_next_number) { fail :damaged }
  found
}

fn put_pictures(edit out: List<Int>, pictures: [Picture]) {
  out.push(pictures.size)
  for picture in pictures { out.extend([picture.right.number, picture.left.number]) }
}

fn read_pictures(edit input: Reader) -> List<Picture> fails Refusal {
  var found = List<Picture>()
  for _ in 0..input.count() { found.push(read_picture(edit input)) }
  found
}

fn read_picture(edit input: Reader) -> Picture fails Refusal {
  Picture { right: PageId { number: input.number() }, left: PageId { number: input.number() } }
}
