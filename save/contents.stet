// A book as the numbers of a save, which SAVE-FORMAT.md describes.

part of manga

fn Book.contents(self) -> List<Int> {
  var out = List<Int>()
  put_format(edit out, @format())
  put_next_numbers(edit out, @next_numbers())
  put_pages(edit out, @pages)
  put_pictures(edit out, @pictures)
  out
}

fn put_format(edit out: List<Int>, format: Format) {
  Frame { left, top, right, bottom } = format.frame
  out.extend([format.width, format.height, left, top, right, bottom])
  out.extend([format.row_gutter, format.column_gutter, format.smallest_panel, format.binding_zone])
  out.push(if format.first_page == :left { 0 } else { 1 })
}

fn put_next_numbers(edit out: List<Int>, numbers: [Int]) {
  out.push(numbers.size)
  out.extend(numbers)
}

fn put_pictures(edit out: List<Int>, pictures: [Picture]) {
  out.push(pictures.size)
  for picture in pictures { out.extend([picture.right.number, picture.left.number]) }
}
