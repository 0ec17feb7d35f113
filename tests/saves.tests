import manga { Book }
import ./helpers { at, b5, new_book }
import ./save_helpers { b5_numbers, forge, new_chapter, speech }

test "a save is laid out as the example in SAVE-FORMAT.md is" {
  var (book, panel) = new_book(b5)
  _ = book.cut(panel, at(0, 800), at(1820, 800))
  _ = book.add_balloon(panel, speech(900, 500))

  upper = [1, 1, 2, 0, -3_996_720, 0, 800, 0, 1, 3, 900, 500, 240, 380]
  lower = [2, 1, 2, 0, -3_996_720, 0, 800, 1, 0]
  expect book.save() == forge(b5_numbers + [1, 4, 1, 1, 2] + upper + lower + [0])
}

test "a save has the next numbers in order of id, and the pages in reading order" {
  var (book, _) = new_chapter()
  _ = book.insert_page(1)

  cut: List<Int> = [2, -329_400, -3_996_720, 0, 900]
  upper = [1, 1] + cut + [0, 1, 3, 1600, 700, 240, 380]
  lower = [2, 1] + cut + [1, 0]
  pages: List<Int> =
    [4] + [1, 1, 1, 0, 0] + [4, 1, 1, 0, 0] + [2, 2] + upper + lower + [3, 1, 1, 0, 0]
  expect book.save() == forge(b5_numbers + [4, 2, 4, 2, 2] + pages + [1, 2, 3])
}
