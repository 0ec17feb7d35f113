import manga { Book, Refusal }
import ./helpers { cut_row, oval, speech }
import ./save_helpers { b5_numbers, enveloped, forge, new_chapter, reopened, with_checksum }

// The parts of a save, as SAVE-FORMAT.md lists them. They start out as those of `chapter()`.
data Forgery {
  format: List<Int> = b5_numbers,
  next_numbers: List<Int> = [2, 4, 2, 2],
  page_ids: List<Int> = [1, 4, 2, 3],
  // These are on the third page. The others are blank.
  panels: List<Panel> = [
    Panel { number: 1, borders: [slant(0)], balloons: [[3, 1600, 700, 240, 380]] },
    Panel { number: 2, borders: [slant(1)] },
  ],
  pictures: List<List<Int>> = [[2, 3]],
}

data Panel { number: Int, borders: List<List<Int>> = [], balloons: List<List<Int>> = [] }

fn slant(side: Int) -> List<Int> { [2, -329_400, -3_996_720, 0, 900, side] }
fn level(number: Int, y: Int, side: Int) -> List<Int> { [number, 0, -4_000_000, 0, y, side] }

fn counted(items: [List<Int>]) -> List<Int> { [items.size] + items.flat_map(item => item) }

fn Forgery.numbers(self) -> List<Int> {
  pages = List.filled_by(@page_ids.size, place => {
    panels: List<Panel> = if place == 2 { @panels } else { [Panel { number: 1 }] }
    [@page_ids[place]] + counted(panels.map(Panel.numbers))
  })

  @format + [@next_numbers.size] + @next_numbers + counted(pages) + counted(@pictures)
}

fn Panel.numbers(self) -> List<Int> { [@number] + counted(@borders) + counted(@balloons) }

fn Forgery.bytes(self) -> List<u8> { forge(@numbers()) }

// Gives the third page a panel for each list of borders, and ids to spare.
fn laid_out(paths: [List<List<Int>>]) -> Forgery {
  panels = List.filled_by(paths.size, k => Panel { number: k + 1, borders: paths[k] })
  Forgery { next_numbers: [2, 10, 2, 2], panels }
}

fn chapter() -> Book {
  var book = new_chapter().0
  _ = book.insert_page(1)
  book
}

fn expect_refused(bytes: [u8], reason: Refusal = :damaged) {
  var book = chapter()
  expect_refused_by(edit book, bytes, reason)
}

fn expect_refused_by(edit book: Book, bytes: [u8], reason: Refusal) {
  expect Book.open(bytes) fails why and why == reason

  before = book.save()
  expect book.go_back(bytes) fails its_reason and its_reason == reason
  expect book.save() == before
}

// Otherwise the tests below could be refused for a slip of their own.
test "a forgery that changes nothing is the chapter's save" {
  expect Forgery {}.bytes() == chapter().save()
}

test "bytes that aren't a save are damaged" {
  expect_refused("A chapter's script, which is longer than any save's header.")
  expect_refused(List.filled(1000, u8(0)))
  bytes = chapter().save()
  expect_refused(with_checksum(concat(["MANGASAW", bytes[8..bytes.size - 4]])))
}

test "a save that's cut short, or has a byte added, is damaged" {
  bytes = chapter().save()
  for size in 0..bytes.size { expect_refused(bytes[..size]) }
  expect_refused(bytes + [0])
  expect_refused(with_checksum(bytes))
}

test "a save that has any one byte changed is damaged, whatever its version" {
  set_time_limit(120s)
  var bytes = forge(Forgery {}.numbers(), version: each(1, 2)), book = chapter()
  for place in 0..bytes.size {
    was = bytes[place]
    for change in 1..=255 {
      bytes[place] = was ^ u8(change)
      expect_refused_by(edit book, bytes, :damaged)
    }

    bytes[place] = was
  }
}

test "an intact save of a later version has its own reason, whatever it holds" {
  version = each(2, Int.max_value())
  expect_refused(forge(Forgery {}.numbers(), version), :later_version)
  expect_refused(enveloped("odd", version), :later_version)
}

test "a version below the first is damage" {
  expect_refused(forge(Forgery {}.numbers(), version: each(0, -1, Int.min_value())))
}

test "intact contents with too few or too many numbers are damaged" {
  numbers = Forgery {}.numbers()
  for size in 0..numbers.size { expect_refused(forge(numbers[..size])) }
  expect_refused(forge(numbers + [0]))
  bytes = forge(numbers)
  expect_refused(enveloped(bytes[24..bytes.size - 4] + [0], 1))
}

test "a save that claims a billion of anything is damaged" {
  var numbers = Forgery {}.numbers()

  // These count the next numbers, the pages, a page's panels, a panel's borders and balloons, and
  // the pictures.
  (place, count) = each((11, 4), (16, 4), (18, 1), (20, 0), (21, 0), (numbers.size - 3, 1))
  expect numbers[place] == count
  numbers[place] = each(1_000_000_000, Int.max_value(), -1)
  expect_refused(forge(numbers))
}

test "a forged format is held to a new book's limits" {
  var forgery = Forgery {}
  (place, number) = each((0, 1699), (1, 1_000_001), (2, -1), (6, 0), (8, 2), (9, 1821), (10, 2))
  forgery.format[place] = number
  expect_refused(forgery.bytes())
}

test "a balloon whose centre is outside its panel isn't pushed back in" {
  var forgery = Forgery {}
  (x, y) = each((1600, 1200), (1600, 750), (1701, 700))
  forgery.panels[0].balloons = [[3, x, y, 240, 380]]
  expect_refused(forgery.bytes())
}

test "a forged panel is squeezed away just where a slide would squeeze it" {
  var forgery = Forgery {}
  forgery.panels[0].balloons = []
  for edit panel in forgery.panels { panel.borders[0][4] = 100 }
  expect_refused(forgery.bytes())

  expect_refused(laid_out([[level(2, 349, 0)], [level(2, 349, 1)]]).bytes())
  _ = Book.open(laid_out([[level(2, 350, 0)], [level(2, 350, 1)]]).bytes())
}

test "panels that overlap, leave a hole or are out of order are damage" {
  (upper, lower) = (level(2, 800, 0), level(2, 800, 1))
  (middle, bottom) = (level(3, 1600, 0), level(3, 1600, 1))
  _ = Book.open(laid_out([[upper], [lower, middle], [lower, bottom]]).bytes())

  overlapping: List<List<List<List<Int>>>> = [
    [[], []],
    [[upper], []],
    [[upper], [upper], [lower]],
    [[upper], [level(2, 700, 1)]],
    [[upper], [middle], [bottom]],
  ]

  with_holes: List<List<List<List<Int>>>> = [
    [],
    [[upper]],
    [[lower]],
    [[upper], [level(2, 900, 1)]],
    [[upper], [lower, middle]],
    [[upper], [lower, bottom]],
  ]

  for paths in overlapping + with_holes { expect_refused(laid_out(paths).bytes()) }
  expect_refused(laid_out([[lower], [upper]]).bytes())
  expect_refused(laid_out([[upper], [lower, bottom], [lower, middle]]).bytes())
}

fn cut_through_the_middle(a: Int, b: Int) -> List<u8> {
  laid_out([[[2, a, b, 900, 1200, 0]], [[2, a, b, 900, 1200, 1]]]).bytes()
}

test "a cut is never read from below, from the left or from its lower left" {
  (a, b) = (each(-2_000_000, 0, 2_000_000), each(-2_000_000, 0, 2_000_000))
  if a <= 0 and b >= 0 {
    expect_refused(cut_through_the_middle(a, b))
  } else {
    _ = reopened(Book.open(cut_through_the_middle(a, b)))
  }
}

test "a number that's out of range is damage" {
  for b in [-1_999_999, -4_000_001, Int.min_value()] {
    expect_refused(cut_through_the_middle(0, b))
  }

  expect_refused(cut_through_the_middle(4_000_001, 0))
  expect_refused(laid_out([[level(2, 800, 0)], [level(2, 800, 2)]]).bytes())
  expect_refused(laid_out([0, 1].map(side => [[2, 0, -4_000_000, 1_000_001, 800, side]])).bytes())

  var forgery = Forgery {}
  forgery.panels[0].balloons[0][each(3, 4)] = each(0, 1_000_001)
  expect_refused(forgery.bytes())
}

test "a picture needs two different pages that are in the book, and is listed once" {
  expect_refused(Forgery { pictures: [[2, each(0, 2, 5)]] }.bytes())
  expect_refused(Forgery { next_numbers: [2, 4, 2, 2, 2], pictures: [[5, 2]] }.bytes())
  expect_refused(Forgery { pictures: [[2, 3], [3, 2], [2, 3]] }.bytes())
}

test "an id that's used twice is damage" {
  expect_refused(Forgery { page_ids: [1, 1, 2, 3] }.bytes())

  var panel_twice = Forgery {}
  panel_twice.panels[1].number = 1
  expect_refused(panel_twice.bytes())

  var balloon_twice = Forgery {}
  (panel, y) = each((0, 500), (1, 1500))
  balloon_twice.panels[panel].balloons.push([3, 900, y, 240, 380])
  expect_refused(balloon_twice.bytes())
}

test "four tiers open only if their three cuts have three ids" {
  (top, middle, bottom) = (each(2..=4), each(2..=4), each(2..=4))
  bytes = laid_out([
    [level(middle, 1200, 0), level(top, 600, 0)],
    [level(middle, 1200, 0), level(top, 600, 1)],
    [level(middle, 1200, 1), level(bottom, 1800, 0)],
    [level(middle, 1200, 1), level(bottom, 1800, 1)],
  ]).bytes()

  if Set.of([top, middle, bottom]).size == 3 { _ = Book.open(bytes) } else { expect_refused(bytes) }
}

test "an id that would be given out again, or never was, is damage" {
  expect_refused(Forgery { page_ids: [1, each(0, 5), 2, 3] }.bytes())
  expect_refused(Forgery { next_numbers: [2, 4, 2, 2, 1] }.bytes())

  number = each(0, 4)
  var panel = Forgery {}, cut = Forgery {}, balloon = Forgery {}
  panel.panels[1].number = number
  for edit half in cut.panels { half.borders[0][0] = number }
  balloon.panels[0].balloons[0][0] = number
  for forgery in [panel, cut, balloon] { expect_refused(forgery.bytes()) }
}

test "a page that has one id left gives it out, and then refuses more" {
  var book = Book.open(Forgery { next_numbers: [Int.max_value() - 1, 4, 2, 2] }.bytes())
  panel = book.reading_order()[0]
  _ = book.add_balloon(panel, speech(900, 900))
  expect reopened(book).add_balloon(panel, oval(900, 900)) fails :out_of_range
  expect cut_row(edit book, panel, 800) fails :out_of_range
}

test "a forgery of any one number is damaged, or else opens unrepaired" {
  set_time_limit(120s)
  var numbers = Forgery {}.numbers()
  place = each(0..numbers.size)
  was = numbers[place]
  for number in [Int.min_value(), -was, -1, 0, 1, 2, 3, 4, was - 1, was + 1, Int.max_value()] {
    numbers[place] = number
    opened = Book.open(forge(numbers)) catch :damaged { continue }
    expect reopened(opened).save() == forge(numbers)
  }
}
