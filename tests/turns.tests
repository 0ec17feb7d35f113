import manga { CutId, PageId }
import ./helpers { at, b5, cut_row, divided_tier_page, halved_page, new_book, outlines, speech }
import ./save_helpers { expect_same_answers, reopened }

test "a turn keeps the ids, and only its gutter's point depends on the order of the two" {
  var (book, panel, row, column) = divided_tier_page()
  (order, level) = (book.reading_order(), outlines(book, panel, places: 1))
  (from, to) = each((at(0, 900), at(1820, 750)), (at(1820, 750), at(0, 900)))
  expect book.turn(row, from, to) == []
  expect book.reading_order() == order
  expect outlines(book, panel, places: 1) == [
    "912.5,170 1700,170 1700,729.8 912.5,794.7",
    "120,170 887.5,170 887.5,796.8 120,860",
    "1700,790 1700,2400 120,2400 120,920.2",
  ]
  expect book.gutters(panel.page).map(gutter => (gutter.cut, gutter.through))
    == [(column, at(900, 0)), (row, from)]

  _ = book.turn(row, at(0, 800), at(1820, 800))
  expect outlines(book, panel, places: 1) == level
}

test "an upright cut that's turned nearer to level takes the row gutter, and keeps its sides" {
  var (book, panel, _, column) = divided_tier_page()
  _ = book.turn(column, at(500, 770), at(1300, 170))
  expect outlines(book, panel, places: 1) == [
    "1350,170 1700,170 1700,770 550,770",
    "120,170 1250,170 450,770 120,770",
    "120,830 1700,830 1700,2400 120,2400",
  ]
}

test "a turned cut shortens one that was made after it, and stops at one that was made before" {
  var (book, panel) = new_book(b5)
  is_upper_first = each(true, false)
  upper = if is_upper_first {
    split = cut_row(edit book, panel, 800)
    _ = cut_row(edit book, split.second, 1600)
    split.cut
  } else {
    _ = cut_row(edit book, panel, 1600)
    cut_row(edit book, panel, 800).cut
  }

  _ = book.turn(upper, at(120, 800), at(1700, 2000))
  tiers = outlines(book, panel, places: 1)
  expect tiers[1] == "120,837.7 1084.2,1570 120,1570"
  if is_upper_first {
    expect tiers[2] == "120,1630 1163.2,1630 1700,2037.7 1700,2400 120,2400"
  } else {
    expect tiers[0] == "120,170 1700,170 1700,1570 1183.4,1570 120,762.3"
    expect tiers[2] == "120,1630 1700,1630 1700,2400 120,2400"
  }
}

test "a turn pushes just the balloons that it passes, within their own panel" {
  var (book, panel, cut) = halved_page()
  passed = book.add_balloon(panel, speech(400, 900))
  clear = book.add_balloon(panel, speech(1400, 900))
  expect book.turn(cut, at(0, 600), at(1820, 1400)) == [passed]
  expect book.panels(panel.page)[0].balloons.map(balloon => (balloon.id, balloon.oval))
    == [(passed, speech(545, 564)), (clear, speech(1400, 900))]
}

test "a turned cut has the row gutter up to 45 degrees, and the column gutter beyond" {
  var (book, panel, cut) = halved_page()
  _ = book.turn(cut, at(120, 400), at(1700, 1980))
  expect outlines(book, panel, places: 1)[0] == "120,170 1700,170 1700,1937.6 120,357.6"
  _ = book.turn(cut, at(120, 400), at(1700, 1981))
  expect outlines(book, panel, places: 1)[0] == "120,170 1700,170 1700,1963.3 120,382.3"
}

test "a refused turn gives its reason, and changes nothing" {
  var (book, panel, row, _) = divided_tier_page()
  before = book.save()
  (from, to) = (at(0, 900), at(1820, 100))
  expect book.turn(row, from, at(1820, -400)) fails :would_squeeze(panel)
  expect book.turn(row, at(900, 0), at(900, 2570)) fails :quarter_turn
  expect book.turn(row, at(5, 5), at(5, 5)) fails :no_line
  expect book.turn(row, at(0, 800), at(1_000_001, 800)) fails :out_of_range
  expect book.turn(row, at(0, Int.min_value()), to) fails :out_of_range
  expect book.turn(CutId { ..row, number: 99 }, from, to) fails :unknown_cut
  expect book.turn(CutId { ..row, page: PageId { number: 2 } }, from, to) fails :unknown_page
  expect book.save() == before

  _ = book.turn(row, from, to)
  expect outlines(book, panel, places: 1)[0] == "912.5,170 1586.2,170 912.5,466.1"
}

test "a hair to either side of a quarter turn decides which way the cut goes" {
  var (book, panel, cut) = halved_page()
  (x, corner) = each((901, "1700,170"), (899, "120,170"))
  _ = book.turn(cut, at(900, -1_000_000), at(x, 1_000_000))
  expect outlines(book, panel)[0].contains(corner)
}

test "a slanted cut has a quarter turn too" {
  var (book, _, cut) = halved_page()
  _ = book.turn(cut, at(0, 1000), at(700, 1300))
  expect book.turn(cut, at(900, 1200), at(897, 1207)) fails :quarter_turn
}

test "a turn onto a level line pushes as a slide does, and a rejoined cut can't be turned" {
  var (book, panel, cut) = halved_page()
  balloon = book.add_balloon(panel, speech(900, 900))
  expect book.turn(cut, at(0, 700), at(1820, 700)) == [balloon]
  expect outlines(book, panel)[0] == "120,170 1700,170 1700,670 120,670"
  expect book.panels(panel.page)[0].balloons[0].oval == speech(900, 480)

  _ = book.rejoin(panel, book.reading_order()[1])
  expect book.turn(cut, at(0, 700), at(1820, 700)) fails :unknown_cut
}

test "a turn onto a parallel line is exactly a slide, however far apart its points are" {
  var (book, panel) = new_book(b5)
  rise = each(-15, 0, 15)
  cut = book.cut(panel, at(0, 1200), at(1820, 1200 + 10 * rise)).cut
  _ = book.add_balloon(panel, speech(900, 900))

  var slid = copy book
  steps = each(-5000, -1, 1, 10, 3001)
  expect book.turn(cut, at(0, 700), at(182 * steps, 700 + rise * steps))
    == slid.slide(cut, at(0, 700))
  expect book.save() == slid.save()
}

test "a turn is saved, undone and redone" {
  var (book, panel, _, column) = divided_tier_page()
  _ = book.insert_page(1)
  upright = book
  _ = book.turn(column, at(500, 770), at(1300, 170))
  turned = reopened(book)

  expect book.go_back(upright.save()) == [panel.page]
  expect_same_answers(book, upright)
  expect outlines(book, panel, places: 1)[0] == "912.5,170 1700,170 1700,770 912.5,770"

  expect book.go_back(turned.save()) == [panel.page]
  expect_same_answers(book, turned)
  expect outlines(book, panel, places: 1)[0] == "1350,170 1700,170 1700,770 550,770"
}

test "a cut that's read from its upper left can't turn to upright or beyond" {
  var (book, panel, cut) = halved_page()
  _ = book.turn(cut, at(1400, 170), at(400, 2400))
  before = book.save()
  expect book.turn(cut, at(900, 170), at(each(900, 901, 1300), 2400)) fails :backward_turn
  expect book.save() == before

  _ = book.turn(cut, at(900, 170), at(899, 2400))
  expect outlines(reopened(book), panel)[0].starts_with("120,170 ")
}

test "a cut that's read from its lower right can't turn to level or beyond" {
  var (book, panel, _, column) = divided_tier_page()
  _ = book.turn(column, at(500, 770), at(1300, 170))
  before = book.save()
  expect book.turn(column, at(120, 470), at(1700, each(470, 471, 600))) fails :backward_turn
  expect book.save() == before

  _ = book.turn(column, at(120, 470), at(1700, 469))
  expect outlines(reopened(book), panel)[1].starts_with("120,170 ")
}

test "a backward turn that would also squeeze a panel away names that panel" {
  var (book, _, _, column) = divided_tier_page()
  _ = book.turn(column, at(500, 770), at(1300, 170))
  (y, place) = each((700, 0), (200, 1))
  squeezed = book.reading_order()[place]
  expect book.turn(column, at(0, y), at(1820, y)) fails :would_squeeze(squeezed)
}

// This is what README.md advises.
test "a border that can't turn upright is straightened by rejoining and cutting again" {
  var (book, panel) = new_book(b5)
  before = cut_row(edit book, panel, 1200)
  _ = book.turn(before.cut, at(900, 2400), at(901, 170))
  left = book.add_balloon(before.first, speech(400, 900))
  right = book.add_balloon(before.second, speech(1400, 900))
  (from, to) = (at(900, 2400), at(900, 170))
  expect book.turn(before.cut, from, to) fails :backward_turn

  after = book.cut(book.rejoin(before.first, before.second), from, to)
  expect after.moved == [] and book.warnings().backward_cuts == []
  expect after.first == before.first and after.second != before.second and after.cut != before.cut
  expect outlines(book, panel, places: 1)[0] == "912.5,170 1700,170 1700,2400 912.5,2400"
  expect book.panels(panel.page).map(half => half.balloons.map(balloon => balloon.id))
    == [[right], [left]]
}
