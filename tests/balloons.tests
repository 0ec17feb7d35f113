import manga { BalloonId, Book, Oval, PanelId }
import ./helpers {
  at, b5, cut_column, cut_row, halved_page, new_book, no_warnings, oval, speech, tier_page,
}

fn ovals(book: Book, panel: PanelId) -> List<Oval> {
  layout = book.panels(panel.page).first_where(layout => layout.id == panel) else panic("it's gone")
  layout.balloons.map(balloon => balloon.oval)
}

test "a balloon can be added, moved and removed" {
  var (book, panel) = new_book()
  first = book.add_balloon(panel, oval(300, 300))
  _ = book.add_balloon(panel, oval(900, 1300))
  book.place_balloon(first, Oval { ..oval(200, 400), width: 10 })
  expect ovals(book, panel) == [Oval { ..oval(200, 400), width: 10 }, oval(900, 1300)]

  book.remove_balloon(first)
  expect ovals(book, panel) == [oval(900, 1300)]
  expect book.remove_balloon(first) fails :unknown_balloon
  expect book.place_balloon(first, oval(300, 300)) fails :unknown_balloon
}

test "a balloon's centre can't be put in a gutter, a margin or another panel" {
  var (book, panel) = new_book()
  _ = cut_row(edit book, panel, 500)
  id = book.add_balloon(panel, oval(300, 490))
  outside = each(oval(300, 491), oval(99, 300), oval(300, 900))
  expect book.add_balloon(panel, outside) fails :outside_panel
  expect book.place_balloon(id, outside) fails :outside_panel
}

test "a balloon needs a size" {
  var (book, panel) = new_book()
  expect book.add_balloon(panel, Oval {
    ..oval(300, 300),
    height: each(0, -1, 1_000_001),
  }) fails :out_of_range
}

test "a cut shares the balloons out by their centres, and a rejoin gathers them in reading order" {
  var (book, panel) = new_book()
  for x in [200, 800, 490] { _ = book.add_balloon(panel, oval(x, 300)) }
  split = cut_column(edit book, panel, 500)
  expect split.moved.is_empty() and ovals(book, split.first) == [oval(800, 300)]
  expect ovals(book, split.second) == [oval(200, 300), oval(490, 300)]

  _ = book.rejoin(split.first, split.second)
  expect ovals(book, panel) == [oval(800, 300), oval(200, 300), oval(490, 300)]
}

test "a balloon in a new gutter is pushed to its side, or to the first if it's on the line" {
  var (book, panel) = new_book()
  on_line = book.add_balloon(panel, oval(300, 500))
  below = book.add_balloon(panel, oval(600, 501))
  split = cut_row(edit book, panel, 500)
  expect split.moved == [on_line, below]
  expect ovals(book, split.first) == [oval(300, 390)]
  expect ovals(book, split.second) == [oval(600, 610)]
}

test "a cut that slides over a balloon pushes it, and leaves the others alone" {
  var (book, panel) = new_book()
  split = cut_row(edit book, panel, 900)
  _ = book.add_balloon(panel, oval(300, 490))
  passed = book.add_balloon(panel, oval(600, 800))
  _ = book.add_balloon(split.second, oval(600, 1000))

  expect book.slide(split.cut, at(0, 500)) == [passed]
  expect ovals(book, panel) == [oval(300, 490), oval(600, 390)]
  expect ovals(book, split.second) == [oval(600, 1000)]
}

test "a slanted cut pushes a balloon at right angles to itself" {
  var (book, panel) = new_book()
  split = book.cut(panel, at(0, 1500), at(1000, 500))
  _ = book.add_balloon(panel, oval(500, 700))

  // The box's corner has to clear x + y = 1000 - 10√2, so its centre goes to x + y = 835.9.
  _ = book.slide(split.cut, at(500, 500))
  expect ovals(book, panel) == [oval(318, 518)]
}

test "a balloon that's too large for its panel still has its centre there" {
  var (book, panel) = new_book()
  split = cut_row(edit book, panel, 900)
  huge = Oval { centre: at(500, 800), width: 1_000_000, height: 1_000_000 }
  _ = book.add_balloon(panel, huge)
  _ = book.slide(split.cut, at(0, 160))
  expect ovals(book, panel) == [Oval { ..huge, centre: at(500, 135) }]
}

test "a balloon that only just fits its panel is brought all the way inside" {
  var (book, panel) = new_book()
  split = cut_row(edit book, panel, 900)
  snug = Oval { centre: at(500, 800), width: 100, height: each(199, 200) }
  _ = book.add_balloon(panel, snug)

  // That leaves the panel from y = 100 to 300.
  _ = book.slide(split.cut, at(0, 310))
  expect ovals(book, panel) == [Oval { ..snug, centre: at(500, 200) }]
}

test "a balloon is pushed no further into a narrow wedge than it has to be" {
  var (book, panel) = new_book()
  split = book.cut(panel, at(0, 600), at(630, 440))
  (start, landing) = each(
    // Rounded up, the centre has to move 9, so the limit is 29. The whole would move 29, or 30.
    (at(694, 125), at(670, 110)),
    (at(695, 125), at(691, 111)),
    // The centre has to move 132, and only a middle of 2 by 2 is within 152.
    (at(890, 110), at(750, 101)),
  )

  small = Oval { centre: start, width: 20, height: 20 }
  _ = book.add_balloon(panel, small)

  // The wedge's tip is at x = 759.4 now, and it's 20 high at x = 680.6.
  _ = book.slide(split.cut, at(800, 100))
  expect ovals(book, panel) == [Oval { ..small, centre: landing }]
}

test "a small slide leaves a balloon near, though all of it would fit further along the wedge" {
  var (book, panel) = new_book(b5)
  cut = book.cut(panel, at(120, 320), at(1700, 700)).cut
  id = book.add_balloon(panel, speech(300, 320))

  // The centre has to move 8, so the limit is 388. The whole would move 1,109, and its half 264.
  expect book.slide(cut, at(120, 300)) == [id]
  expect ovals(book, panel) == [speech(558, 265)]
}

test "a new cut leaves a balloon near too" {
  var (book, panel) = new_book(b5)
  id = book.add_balloon(panel, speech(300, 355))
  expect book.cut(panel, at(120, 320), at(1700, 700)).moved == [id]
  expect ovals(book, panel) == [speech(475, 265)]
}

test "a turn passes over a size that fits nowhere, and then one that's too far" {
  var (book, panel, cut) = tier_page()
  id = book.add_balloon(panel, speech(200, 400))

  // The centre has to move 205, so the limit is 585. The half would move 748, and the quarter 378.
  expect book.turn(cut, at(120, 200), at(1700, 600)) == [id]
  expect ovals(book, panel) == [speech(531, 218)]
}

test "a long push that's needed still brings all of the balloon inside" {
  var (book, panel, cut) = halved_page()
  id = book.add_balloon(panel, speech(900, 1100))
  expect book.slide(cut, at(0, 600)) == [id]
  expect ovals(book, panel) == [speech(900, 380)]
}

test "two pushed balloons can land on one spot, unwarned, and stay there when the cut slides back" {
  var (book, panel, cut) = halved_page()
  ids = [700, 1050].map(y => book.add_balloon(panel, Oval { ..speech(900, y), height: 300 }))
  landed = Oval { ..speech(900, 420), height: 300 }

  expect book.slide(cut, at(0, 600)) == ids
  expect ovals(book, panel) == [landed, landed] and book.warnings() == no_warnings

  expect book.slide(cut, at(0, 1200)) == []
  expect ovals(book, panel) == [landed, landed]
}
