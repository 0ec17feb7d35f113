// Pages as the numbers of a save.

import ../layout/balloon { Balloon, Oval }
import ../layout/cut { Border, Cut }
import ../layout/geometry { Coefficient, Coordinate, Length, Point }
import ../layout/ids { BalloonId, CutId, PageId, PanelId }
import ../layout/page { Page, PanelParts }
import ../layout/panel { Panel }
import ../layout/refusal { Refusal }
import ../layout/sheet { Sheet }
import ./reader { Reader }

pub fn put_pages(edit out: List<Int>, pages: [Page]) {
  out.push(pages.size)
  for page in pages {
    out.push(page.id.number)
    put_panels(edit out, page.panels)
  }
}

pub fn read_pages(edit input: Reader, next_numbers: [Int], sheet: Sheet) -> List<Page>
    fails Refusal {
  claim if succeeds {
    every each_page in result { belongs(each_page, next_numbers, sheet) }
  }

  var found = List<Page>()
  for _ in 0..input.count() { found.push(read_page(edit input, next_numbers, sheet)) }
  found
}

// The page agrees with what the rest of the save says.
pub spec fn belongs(page: Page, next_numbers: [Int], sheet: Sheet) -> Bool {
  page.sheet == sheet
    and 1 <= page.id.number <= next_numbers.size
    and page.next_number == next_numbers[page.id.number - 1]
}

fn read_page(edit input: Reader, next_numbers: [Int], sheet: Sheet) -> Page fails Refusal {
  claim if succeeds { belongs(result, next_numbers, sheet) }

  id = PageId { number: input.number() }
  if not 1 <= id.number <= next_numbers.size { fail :damaged }
  saved = read_panels(edit input, id, sheet)
  Page.restore(id, saved, next_numbers[id.number - 1], sheet) else fail :damaged
}

fn put_panels(edit out: List<Int>, panels: [Panel]) {
  out.push(panels.size)
  for panel in panels {
    out.push(panel.id.number)
    put_borders(edit out, panel.borders)
    put_balloons(edit out, panel.balloons)
  }
}

fn read_panels(edit input: Reader, page: PageId, sheet: Sheet) -> List<PanelParts> fails Refusal {
  claim if succeeds {
    every parts in result { have_gutters(parts.borders, sheet) }
  }

  var found = List<PanelParts>()
  for _ in 0..input.count() { found.push(read_panel(edit input, page, sheet)) }
  found
}

fn read_panel(edit input: Reader, page: PageId, sheet: Sheet) -> PanelParts fails Refusal {
  id = PanelId { page, number: input.number() }
  borders = read_borders(edit input, page, sheet)
  PanelParts { id, borders, balloons: read_balloons(edit input, page) }
}

// Each panel repeats the cuts above it, as it does in memory. If a cut were only written once, a
// few megabytes of nested cuts could ask for more memory than there is.
fn put_borders(edit out: List<Int>, borders: [Border]) {
  out.push(borders.size)
  for border in borders {
    (cut, side) = (border.cut, if border.side == :first { 0 } else { 1 })
    out.extend([cut.id.number, cut.a, cut.b, cut.through.x, cut.through.y, side])
  }
}

fn read_borders(edit input: Reader, page: PageId, sheet: Sheet) -> List<Border> fails Refusal {
  claim if succeeds { have_gutters(result, sheet) }

  var found = List<Border>()
  for _ in 0..input.count() { found.push(read_border(edit input, page, sheet)) }
  found
}

spec fn have_gutters(borders: [Border], sheet: Sheet) -> Bool {
  every border in borders { border.cut.has_gutter_for(sheet) }
}

fn read_border(edit input: Reader, page: PageId, sheet: Sheet) -> Border fails Refusal {
  id = CutId { page, number: input.number() }
  a = Coefficient.of(input.number()) else fail :damaged
  b = Coefficient.of(input.number()) else fail :damaged
  cut = Cut.restore(id, a, b, read_point(edit input), sheet) else fail :damaged
  cut.border(if input.flag() { :second } else { :first })
}

fn put_balloons(edit out: List<Int>, balloons: [Balloon]) {
  out.push(balloons.size)
  for balloon in balloons {
    oval = balloon.oval
    out.extend([balloon.id.number, oval.centre.x, oval.centre.y, oval.width, oval.height])
  }
}

fn read_balloons(edit input: Reader, page: PageId) -> List<Balloon> fails Refusal {
  var found = List<Balloon>()
  for _ in 0..input.count() { found.push(read_balloon(edit input, page)) }
  found
}

fn read_balloon(edit input: Reader, page: PageId) -> Balloon fails Refusal {
  id = BalloonId { page, number: input.number() }
  centre = read_point(edit input)
  width = Length.of(input.number()) else fail :damaged
  height = Length.of(input.number()) else fail :damaged
  Balloon { id, oval: Oval { centre, width, height } }
}

fn read_point(edit input: Reader) -> Point fails Refusal {
  x = Coordinate.of(input.number()) else fail :damaged
  y = Coordinate.of(input.number()) else fail :damaged
  Point { x, y }
}
