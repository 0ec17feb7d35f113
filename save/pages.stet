// Pages as the numbers of a save.
//
// Each part has a spec function that gives its numbers. Its writer claims to append those, and its
// reader claims that if they come next, it returns the same value and moves past them.

import ../layout/balloon { Balloon, Oval }
import ../layout/cut { Border, Cut }
import ../layout/geometry { Coefficient, Coordinate, Length, Point }
import ../layout/ids { BalloonId, CutId, PageId, PanelId }
import ../layout/page { Page, PanelParts }
import ../layout/panel { Panel }
import ../layout/refusal { Refusal }
import ../layout/sheet { Sheet }
import ./reader { Reader }

pub spec fn pages_numbers(pages: [Page]) -> [Int] { [pages.size] + pages.flat_map(page_numbers) }

spec fn page_numbers(page: Page) -> [Int] { [page.id.number] + panels_numbers(page.panels) }

// The page agrees with what the rest of the save says.
pub spec fn belongs(page: Page, next_numbers: [Int], sheet: Sheet) -> Bool {
  page.sheet == sheet
    and 1 <= page.id.number <= next_numbers.size
    and page.next_number == next_numbers[page.id.number - 1]
}

pub spec fn all_belong(pages: [Page], next_numbers: [Int], sheet: Sheet) -> Bool {
  every page in pages { belongs(page, next_numbers, sheet) }
}

pub fn put_pages(edit out: List<Int>, pages: [Page]) {
  claim out == old out + pages_numbers(pages)

  out.push(pages.size)
  for at, page in pages {
    invariant out == old out + [pages.size] + pages[..at].flat_map(page_numbers)

    out.push(page.id.number)
    put_panels(edit out, page.panels)
  }
}

pub fn read_pages(edit input: Reader, next_numbers: [Int], sheet: Sheet) -> List<Page>
    fails Refusal {
  claim if succeeds { all_belong(result, next_numbers, sheet) }
  claim every pages: List<Page> {
    if pages_numbers(pages).is_prefix_of(old input.rest)
        and all_belong(pages, next_numbers, sheet) {
      succeeds and result == pages and old input.rest == pages_numbers(pages) + input.rest
    }
  }

  count = input.count()
  var found = List<Page>()
  for at in 0..count {
    invariant every pages: List<Page> {
      if pages_numbers(pages).is_prefix_of(old input.rest)
          and all_belong(pages, next_numbers, sheet) {
        count == pages.size
          and found == pages[..at]
          and old input.rest == [count] + pages[..at].flat_map(page_numbers) + input.rest
      }
    }

    found.push(read_page(edit input, next_numbers, sheet))
  }

  found
}

fn read_page(edit input: Reader, next_numbers: [Int], sheet: Sheet) -> Page fails Refusal {
  claim if succeeds { belongs(result, next_numbers, sheet) }
  claim every page: Page {
    if page_numbers(page).is_prefix_of(old input.rest) and belongs(page, next_numbers, sheet) {
      succeeds and result == page and old input.rest == page_numbers(page) + input.rest
    }
  }

  id = PageId { number: input.number() }
  if not 1 <= id.number <= next_numbers.size { fail :damaged }
  saved = read_panels(edit input, id, sheet)
  Page.restore(id, saved, next_numbers[id.number - 1], sheet) else fail :damaged
}

spec fn panels_numbers(panels: [Panel]) -> [Int] { [panels.size] + panels.flat_map(panel_numbers) }

spec fn panel_numbers(panel: Panel) -> [Int] {
  [panel.id.number] + borders_numbers(panel.borders) + balloons_numbers(panel.balloons)
}

// What a save leaves out of a panel is what the reader fills in.
spec fn is_panel_on(panel: Panel, page: PageId, sheet: Sheet) -> Bool {
  panel.id.page == page
    and are_borders_on(panel.borders, page, sheet)
    and are_balloons_on(panel.balloons, page)
}

spec fn are_panels_on(panels: [Panel], page: PageId, sheet: Sheet) -> Bool {
  every panel in panels { is_panel_on(panel, page, sheet) }
}

spec fn are_parts(saved: [PanelParts], panels: [Panel]) -> Bool {
  saved.size == panels.size and every k in 0..saved.size { saved[k].are_of(panels[k]) }
}

fn put_panels(edit out: List<Int>, panels: [Panel]) {
  claim out == old out + panels_numbers(panels)

  out.push(panels.size)
  for at, panel in panels {
    invariant out == old out + [panels.size] + panels[..at].flat_map(panel_numbers)

    out.push(panel.id.number)
    put_borders(edit out, panel.borders)
    put_balloons(edit out, panel.balloons)
  }
}

fn read_panels(edit input: Reader, page: PageId, sheet: Sheet) -> List<PanelParts> fails Refusal {
  claim if succeeds {
    every parts in result { are_borders_on(parts.borders, page, sheet) }
  }

  claim every panels: List<Panel> {
    if panels_numbers(panels).is_prefix_of(old input.rest) and are_panels_on(panels, page, sheet) {
      succeeds
        and are_parts(result, panels)
        and old input.rest == panels_numbers(panels) + input.rest
    }
  }

  count = input.count()
  var found = List<PanelParts>()
  for at in 0..count {
    invariant every panels: List<Panel> {
      if panels_numbers(panels).is_prefix_of(old input.rest)
          and are_panels_on(panels, page, sheet) {
        count == panels.size
          and are_parts(found, panels[..at])
          and old input.rest == [count] + panels[..at].flat_map(panel_numbers) + input.rest
      }
    }

    found.push(read_panel(edit input, page, sheet))
  }

  found
}

fn read_panel(edit input: Reader, page: PageId, sheet: Sheet) -> PanelParts fails Refusal {
  claim if succeeds { are_borders_on(result.borders, page, sheet) }
  claim every panel: Panel {
    if panel_numbers(panel).is_prefix_of(old input.rest) and is_panel_on(panel, page, sheet) {
      succeeds and result.are_of(panel) and old input.rest == panel_numbers(panel) + input.rest
    }
  }

  id = PanelId { page, number: input.number() }
  borders = read_borders(edit input, page, sheet)
  PanelParts { id, borders, balloons: read_balloons(edit input, page) }
}

spec fn borders_numbers(borders: [Border]) -> [Int] {
  [borders.size] + borders.flat_map(border_numbers)
}

spec fn border_numbers(border: Border) -> [Int] {
  (cut, side) = (border.cut, if border.side == :first { 0 } else { 1 })
  [cut.id.number, cut.a, cut.b, cut.through.x, cut.through.y, side]
}

spec fn is_border_on(border: Border, page: PageId, sheet: Sheet) -> Bool {
  border.cut.id.page == page and border.cut.has_gutter_for(sheet)
}

spec fn are_borders_on(borders: [Border], page: PageId, sheet: Sheet) -> Bool {
  every border in borders { is_border_on(border, page, sheet) }
}

// Each panel repeats the cuts above it, as it does in memory. If a cut were only written once, a
// few megabytes of nested cuts could ask for more memory than there is.
fn put_borders(edit out: List<Int>, borders: [Border]) {
  claim out == old out + borders_numbers(borders)

  out.push(borders.size)
  for at, border in borders {
    invariant out == old out + [borders.size] + borders[..at].flat_map(border_numbers)

    (cut, side) = (border.cut, if border.side == :first { 0 } else { 1 })
    out.extend([cut.id.number, cut.a, cut.b, cut.through.x, cut.through.y, side])
  }
}

fn read_borders(edit input: Reader, page: PageId, sheet: Sheet) -> List<Border> fails Refusal {
  claim if succeeds { are_borders_on(result, page, sheet) }
  claim every borders: List<Border> {
    if borders_numbers(borders).is_prefix_of(old input.rest)
        and are_borders_on(borders, page, sheet) {
      succeeds and result == borders and old input.rest == borders_numbers(borders) + input.rest
    }
  }

  count = input.count()
  var found = List<Border>()
  for at in 0..count {
    invariant every borders: List<Border> {
      if borders_numbers(borders).is_prefix_of(old input.rest)
          and are_borders_on(borders, page, sheet) {
        count == borders.size
          and found == borders[..at]
          and old input.rest == [count] + borders[..at].flat_map(border_numbers) + input.rest
      }
    }

    found.push(read_border(edit input, page, sheet))
  }

  found
}

fn read_border(edit input: Reader, page: PageId, sheet: Sheet) -> Border fails Refusal {
  claim every border: Border {
    if border_numbers(border).is_prefix_of(old input.rest) and is_border_on(border, page, sheet) {
      succeeds and result == border and old input.rest == border_numbers(border) + input.rest
    }
  }

  id = CutId { page, number: input.number() }
  a = Coefficient.of(input.number()) else fail :damaged
  b = Coefficient.of(input.number()) else fail :damaged
  cut = Cut.restore(id, a, b, read_point(edit input), sheet) else fail :damaged
  cut.border(if input.flag() { :second } else { :first })
}

spec fn balloons_numbers(balloons: [Balloon]) -> [Int] {
  [balloons.size] + balloons.flat_map(balloon_numbers)
}

spec fn balloon_numbers(balloon: Balloon) -> [Int] {
  oval = balloon.oval
  [balloon.id.number, oval.centre.x, oval.centre.y, oval.width, oval.height]
}

spec fn are_balloons_on(balloons: [Balloon], page: PageId) -> Bool {
  every balloon in balloons { balloon.id.page == page }
}

fn put_balloons(edit out: List<Int>, balloons: [Balloon]) {
  claim out == old out + balloons_numbers(balloons)

  out.push(balloons.size)
  for at, balloon in balloons {
    invariant out == old out + [balloons.size] + balloons[..at].flat_map(balloon_numbers)

    oval = balloon.oval
    out.extend([balloon.id.number, oval.centre.x, oval.centre.y, oval.width, oval.height])
  }
}

fn read_balloons(edit input: Reader, page: PageId) -> List<Balloon> fails Refusal {
  claim every balloons: List<Balloon> {
    if balloons_numbers(balloons).is_prefix_of(old input.rest) and are_balloons_on(balloons, page) {
      succeeds and result == balloons and old input.rest == balloons_numbers(balloons) + input.rest
    }
  }

  count = input.count()
  var found = List<Balloon>()
  for at in 0..count {
    invariant every balloons: List<Balloon> {
      if balloons_numbers(balloons).is_prefix_of(old input.rest)
          and are_balloons_on(balloons, page) {
        count == balloons.size
          and found == balloons[..at]
          and old input.rest == [count] + balloons[..at].flat_map(balloon_numbers) + input.rest
      }
    }

    found.push(read_balloon(edit input, page))
  }

  found
}

fn read_balloon(edit input: Reader, page: PageId) -> Balloon fails Refusal {
  claim every balloon: Balloon {
    if balloon_numbers(balloon).is_prefix_of(old input.rest) and balloon.id.page == page {
      succeeds and result == balloon and old input.rest == balloon_numbers(balloon) + input.rest
    }
  }

  id = BalloonId { page, number: input.number() }
  centre = read_point(edit input)
  width = Length.of(input.number()) else fail :damaged
  height = Length.of(input.number()) else fail :damaged
  Balloon { id, oval: Oval { centre, width, height } }
}

fn read_point(edit input: Reader) -> Point fails Refusal {
  x = Coordinate.of(input.number()) else fail :damaged
  y = Coordinate.of(input.number()) else fail :damaged
  Point { x, y }
}
