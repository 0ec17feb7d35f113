import ./geometry { Rectangle }

const page_id = PageId { number: 1 }

const square = Sheet {
  width: 1000,
  height: 1000,
  frame: Rectangle { left: 0, top: 0, right: 1000, bottom: 1000 },
  row_gutter: 20,
  column_gutter: 10,
  smallest_panel: 50,
  binding_zone: 0,
}

fn three_tiers() -> Page {
  var page = Page.new(page_id, square)
  upper = page.cut(page.panels[0].id, Point { x: 0, y: 300 }, Point { x: 1, y: 300 })
  _ = page.cut(upper.second, Point { x: 0, y: 600 }, Point { x: 1, y: 600 })
  _ = page.add_balloon(upper.first, Oval { centre: Point { x: 0, y: 290 }, width: 99, height: 99 })
  page
}

test "a page is restored from all of its panels in order, and from no other choice of them" {
  page = three_tiers()
  choice = List.filled_by(each(0..=4), _ => each(0..3))
  saved = choice.map(at => {
    panel = page.panels[at]
    PanelParts { id: panel.id, borders: panel.borders, balloons: panel.balloons }
  })

  restored = Page.restore(page_id, saved, page.next_number, square)
  if choice == [0, 1, 2] { expect restored == page } else { expect restored is none }
  expect Page.restore(page_id, saved, page.next_number - 1, square) is none
}
