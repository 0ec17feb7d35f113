// Makes a page from what a save says of it, which may be forged.

part of page

// All of a panel that isn't worked out from its borders.
pub data PanelParts { id: PanelId, borders: List<Border>, balloons: List<Balloon> }

// Returns none if the page would break a rule. Nothing is repaired.
pub fn Page.restore(id: PageId, saved: [PanelParts], next_number: Int, sheet: Sheet) -> Page? {
  proved require every parts in saved {
    every border in parts.borders { border.cut.has_gutter_for(sheet) }
  }

  claim if result is some(page) {
    page.id == id and page.sheet == sheet and page.next_number == next_number
  }

  // **Every page can be restored,** exactly.
  claim every page: Page {
    if page.is_saved_as(id, saved, next_number, sheet) { result == page }
  }

  // These come before any shape is worked out. A panel of many sides is slow to make, but in a tree
  // it needs as many other panels, which a short save can't hold.
  prove every page: Page {
    if page.is_saved_as(id, saved, next_number, sheet) {
      paths_of(page.panels) == saved.map(parts => parts.borders)
    }
  }

  if not (is_one_tree(saved)
      and saved.all(parts => parts.has_given_ids(id, next_number))
      and uses_each_cut_once(saved)
      and uses_each_panel_once(saved)
      and uses_each_balloon_once(saved)) {
    return none
  }

  var panels = List<Panel>()
  for at, parts in saved {
    invariant panels.size == at
    invariant every k in 0..at { panels[k].is_valid_on(sheet) and saved[k].are_of(panels[k]) }
    invariant every page: Page {
      if page.is_saved_as(id, saved, next_number, sheet) { panels == page.panels[..at] }
    }

    blank = try Panel.new(parts.id, parts.borders, [], sheet)
    panels.push(try blank.with_balloons(parts.balloons, sheet))
  }

  prove paths_of(panels) == saved.map(parts => parts.borders)
  prove every j in 0..panels.size {
    every i in 0..j { are_divided(panels[i], panels[j]) }
  } by {
    tree.leaves_fork(paths_of(panels), i, j)
  }

  Page { id, sheet, panels, next_number }
}

pub spec fn Page.is_saved_as(
  self,
  id: PageId,
  saved: [PanelParts],
  next_number: Int,
  sheet: Sheet,
) -> Bool {
  (@id, @next_number, @sheet) == (id, next_number, sheet)
    and saved.size == @panels.size
    and every k in 0..saved.size { saved[k].are_of(@panels[k]) }
}

pub spec fn PanelParts.are_of(self, panel: Panel) -> Bool {
  @id == panel.id and @borders == panel.borders and @balloons == panel.balloons
}

fn is_one_tree(saved: [PanelParts]) -> Bool {
  claim result == tree.is_tree(saved.map(parts => parts.borders))

  for at in 1..saved.size {
    if not tree.are_neighbours(saved[at - 1].borders, saved[at].borders) { return false }
  }

  not saved.is_empty()
    and tree.keeps_to(:first, saved[0].borders)
    and tree.keeps_to(:second, saved[saved.size - 1].borders)
}

// Says whether the page has given out every id in the panel, and so won't give it out again.
fn PanelParts.has_given_ids(self, page: PageId, next_number: Int) -> Bool {
  @id.page == page
    and 1 <= @id.number < next_number
    and @borders.all(
      border => border.cut.id.page == page and 1 <= border.cut.id.number < next_number
    )
    and @balloons.all(balloon => balloon.id.page == page and 1 <= balloon.id.number < next_number)
}

// In a tree, reading never returns to a cut's first side from its second, unless two cuts share an
// id.
fn uses_each_cut_once(saved: [PanelParts]) -> Bool {
  claim result == every j in 0..saved.size {
    every i in 0..j + 1 { not tree.cross_forward(saved[j].borders, saved[i].borders) }
  }

  var crossed = Set<CutId>()
  for at, parts in saved {
    invariant every id: CutId {
      crossed.has(id) == any k in 0..at { is_after(saved[k].borders, id) }
    }

    invariant every j in 0..at {
      every i in 0..j + 1 { not tree.cross_forward(saved[j].borders, saved[i].borders) }
    }

    spec before = crossed
    for depth, border in parts.borders {
      invariant every id: CutId {
        crossed.has(id) == (before.has(id) or is_after(parts.borders[..depth], id))
      }

      if border.side == :second { crossed.add(border.cut.id) }
    }

    if parts.borders.any(border => border.side == :first and crossed.has(border.cut.id)) {
      return false
    }
  }

  true
}

fn uses_each_panel_once(saved: [PanelParts]) -> Bool {
  claim result == every j in 0..saved.size {
    every i in 0..j { saved[i].id != saved[j].id }
  }

  var seen = Set<PanelId>()
  for parts in saved {
    if not seen.add(parts.id) { return false }
  }

  true
}

fn uses_each_balloon_once(saved: [PanelParts]) -> Bool {
  claim result == every j in 0..saved.size { has_new_balloons(saved, j, saved[j].balloons) }

  var seen = Set<BalloonId>()
  for at, parts in saved {
    invariant every id: BalloonId {
      seen.has(id) == any k in 0..at {
        any balloon in saved[k].balloons { balloon.id == id }
      }
    }

    spec before = seen
    for place, balloon in parts.balloons {
      invariant every id: BalloonId {
        seen.has(id) == (before.has(id) or any k in 0..place { parts.balloons[k].id == id })
      }

      invariant has_new_balloons(saved, at, parts.balloons[..place])

      if not seen.add(balloon.id) { return false }
    }
  }

  true
}

// The balloons share no id with each other, or with those of the panels before this position.
spec fn has_new_balloons(saved: [PanelParts], at: Int, balloons: [Balloon]) -> Bool {
  0 <= at <= saved.size
    and have_distinct_ids(balloons)
    and every i in 0..at { share_no_id(saved[i].balloons, balloons) }
}
