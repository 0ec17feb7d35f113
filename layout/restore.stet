// Makes a page from what a save says of it, which may be forged.

part of page

// All of a panel that isn't worked out from its borders.
pub data PanelParts { id: PanelId, borders: List<Border>, balloons: List<Balloon> }

// Returns none if the page would break a rule. Nothing is repaired.
pub fn Page.restore(id: PageId, saved: [PanelParts], next_number: Int, sheet: Sheet) -> Page? {
  // These come before any shape is worked out. A panel of many sides is slow to make, but in a tree
  // it needs as many other panels, which a short save can't hold.
  if not (is_one_tree(saved)
      and saved.all(parts => parts.has_given_ids(id, next_number))
      and uses_each_cut_once(saved)
      and uses_each_panel_once(saved)
      and uses_each_balloon_once(saved)) {
    return none
  }

  var panels = List<Panel>()
  for parts in saved {
    blank = try Panel.new(parts.id, parts.borders, [], sheet)
    panels.push(try blank.with_balloons(parts.balloons, sheet))
  }

  Page { id, sheet, panels, next_number }
}

fn is_one_tree(saved: [PanelParts]) -> Bool {
  for at in 1..saved.size {
    if not tree.are_neighbours(saved[at - 1].borders, saved[at].borders) { return false }
  }

  not saved.is_empty()
    and tree.keeps_to(:first, saved[0].borders)
    and tree.keeps_to(:second, saved[saved.size - 1].borders)
}

// Says whether the page has given out every id in the panel, and so won't give it out again.
fn PanelParts.has_given_ids(self, page: PageId, next_number: Int) -> Bool {
  @id.page == page
    and 1 <= @id.number < next_number
    and @borders.all(
      border => border.cut.id.page == page and 1 <= border.cut.id.number < next_number
    )
    and @balloons.all(balloon => balloon.id.page == page and 1 <= balloon.id.number < next_number)
}

// In a tree, reading never returns to a cut's first side from its second, unless two cuts share an
// id.
fn uses_each_cut_once(saved: [PanelParts]) -> Bool {
  var crossed = Set<CutId>()
  for parts in saved {
    for border in parts.borders {
      if border.side == :second { crossed.add(border.cut.id) }
    }

    if parts.borders.any(border => border.side == :first and crossed.has(border.cut.id)) {
      return false
    }
  }

  true
}

fn uses_each_panel_once(saved: [PanelParts]) -> Bool {
  var seen = Set<PanelId>()
  for parts in saved {
    if not seen.add(parts.id) { return false }
  }

  true
}

fn uses_each_balloon_once(saved: [PanelParts]) -> Bool {
  var seen = Set<BalloonId>()
  for parts in saved {
    for balloon in parts.balloons {
      if not seen.add(balloon.id) { return false }
    }
  }

  true
}
