// Joining two panels again.

part of page

// Removes the cut between two panels, and returns the id that they now share. The panels needn't be
// the two halves of one: of three tiers, the middle one can join either of the others.
pub fn Page.rejoin(edit self, one: PanelId, other: PanelId) -> PanelId fails Refusal {
  claim if fails { identical(self, old self) }
  claim @id == old @id and @sheet == old @sheet
  claim if succeeds { is_rejoined(old self, self, one, other, result) }

  (i, j) = (@position(one), @position(other))
  if (i - j).abs() != 1 { fail :not_consecutive }
  at = min(i, j)
  (earlier, later) = (@panels[at], @panels[at + 1])
  (divider, _) = @cut_after(at)

  var panels = List<Panel>()
  for place in 0..@panels.size - 1 {
    invariant panels.size == place

    // This is what rejoining_keeps_order needs of each panel.
    invariant every k in 0..place { is_regrown(self, at, divider.id, k, panels[k]) }

    regrown = if place == at {
      joined_panel(earlier, later, divider.id, @sheet)
    } else {
      panel = @panels[if place < at { place } else { place + 1 }]
      unchanged_panel(panel, divider.id, earlier, @sheet)
    }

    panels.push(regrown else fail :no_whole_border)
  }

  proof rejoining_keeps_order(self, panels, at, divider)
  proof rejoining_keeps_a_tree(self, panels, at, divider)
  proof rejoining_keeps_balloons_distinct(self, panels, at)
  joined = earlier.id
  @panels = panels
  joined
}

// Returns the panel that two make once the cut between them is gone, or none if it would trim
// either of them.
fn joined_panel(earlier: Panel, later: Panel, cut: CutId, sheet: Sheet) -> Panel? {
  proved require earlier.is_valid_on(sheet) and later.is_valid_on(sheet)

  balloons = earlier.balloons + later.balloons
  joined = try Panel.new(earlier.id, without_cut(later.borders, cut, earlier), balloons, sheet)
  if not (joined.covers(later) and joined.covers(earlier)) { return none }

  proof covering_loses_no_point(joined, later, sheet)
  proof covering_loses_no_point(joined, earlier, sheet)
  proof balloons_inside_stay_put(joined, balloons, sheet)
  joined
}

// Returns one of the other panels once that cut is gone, or none if its shape would change. A third
// panel that lies along the cut shows here, by growing or by being cut into.
fn unchanged_panel(panel: Panel, cut: CutId, earlier: Panel, sheet: Sheet) -> Panel? {
  proved require panel.is_valid_on(sheet)

  after = try Panel.new(panel.id, without_cut(panel.borders, cut, earlier), panel.balloons, sheet)
  if not (after.covers(panel) and panel.covers(after)) { return none }

  proof covering_loses_no_point(after, panel, sheet)
  proof balloons_inside_stay_put(after, panel.balloons, sheet)
  after
}

// The joined panel takes the place of the two, and has the balloons of both. Every other panel
// keeps its place, its outline and its balloons. No balloon moves.
pub spec fn is_rejoined(
  before: Page,
  after: Page,
  one: PanelId,
  other: PanelId,
  joined: PanelId,
) -> Bool {
  any at in 0..before.panels.size - 1 {
    before.panels[at].id == joined
      and (joined == one or joined == other)
      and before.panels[at + 1].id == (if joined == one { other } else { one })
      and are_joined(before.panels, after.panels, at)
  }
}

spec fn are_joined(before: [Panel], after: [Panel], at: Int) -> Bool {
  after.size == before.size - 1
    and 0 <= at < after.size
    and after[at].id == before[at].id
    and after[at].covers(before[at])
    and after[at].covers(before[at + 1])
    and after[at].balloons == before[at].balloons + before[at + 1].balloons
    and every place in 0..at { is_unchanged(before[place], after[place]) }
    and every place in at + 1..after.size { is_unchanged(before[place + 1], after[place]) }
}

spec fn is_unchanged(before: Panel, after: Panel) -> Bool {
  after.id == before.id
    and after.covers(before)
    and before.covers(after)
    and after.balloons == before.balloons
}

// Returns a panel's borders once a cut is gone. What was on the cut's second side moves into the
// place of `earlier`, the last panel on its first side, and so takes on that panel's borders.
fn without_cut(borders: [Border], id: CutId, earlier: Panel) -> List<Border> {
  claim is_without_cut(borders, result, id, earlier)
  claim is_respliced(borders, result, id, earlier)

  borders.flat_map(border => {
    if border.cut.id != id { return [border] }
    if border.side == :first { return [] }
    earlier.borders.filter(inherited => inherited.side == :second and not borders.has(inherited))
  })
}
