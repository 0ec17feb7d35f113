// Adding, placing and removing balloons.

part of page

pub fn Page.add_balloon(edit self, panel: PanelId, oval: Oval) -> BalloonId fails Refusal {
  claim if fails { identical(self, old self) }
  claim @id == old @id and @sheet == old @sheet
  claim succeeds == (old self).can_add_balloon(panel, oval.centre)
  claim if succeeds { is_balloon_added(old self, self, panel, result, oval) }
  claim if succeeds { result == BalloonId { page: @id, number: old @next_number } }

  at = @position(panel)
  id = BalloonId { page: @id, number: @unused_number() }
  balloons = @panels[at].balloons + [Balloon { id, oval }]
  @panels[at] = @panels[at].with_balloons(balloons, @sheet) else fail :outside_panel
  @next_number += 1
  id
}

pub spec fn Page.can_add_balloon(self, id: PanelId, centre: Point) -> Bool {
  @has_ids_left() and any panel in @panels { panel.id == id and panel.contains(centre, @sheet) }
}

// The balloon has an id that's new to the page, and comes after the panel's others.
pub spec fn is_balloon_added(
  before: Page,
  after: Page,
  owner: PanelId,
  id: BalloonId,
  oval: Oval,
) -> Bool {
  not before.has_balloon(id) and any at, panel in before.panels {
    panel.id == owner
      and are_balloons_set(before, after, at, panel.balloons + [Balloon { id, oval }])
  }
}

pub fn Page.place_balloon(edit self, id: BalloonId, oval: Oval) fails Refusal {
  claim if fails { identical(self, old self) }
  claim @id == old @id and @sheet == old @sheet
  claim succeeds == (old self).can_place_balloon(id, oval.centre)
  claim if succeeds { is_balloon_placed(old self, self, id, oval) }

  (at, k) = @find_balloon(id)
  var balloons = @panels[at].balloons
  balloons[k].oval = oval
  @set_balloons(at, balloons)
}

pub spec fn Page.can_place_balloon(self, id: BalloonId, centre: Point) -> Bool {
  any panel in @panels {
    panel.contains(centre, @sheet) and any balloon in panel.balloons { balloon.id == id }
  }
}

// The balloon keeps its panel, and its place among that panel's others.
pub spec fn is_balloon_placed(before: Page, after: Page, id: BalloonId, oval: Oval) -> Bool {
  any at, panel in before.panels {
    any k, balloon in panel.balloons {
      balloon.id == id
        and are_balloons_set(before, after, at, panel.balloons.with_item_at(k, Balloon {
          id,
          oval,
        }))
    }
  }
}

pub fn Page.remove_balloon(edit self, id: BalloonId) fails Refusal {
  claim if fails { identical(self, old self) }
  claim @id == old @id and @sheet == old @sheet
  claim succeeds == (old self).has_balloon(id)
  claim if succeeds { is_balloon_removed(old self, self, id) }

  (at, k) = @find_balloon(id)
  var balloons = @panels[at].balloons
  _ = balloons.remove(k)
  @set_balloons(at, balloons)
}

// The balloon is gone from the page, and it's the only one that is.
pub spec fn is_balloon_removed(before: Page, after: Page, id: BalloonId) -> Bool {
  not after.has_balloon(id) and any at, panel in before.panels {
    any k, balloon in panel.balloons {
      balloon.id == id and are_balloons_set(before, after, at, panel.balloons.without(k))
    }
  }
}

pub spec fn Page.has_balloon(self, id: BalloonId) -> Bool {
  any panel in @panels {
    any balloon in panel.balloons { balloon.id == id }
  }
}

// One panel has these balloons now, and nothing else about any panel has changed.
spec fn are_balloons_set(before: Page, after: Page, at: Int, balloons: [Balloon]) -> Bool {
  after.panels.size == before.panels.size and every k, panel in after.panels {
    panel.id == before.panels[k].id
      and panel.borders == before.panels[k].borders
      and panel.shape == before.panels[k].shape
      and if k == at {
        panel.balloons == balloons
      } else {
        panel.balloons == before.panels[k].balloons
      }
  }
}

fn Page.set_balloons(edit self, at: Size, take balloons: List<Balloon>) fails Refusal {
  require at < @panels.size
  proved require have_distinct_ids(balloons)
  proved require every balloon in balloons {
    any own in @panels[at].balloons { own.id == balloon.id }
  }

  claim if fails {
    identical(self, old self)
  } else {
    are_balloons_set(old self, self, at, balloons)
  }

  claim succeeds
    == every balloon in balloons { (old @panels)[at].contains(balloon.oval.centre, @sheet) }

  @panels[at] = @panels[at].with_balloons(balloons, @sheet) else fail :outside_panel
}

// Returns the position of the panel that a balloon belongs to, and the balloon's place in it.
fn Page.find_balloon(self, id: BalloonId) -> (Size, Size) fails Refusal {
  claim succeeds == @has_balloon(id)
  claim if succeeds {
    result.0 < @panels.size and result.1 < @panels[result.0].balloons.size
  }

  claim if succeeds { @panels[result.0].balloons[result.1].id == id }

  for at, panel in @panels {
    if panel.balloons.find_where(balloon => balloon.id == id) is some(k) { return (at, k) }
  }

  fail :unknown_balloon
}
