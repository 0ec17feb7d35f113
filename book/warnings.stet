// The three lists of warnings. Book.warnings claims what's in each.

part of manga

fn Book.near_binding(self) -> List<BalloonId> {
  var found = List<BalloonId>()
  for at in 0..@pages.size { found.append(@near_binding_on(at)) }
  found
}

fn Book.split_pictures(self) -> List<Picture> {
  facing = @facing_pages()
  var found = List<Picture>()
  for picture in @pictures {
    if not facing.has(picture) { found.push(picture) }
  }

  found
}

fn Book.backward_cuts(self) -> List<CutId> {
  var found = List<CutId>()
  for each_page in @pages { found.append(each_page.backward_cuts()) }
  found
}

fn Book.near_binding_on(self, at: Size) -> List<BalloonId> {
  require at < @pages.size
  claim every id: BalloonId { result.has(id) == @has_in_zone(at, id) }

  @pages[at].panels
    .flat_map(panel => panel.balloons)
    .filter(stored => is_near_binding(stored.oval, @side_at(at), @sheet))
    .map(stored => stored.id)
}

fn is_near_binding(oval: balloon.Oval, side: PageSide, sheet: Sheet) -> Bool {
  distance = match side {
    :left => sheet.width - oval.centre.x
    :right => oval.centre.x
  }

  2 * (distance - sheet.binding_zone) < oval.width
}

// Some of the balloon is in the zone along a right page's left edge, or a left page's right edge.
// Everything is doubled, since a balloon's width may be odd.
spec fn Book.has_in_zone(self, at: Int, id: BalloonId) -> Bool {
  0 <= at < @pages.size and any panel in @pages[at].panels {
    any stored in panel.balloons {
      stored.id == id
        and if @side_at(at) == :right {
          2 * stored.oval.centre.x - stored.oval.width < 2 * @sheet.binding_zone
        } else {
          2 * stored.oval.centre.x + stored.oval.width > 2 * (@sheet.width - @sheet.binding_zone)
        }
    }
  }
}

// Returns each pair of pages that face each other, as a picture across them would name it.
fn Book.facing_pages(self) -> Set<Picture> {
  var facing = Set<Picture>()
  for at in 1..@pages.size {
    invariant every picture: Picture {
      facing.has(picture) == any done in 1..at {
        @pages[done - 1].id == picture.right
          and @pages[done].id == picture.left
          and @side_at(done) == :left
      }
    }

    if @side_at(at) == :left {
      facing.add(Picture { right: @pages[at - 1].id, left: @pages[at].id })
    }
  }

  facing
}
