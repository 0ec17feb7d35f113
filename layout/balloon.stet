import ./geometry { Bound, Length, Point, Rectangle }
import ./ids { BalloonId }

// A balloon counts as the whole box around it, whatever shape it's drawn in.
pub data Oval { centre: Point, width: Length, height: Length }
pub data Balloon { id: BalloonId, oval: Oval }

pub fn Balloon.is_within(self, bounds: [Bound]) -> Bool {
  bounds.all(bound => bound.contains(@oval.centre))
}

// Returns the balloon as it is if its centre is within the bounds. Otherwise it's moved the
// shortest way that brings all of it inside, or if it's too large for that, its middle part.
pub fn Balloon.kept_within(self, bounds: [Bound], frame: Rectangle) -> Balloon {
  claim result.is_within(bounds) and result.is_moved_from(self)
  claim if @is_within(bounds) { result == self }

  if @is_within(bounds) { return self }

  var width: Extent = @oval.width, height: Extent = @oval.height
  loop {
    decreases width + height

    // The extra unit leaves room to round the centre to whole numbers.
    insets = bounds.map(bound => bound.inset_for_box(width + 1, height + 1))
    if frame.clipped(insets) is some(room) {
      moved = Balloon { id: @id, oval: Oval { ..@oval, centre: room.nearest_to(@oval.centre) } }
      if not moved.is_within(bounds) { panic("rounding leaves a balloon's centre in its panel") }
      return moved
    }

    if width + height == 0 { panic("the smallest panel has room for a point") }
    (width, height) = (width / 2, height / 2)
  }
}

type Extent = Int where 0 <= it <= geometry.max_coordinate

// It's the same balloon, though perhaps not in the same place.
pub spec fn Balloon.is_moved_from(self, other: Balloon) -> Bool {
  @id == other.id and @oval.width == other.oval.width and @oval.height == other.oval.height
}

// The lists have the same balloons, of the same sizes and in the same order.
pub spec fn are_the_same(before: [Balloon], after: [Balloon]) -> Bool {
  after.size == before.size and every at in 0..after.size { after[at].is_moved_from(before[at]) }
}

pub spec fn have_distinct_ids(balloons: [Balloon]) -> Bool {
  every j in 0..balloons.size {
    every i in 0..j { balloons[i].id != balloons[j].id }
  }
}

pub spec fn share_no_id(balloons: [Balloon], others: [Balloon]) -> Bool {
  every balloon in balloons {
    every other in others { balloon.id != other.id }
  }
}
