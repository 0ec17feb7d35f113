import ./geometry { Bound, Length, Point, Rectangle }
import ./ids { BalloonId }
import ./nearest { nearest_point }

// A balloon counts as the whole box around it, whatever shape it's drawn in.
pub data Oval { centre: Point, width: Length, height: Length }
pub data Balloon { id: BalloonId, oval: Oval }

pub fn Balloon.is_within(self, bounds: [Bound]) -> Bool {
  bounds.all(bound => bound.contains(@oval.centre))
}

// Returns the balloon as it is if its centre is within the bounds. Otherwise it's moved the
// shortest way that brings all of it inside, or if it's too large or that's too far, its middle
// part.
fn Balloon.kept_within(self, bounds: [Bound], frame: Rectangle) -> Balloon {
  proved require has_a_point(bounds, frame)
  claim result.is_within(bounds) and result.is_moved_from(self)
  claim result.is_settled(self, bounds, frame)

  // **No balloon is thrown.**
  claim stays_near(result.oval.centre, @oval, bounds, frame)

  if @is_within(bounds) { return self }

  start = @oval.centre
  closest = nearest_place(start, 0, 0, bounds, frame) else never
  limit = closest.distance(start) + max(@oval.width, @oval.height)
  proof geometry.distances_keep_their_order(start)

  var width: Extent = @oval.width, height: Extent = @oval.height
  loop {
    invariant every centre: Point {
      if centre.distance(start) <= limit
          and is_landing(centre, @oval, width, height, bounds, frame) {
        is_landing(centre, @oval, @oval.width, @oval.height, bounds, frame)
      }
    }

    decreases width + height

    if nearest_place(start, width, height, bounds, frame) is some(centre)
        and centre.distance(start) <= limit {
      return Balloon { id: @id, oval: Oval { ..@oval, centre } }
    }

    (width, height) = (width / 2, height / 2)
  }
}

type Extent = Int where 0 <= it <= geometry.max_coordinate

pub spec fn has_a_point(bounds: [Bound], frame: Rectangle) -> Bool {
  any point: Point { has_box_inside(point, 0, 0, bounds, frame) }
}

// Returns the nearest centre at which a box is within the bounds.
fn nearest_place(
  start: Point,
  width: Extent,
  height: Extent,
  bounds: [Bound],
  frame: Rectangle,
) -> Point? {
  claim if result is some(centre) {
    has_box_inside(centre, width, height, bounds, frame)
      and is_nearest(centre, start, width, height, bounds, frame)
  } else {
    every centre: Point { not has_box_inside(centre, width, height, bounds, frame) }
  }

  insets = bounds.map(bound => bound.inset_for_box(width, height))
  nearest_point(frame, insets, start)
}

pub fn all_kept_within(balloons: [Balloon], bounds: [Bound], frame: Rectangle) -> List<Balloon> {
  proved require has_a_point(bounds, frame)
  claim are_the_same(balloons, result) and are_settled(balloons, result, bounds, frame)
  claim every kept in result {
    every bound in bounds { bound.contains(kept.oval.centre) }
  }

  balloons.map(balloon => balloon.kept_within(bounds, frame))
}

pub spec fn are_settled(
  before: [Balloon],
  after: [Balloon],
  bounds: [Bound],
  frame: Rectangle,
) -> Bool {
  opaque

  after.size == before.size
    and every at in 0..after.size { after[at].is_settled(before[at], bounds, frame) }
}

// The balloon stayed put if it could, and otherwise landed where it should.
spec fn Balloon.is_settled(self, before: Balloon, bounds: [Bound], frame: Rectangle) -> Bool {
  if every bound in bounds { bound.contains(before.oval.centre) } { return self == before }
  stays_near(@oval.centre, before.oval, bounds, frame)
    and is_landing(@oval.centre, before.oval, before.oval.width, before.oval.height, bounds, frame)
}

// No place where the box fits is nearer to where the balloon was. If it fits nowhere, or only too
// far away, that goes for its middle half instead.
spec fn is_landing(
  centre: Point,
  before: Oval,
  width: Extent,
  height: Extent,
  bounds: [Bound],
  frame: Rectangle,
) -> Bool {
  decreases width + height

  if has_box_inside(centre, width, height, bounds, frame) {
    return is_nearest(centre, before.centre, width, height, bounds, frame)
  }

  width + height > 0
    and every other: Point {
      not (has_box_inside(other, width, height, bounds, frame)
        and stays_near(other, before, bounds, frame))
    }
    and is_landing(centre, before, width / 2, height / 2, bounds, frame)
}

spec fn is_nearest(
  centre: Point,
  start: Point,
  width: Int,
  height: Int,
  bounds: [Bound],
  frame: Rectangle,
) -> Bool {
  every other: Point {
    if has_box_inside(other, width, height, bounds, frame) {
      centre.squared_distance(start) <= other.squared_distance(start)
    }
  }
}

// The balloon goes no further than it would have to, to any place that holds just its centre, plus
// its own longer side.
spec fn stays_near(centre: Point, before: Oval, bounds: [Bound], frame: Rectangle) -> Bool {
  every other: Point {
    if has_box_inside(other, 0, 0, bounds, frame) {
      centre.distance(before.centre)
        <= other.distance(before.centre) + max(before.width, before.height)
    }
  }
}

// A box of this size around the centre is within the bounds.
spec fn has_box_inside(
  centre: Point,
  width: Int,
  height: Int,
  bounds: [Bound],
  frame: Rectangle,
) -> Bool {
  frame.contains(centre) and every bound in bounds { bound.contains_box(centre, width, height) }
}

// It's the same balloon, though perhaps not in the same place.
pub spec fn Balloon.is_moved_from(self, other: Balloon) -> Bool {
  @id == other.id and @oval.width == other.oval.width and @oval.height == other.oval.height
}

// The lists have the same balloons, of the same sizes and in the same order.
pub spec fn are_the_same(before: [Balloon], after: [Balloon]) -> Bool {
  after.size == before.size and every at in 0..after.size { after[at].is_moved_from(before[at]) }
}

pub spec fn have_distinct_ids(balloons: [Balloon]) -> Bool {
  every j in 0..balloons.size {
    every i in 0..j { balloons[i].id != balloons[j].id }
  }
}

pub spec fn share_no_id(balloons: [Balloon], others: [Balloon]) -> Bool {
  every balloon in balloons {
    every other in others { balloon.id != other.id }
  }
}
