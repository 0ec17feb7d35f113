// Finds the nearest whole-number point of a convex region.
//
// Rounding the nearest exact point wouldn't do. It may fall outside, and a region that's shrunk to
// allow for that loses its sharp tips, or vanishes if it's thin.

import ./geometry { Coordinate, HalfPlane, Point, Rectangle }

pub spec fn is_in_region(point: Point, frame: Rectangle, bounds: [HalfPlane]) -> Bool {
  frame.contains(point) and every bound in bounds { bound.contains(point) }
}

// Returns the point of the frame that's within the bounds and nearest to the target.
pub fn nearest_point(frame: Rectangle, bounds: [HalfPlane], target: Point) -> Point? {
  claim if result is some(found) { is_in_region(found, frame, bounds) }
  claim every point: Point {
    if is_in_region(point, frame, bounds) { is_as_near(result, point, target) }
  }

  var best: Point? = none, pending = List<Band>()
  pending.push(try Band.new(frame.top, frame.bottom, frame, bounds, target))
  while pending.pop() is some(band) {
    invariant every other in pending { other.is_hopeful(frame, bounds, target) }
    invariant every point: Point {
      if is_in_region(point, frame, bounds) {
        is_as_near(best, point, target)
          or any other in pending { other.top <= point.y <= other.bottom }
      }
    }

    decreases pending.sum(other => 2 * (other.bottom - other.top) + 1)

    if is_as_near(best, band.hope, target) { continue }
    if band.top == band.bottom {
      best = band.hope
    } else {
      pending.append(band.halves(frame, bounds, target))
    }
  }

  best
}

fn is_as_near(best: Point?, point: Point, target: Point) -> Bool {
  best is some(found) and found.squared_distance(target) <= point.squared_distance(target)
}

// Some consecutive rows, and the best that can be hoped for in them.
data Band { top: Coordinate, bottom: Coordinate, hope: Point } where top <= bottom

// No point of the region in these rows is nearer than the hope. For one row, the hope is real.
spec fn Band.is_hopeful(self, frame: Rectangle, bounds: [HalfPlane], target: Point) -> Bool {
  frame.top <= @top
    and @bottom <= frame.bottom
    and (@top < @bottom or is_in_region(@hope, frame, bounds))
    and every point: Point {
      if is_in_region(point, frame, bounds) and @top <= point.y <= @bottom {
        @hope.squared_distance(target) <= point.squared_distance(target)
      }
    }
}

// Returns none if the bounds plainly leave nothing of these rows.
fn Band.new(
  top: Coordinate,
  bottom: Coordinate,
  frame: Rectangle,
  bounds: [HalfPlane],
  target: Point,
) -> Band? {
  require frame.top <= top <= bottom <= frame.bottom
  claim if result is some(band) {
    band.top == top and band.bottom == bottom and band.is_hopeful(frame, bounds, target)
  } else {
    every point: Point {
      not (is_in_region(point, frame, bounds) and top <= point.y <= bottom)
    }
  }

  var left: Int = frame.left, right: Int = frame.right
  for at, bound in bounds {
    invariant frame.left <= left and right <= frame.right
    invariant every point: Point {
      if is_in_region(point, frame, bounds) and top <= point.y <= bottom {
        left <= point.x <= right
      }
    }

    invariant every point: Point {
      if top == point.y == bottom and left <= point.x <= right {
        every done in bounds[..at] { done.contains(point) }
      }
    }

    // In the row where the bound leaves the most room, a * x has to be at least this.
    least = bound.c - bound.b * (if bound.b > 0 { bottom } else { top })
    if bound.a > 0 {
      left = max(left, least.ceil_div(bound.a))
    } else if bound.a < 0 {
      right = min(right, -least.ceil_div(-bound.a))
    } else if least > 0 {
      return none
    }
  }

  if left > right { return none }
  Band {
    top,
    bottom,
    hope: Point { x: target.x.clamp(left, right), y: target.y.clamp(top, bottom) },
  }
}

// Returns the halves that may hold a point of the region, with the more hopeful one last.
fn Band.halves(self, frame: Rectangle, bounds: [HalfPlane], target: Point) -> List<Band> {
  require frame.top <= @top < @bottom <= frame.bottom
  claim every half in result { half.is_hopeful(frame, bounds, target) }
  claim every point: Point {
    if is_in_region(point, frame, bounds) and @top <= point.y <= @bottom {
      any half in result { half.top <= point.y <= half.bottom }
    }
  }

  claim result.sum(other => 2 * (other.bottom - other.top) + 1) <= 2 * (@bottom - @top)

  middle = (@top + @bottom).floor_div(2)
  var halves = List<Band>()
  if Band.new(@top, middle, frame, bounds, target) is some(upper) { halves.push(upper) }
  if Band.new(middle + 1, @bottom, frame, bounds, target) is some(lower) { halves.push(lower) }
  if halves is [upper, lower] and is_as_near(upper.hope, lower.hope, target) { halves.swap(0, 1) }
  halves
}
