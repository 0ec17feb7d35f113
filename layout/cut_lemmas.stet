part of cut

// The two sides of a cut have no point in common, and are at least its gutter apart.
pub proof fn sides_are_apart(cut: Cut, corner: Corner) {
  spec first = cut.border(:first).bound()
  spec second = cut.border(:second).bound()

  claim first.depth(corner) < 0 or second.depth(corner) < 0
  claim first.a == -second.a and first.b == -second.b
  claim first.c + second.c >= cut.gutter * geometry.vector_length(cut.a, cut.b)
}

// What's on the first side of a cut is above it or to its right. Unless the cut is a "/", it's
// never below it or to its left.
pub proof fn first_side_is_upper_or_right(cut: Cut) {
  spec is_upper = every first: Point {
    every second: Point {
      if cut.parts(first, second) and first.x == second.x { first.y < second.y }
    }
  }

  spec is_right = every first: Point {
    every second: Point {
      if cut.parts(first, second) and first.y == second.y { first.x > second.x }
    }
  }

  claim if cut.is_rising() { is_upper or is_right } else { is_upper and is_right }
  claim every first: Point {
    every second: Point {
      if cut.parts(first, second) {
        cut.side_of(first) == :first and cut.side_of(second) == :second
      }
    }
  }
}

spec fn Cut.parts(self, first: Point, second: Point) -> Bool {
  @border(:first).bound().contains(first) and @border(:second).bound().contains(second)
}

// A reader never enters a panel in the half of a "/" that's read second. Where two corners tie,
// that half has at most one of them.
pub proof fn reader_never_starts_in_second_half(cut: Cut, shape: Shape) {
  require cut.is_rising(), cut.has_first_side_for(shape)
  claim any corner in shape.top_right_corners() { cut.border(:second).bound().depth(corner) < 0 }

  corners = shape.top_right_corners()
  prove any corner in corners { lean(cut, corner.spot()) >= 0 }
  prove every corner in corners {
    lean(cut, corner.spot()) < 0 or cut.border(:second).bound().depth(corner) < 0
  } by {
    sides_are_apart(cut, corner)
  }
}

// A cut is backward just if a new one through any two points of its line faces the other way.
pub proof fn backward_means_redrawn_the_other_way(
  cut: Cut,
  shape: Shape,
  from: Point,
  to: Point,
  sheet: Sheet,
) {
  require cut.is_parallel_to(cut.through, from), cut.is_parallel_to(from, to)
  claim if Cut.new(cut.id, shape, from, to, sheet) is some(fresh) {
    cut.is_backward_across(shape) == (fresh.a * cut.a + fresh.b * cut.b < 0)
  }

  fresh = Cut.new(cut.id, shape, from, to, sheet) else return
  prove fresh.a * cut.b == fresh.b * cut.a
  parallel_cuts_are_as_steep(cut, fresh)
  spec way = (fresh.a * cut.a + fresh.b * cut.b).sign()
  prove way != 0 and fresh.a.sign() == way * cut.a.sign() and fresh.b.sign() == way * cut.b.sign()
  prove every spot: Spot { lean(fresh, spot).sign() == way * lean(cut, spot).sign() } by {
    cuts_on_one_line_lean_alike(cut, fresh, spot)
  }

  // Some corner decides, so the two can't both have all of them on their first sides.
  prove not shape.top_right_corners().is_empty()
}

proof fn cuts_on_one_line_lean_alike(one: Cut, other: Cut, spot: Spot) {
  require one.a * other.b == one.b * other.a, one.is_parallel_to(one.through, other.through)
  claim lean(other, spot).sign()
    == (other.a * one.a + other.b * one.b).sign() * lean(one, spot).sign()

  (x, y) = (spot.x - spot.w * other.through.x, spot.y - spot.w * other.through.y)
  prove lean(other, spot) == 2 * (other.a * x + other.b * y)
  prove lean(one, spot) == 2 * (one.a * x + one.b * y)
  prove lean(other, spot) * (one.a * one.a + one.b * one.b)
    == (other.a * one.a + other.b * one.b) * lean(one, spot)
}

proof fn parallel_cuts_are_as_steep(one: Cut, other: Cut) {
  claim if one.a * other.b == one.b * other.a {
    (one.a.abs() <= one.b.abs()) == (other.a.abs() <= other.b.abs())
  }
}

// The order of a turn's two points changes nothing but the point that the gutter reads back with.
pub proof fn turning_ignores_the_order_of_points(cut: Cut, from: Point, to: Point, sheet: Sheet) {
  require cut.has_gutter_for(sheet)
  claim if cut.turned(from, to, sheet) returns one {
    cut.turned(to, from, sheet) returns other
      and other == Border { ..one, cut: one.cut.moved_to(to) }
      and every side: Side {
        other.cut.border(side).bound() == one.cut.border(side).bound()
      }
  }
}
