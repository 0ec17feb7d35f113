// Checks what callers pass in, and converts between their types and the layout's.

part of manga

fn Format.sheet(self) -> Sheet? {
  (width, height) = (try Length.of(@width), try Length.of(@height))
  smallest_panel = try PanelSize.of(@smallest_panel)
  Frame { left, top, right, bottom } = @frame
  if not (0 <= left < right <= width and 0 <= top < bottom <= height) { return none }
  if min(right - left, bottom - top) < smallest_panel { return none }
  if not 0 <= @binding_zone <= width { return none }

  Sheet {
    width,
    height,
    frame: Rectangle { left, top, right, bottom },
    row_gutter: try Length.of(@row_gutter),
    column_gutter: try Length.of(@column_gutter),
    smallest_panel,
    binding_zone: @binding_zone,
  }
}

fn Point.checked(self) -> geometry.Point fails Refusal {
  claim succeeds == (@x.abs() <= max_coordinate and @y.abs() <= max_coordinate)
  claim if succeeds { @equals(result) }

  geometry.Point {
    x: Coordinate.of(@x) else fail :out_of_range,
    y: Coordinate.of(@y) else fail :out_of_range,
  }
}

spec fn Point.equals(self, stored: geometry.Point) -> Bool { @x == stored.x and @y == stored.y }

fn Point.from(point: geometry.Point) -> Point { Point { x: point.x, y: point.y } }

fn Oval.checked(self) -> balloon.Oval fails Refusal {
  claim succeeds
    == (@centre.checked() returns _
      and 1 <= @width <= max_coordinate
      and 1 <= @height <= max_coordinate)
  claim if succeeds { @equals(result) }

  balloon.Oval {
    centre: @centre.checked(),
    width: Length.of(@width) else fail :out_of_range,
    height: Length.of(@height) else fail :out_of_range,
  }
}

spec fn Oval.equals(self, stored: balloon.Oval) -> Bool {
  @centre.equals(stored.centre) and @width == stored.width and @height == stored.height
}

fn Balloon.from(stored: balloon.Balloon) -> Balloon {
  oval = stored.oval
  Balloon {
    id: stored.id,
    oval: Oval { centre: Point.from(oval.centre), width: oval.width, height: oval.height },
  }
}

fn panels_of(its_page: Page) -> List<PanelLayout> {
  its_page.panels.map(panel => {
    PanelLayout {
      id: panel.id,
      outline: outline(panel.shape),
      balloons: panel.balloons.map(Balloon.from),
    }
  })
}

spec fn PanelLayout.shows(self, panel: Panel) -> Bool {
  @id == panel.id and @balloons.size == panel.balloons.size and every at, stored in panel.balloons {
    @balloons[at].id == stored.id and @balloons[at].oval.equals(stored.oval)
  }
}

fn gutters_of(its_page: Page) -> List<Gutter> {
  its_page.gutters().map(((cut, shape)) => {
    Gutter { cut: cut.id, through: Point.from(cut.through), outline: outline(shape) }
  })
}

fn outline(shape: Shape) -> List<Vertex> {
  shape.edges.map(edge => {
    corner = edge.from
    Vertex { x: quotient(corner.x, corner.w), y: quotient(corner.y, corner.w) }
  })
}

// Divides in two steps, so that a corner on a whole number comes out exactly.
fn quotient(numerator: i128, denominator: geometry.Denominator) -> F64 {
  F64(numerator / denominator) + F64(Int(numerator % denominator)) / F64(denominator)
}
