// Where each panel lies on the flat sheet. The origin is the main face's top left corner.
import ./outlines { Outline, Point, point }
import ./panels { Edge, Flap, Panel, Wall }
import ./shapes { Shape, face_width, height, hood_depth, inner_neighbor, side_width }

// The line that a panel turns on, as a point on it and two directions.
pub data Hinge { origin: Point, along: Point, outward: Point }

// A wall's left edge and its width.
table span(wall: Wall) -> (Int, Int) {
  :hood_front  => (-side_width - face_width - hood_depth, hood_depth)
  :second_face => (-side_width - face_width, face_width)
  :left_side   => (-side_width, side_width)
  :main_face   => (0, face_width)
  :right_side  => (face_width, side_width)
}

// The panel that this one is hinged to. The main face has none.
pub fn parent_of(panel: Panel) -> Panel? {
  match panel {
    :wall(:main_face) => none
    :wall(:left_side) | :wall(:right_side) => :wall(:main_face)
    :wall(:second_face) => :wall(:left_side)
    :wall(:hood_front) => :wall(:second_face)
    :flap(flap, wall, edge) => if inner_neighbor(flap) is some((inner, _)) {
      :flap(inner, wall, edge)
    } else {
      :wall(wall)
    }
  }
}

pub fn hinge_of(panel: Panel) -> Hinge {
  match panel {
    :wall(wall) => wall_hinge(wall)
    :flap(flap, wall, edge) => flap_hinge(flap, wall, edge)
  }
}

fn wall_hinge(wall: Wall) -> Hinge {
  (left, width) = span(wall)
  (x, direction) = if left < 0 { (left + width, -1) } else { (left, 1) }
  Hinge { origin: point(x, 0), along: point(0, 1), outward: point(direction, 0) }
}

fn flap_hinge(flap: Flap, wall: Wall, edge: Edge) -> Hinge {
  (left, width) = span(wall)

  // The two sides' flaps mirror each other, except that a crash lock's two halves are the same.
  is_mirrored = wall == :right_side and flap != :crash_minor
  (x, direction) = if is_mirrored { (left + width, -1) } else { (left, 1) }
  (start, along, outward) = match edge {
    :top => (point(x, 0), point(direction, 0), point(0, -1))
    :bottom => (point(x, height), point(direction, 0), point(0, 1))
    :left => (point(left, 0), point(0, 1), point(-1, 0))
  }

  distance = if inner_neighbor(flap) is some((_, beyond)) { beyond } else { 0 }
  Hinge { origin: start + outward * F64(distance), along, outward }
}

fn Hinge.place(self, outline: Outline) -> Outline {
  outline.map(it => @origin + @along * it.x + @outward * it.y)
}

// The panel's shape, where it lies on the sheet.
pub fn laid_out(panel: Panel) -> Shape {
  hinge = hinge_of(panel)
  shape = match panel {
    :wall(wall) => shapes.plain(height, span(wall).1)
    :flap(flap, _, _) => shapes.shape_of(flap)
  }

  Shape {
    outline: hinge.place(shape.outline),
    holes: shape.holes.map(it => hinge.place(it)),
    slots: shape.slots.map(it => hinge.place(it)),
    creases: shape.creases.map(it => hinge.place(it)),
    glue: shape.glue.map(it => hinge.place(it)),
  }
}

// The two ends of the crease that joins a shape to its parent.
pub fn hinge_line(shape: Shape) -> Outline {
  [shape.outline[0], shape.outline[shape.outline.size - 1]]
}
