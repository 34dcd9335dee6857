// Where each panel lies on the flat sheet. The origin is the main face's top left corner.
import ./dimensions { Dimensions }
import ./flaps { flap_shape, hinge_distance, inner_neighbor }
import ./outlines { Outline, Point, point }
import ./panels { Edge, Flap, Panel, Wall }
import ./shapes { Shape }
import ./walls { span, wall_shape }

// The line that a panel turns on, as a point on it and two directions.
pub data Hinge { origin: Point, along: Point, outward: Point }

// The panel that this one is hinged to. The main face has none.
pub fn parent_of(panel: Panel) -> Panel? {
  match panel {
    :wall(:main_face) => none
    :wall(:left_side) | :wall(:right_side) => :wall(:main_face)
    :wall(:second_face) => :wall(:left_side)
    :wall(:hood_front) => :wall(:second_face)
    :flap(flap, wall, edge) => if inner_neighbor(flap) is some(inner) {
      :flap(inner, wall, edge)
    } else {
      :wall(wall)
    }
  }
}

pub fn hinge_of(panel: Panel, size: Dimensions) -> Hinge {
  match panel {
    :wall(wall) => wall_hinge(wall, size)
    :flap(flap, wall, edge) => flap_hinge(flap, wall, edge, size)
  }
}

fn wall_hinge(wall: Wall, size: Dimensions) -> Hinge {
  (left, width) = span(wall, size)
  (x, direction) = if left < 0 { (left + width, -1.0) } else { (left, 1.0) }
  Hinge { origin: point(x, 0), along: point(0, 1), outward: point(direction, 0) }
}

fn flap_hinge(flap: Flap, wall: Wall, edge: Edge, size: Dimensions) -> Hinge {
  (left, width) = span(wall, size)

  // The two sides' flaps mirror each other, except that a crash lock's two halves are the same.
  is_mirrored = wall == :right_side and flap != :crash_minor
  (x, direction) = if is_mirrored { (left + width, -1.0) } else { (left, 1.0) }
  overhang = if wall is :second_face | :hood_front { size.details.lid_overhang } else { 0.0 }
  (start, along, outward) = match edge {
    :top => (point(x, -overhang), point(direction, 0), point(0, -1))
    :bottom => (point(x, size.face_down + overhang), point(direction, 0), point(0, 1))
    :left => (point(left, 0), point(0, 1), point(-1, 0))
  }

  Hinge { origin: start + outward * hinge_distance(flap, size), along, outward }
}

fn Hinge.place(self, outline: Outline) -> Outline {
  outline.map(it => @origin + @along * it.x + @outward * it.y)
}

// The panel's shape, where it lies on the sheet.
pub fn laid_out(panel: Panel, size: Dimensions) -> Shape {
  hinge = hinge_of(panel, size)
  shape = match panel {
    :wall(wall) => wall_shape(wall, size)
    :flap(flap, _, _) => flap_shape(flap, size)
  }

  Shape {
    outline: hinge.place(shape.outline),
    holes: shape.holes.map(it => hinge.place(it)),
    slots: shape.slots.map(it => hinge.place(it)),
    creases: shape.creases.map(it => hinge.place(it)),
    glue: shape.glue.map(it => hinge.place(it)),
  }
}

// The two ends of the crease that joins a shape to its parent.
pub fn hinge_line(shape: Shape) -> Outline {
  [shape.outline[0], shape.outline[shape.outline.size - 1]]
}
