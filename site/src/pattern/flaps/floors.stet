// The flaps of a tube's locked floor, which is a snap lock or a crash lock.
import ../dimensions { CartonSize }
import ../outlines { at, point, through }
import ../shapes { Shape, clearance, cut, mirrored, practical, tapered }

// How far a locked floor's long flaps reach past its middle.
fn floor_lap(tube: CartonSize) -> F64 { practical(16, tube.depth / 3, tube) }

// How far a snap lock's notch is from each side wall.
fn notch_inset(tube: CartonSize) -> F64 { min(0.6 * tube.depth, 0.3 * tube.width) }

fn tongue_inset(tube: CartonSize) -> F64 { notch_inset(tube) + clearance(tube) / 2 }

pub fn snap_socket(tube: CartonSize) -> Shape {
  (middle, lap, notch) = (tube.depth / 2, floor_lap(tube), notch_inset(tube))
  mirrored(tube.width, [
    at(0, 0),
    at(clearance(tube) / 2, middle + lap),
    at(notch, middle + lap, radius: lap * 5 / 16),
    at(notch, middle),
  ])
}

// Its slanting edge ends at a corner of the notch, and its hook goes on into that.
pub fn snap_side(tube: CartonSize) -> Shape {
  (middle, notch) = (tube.depth / 2, notch_inset(tube))
  hook = min(floor_lap(tube) * 7 / 8, 0.4 * notch)
  cut([
    at(0, 0),
    at(middle, notch),
    at(middle, notch + hook, radius: hook / 2),
    at(tube.depth - clearance(tube), notch + hook),
    at(tube.depth, 0),
  ])
}

pub fn snap_cover(tube: CartonSize) -> Shape {
  tapered(tube.width, tube.depth / 2, tongue_inset(tube))
}

pub fn snap_tongue(tube: CartonSize) -> Shape {
  (root, lap) = (tongue_inset(tube), floor_lap(tube))
  radius = min(lap / 2, tube.width / 12)
  mirrored(tube.width, [at(root, 0), at(root + clearance(tube) / 2, lap, radius: radius)])
}

// The two major flaps hook together at the center of the floor.
pub fn crash_major(tube: CartonSize) -> Shape {
  (width, middle) = (tube.width, tube.depth / 2)
  scale = min(floor_lap(tube) / 16, tube.depth / 60)
  gap = max(4 * scale, tube.board)
  (crease_end, edge) = (width - middle, width - gap)
  Shape {
    outline: through([
      at(0, 0),
      at(0.75 * gap, middle + 12 * scale),
      at(width / 2 - 12 * scale, middle + 12 * scale, radius: 4 * scale),
      at(width / 2, middle),
      at(crease_end, middle),
      at(crease_end + 6 * scale, middle + 14 * scale, radius: 4 * scale),
      at(edge, middle + 14 * scale, radius: 4 * scale),
      at(edge, 2.5 * gap),
      at(width, 0),
    ]),
    creases: [[point(width, 0), point(crease_end, middle)]],
    glue: [
      [
        point(crease_end + 6 * scale, middle),
        point(crease_end + 10 * scale, middle + 10 * scale),
        point(edge - 4 * scale, middle + 10 * scale),
        point(edge - 4 * scale, gap + 10 * scale),
      ],
    ],
  }
}

pub fn crash_minor(tube: CartonSize) -> Shape {
  (width, middle) = (tube.depth, tube.depth / 2)
  cut([at(0, 0), at(middle, middle), at(width * 5 / 6, middle), at(width, 0)])
}
