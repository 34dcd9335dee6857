// The flaps of a tube's locked floor, which is a snap lock or a crash lock.
import ../dimensions { Dimensions }
import ../outlines { at, point, through }
import ../shapes { Shape, clearance, cut, mirrored, practical, tapered }

// How far a locked floor's long flaps reach past its middle.
fn floor_lap(size: Dimensions) -> F64 { practical(16, size.side_width / 3, size) }

// How far a snap lock's notch is from each side wall.
fn notch_inset(size: Dimensions) -> F64 { min(0.6 * size.side_width, 0.3 * size.face_width) }

fn tongue_inset(size: Dimensions) -> F64 { notch_inset(size) + clearance(size) / 2 }

pub fn snap_socket(size: Dimensions) -> Shape {
  (middle, lap, notch) = (size.side_width / 2, floor_lap(size), notch_inset(size))
  mirrored(size.face_width, [
    at(0, 0),
    at(clearance(size) / 2, middle + lap),
    at(notch, middle + lap, radius: lap * 5 / 16),
    at(notch, middle),
  ])
}

// Its slanting edge ends at a corner of the notch, and its hook goes on into that.
pub fn snap_side(size: Dimensions) -> Shape {
  (middle, notch) = (size.side_width / 2, notch_inset(size))
  hook = min(floor_lap(size) * 7 / 8, 0.4 * notch)
  cut([
    at(0, 0),
    at(middle, notch),
    at(middle, notch + hook, radius: hook / 2),
    at(size.side_width - clearance(size), notch + hook),
    at(size.side_width, 0),
  ])
}

pub fn snap_cover(size: Dimensions) -> Shape {
  tapered(size.face_width, size.side_width / 2, tongue_inset(size))
}

pub fn snap_tongue(size: Dimensions) -> Shape {
  (root, lap) = (tongue_inset(size), floor_lap(size))
  radius = min(lap / 2, size.face_width / 12)
  mirrored(size.face_width, [at(root, 0), at(root + clearance(size) / 2, lap, radius: radius)])
}

// The two major flaps hook together at the center of the floor.
pub fn crash_major(size: Dimensions) -> Shape {
  (width, middle) = (size.face_width, size.side_width / 2)
  scale = min(floor_lap(size) / 16, size.side_width / 60)
  gap = max(4 * scale, size.board)
  (crease_end, edge) = (width - middle, width - gap)
  Shape {
    outline: through([
      at(0, 0),
      at(0.75 * gap, middle + 12 * scale),
      at(width / 2 - 12 * scale, middle + 12 * scale, radius: 4 * scale),
      at(width / 2, middle),
      at(crease_end, middle),
      at(crease_end + 6 * scale, middle + 14 * scale, radius: 4 * scale),
      at(edge, middle + 14 * scale, radius: 4 * scale),
      at(edge, 2.5 * gap),
      at(width, 0),
    ]),
    creases: [[point(width, 0), point(crease_end, middle)]],
    glue: [
      [
        point(crease_end + 6 * scale, middle),
        point(crease_end + 10 * scale, middle + 10 * scale),
        point(edge - 4 * scale, middle + 10 * scale),
        point(edge - 4 * scale, gap + 10 * scale),
      ],
    ],
  }
}

pub fn crash_minor(size: Dimensions) -> Shape {
  (width, middle) = (size.side_width, size.side_width / 2)
  cut([at(0, 0), at(middle, middle), at(width * 5 / 6, middle), at(width, 0)])
}
