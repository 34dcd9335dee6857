// The row of walls that every pattern is laid out round, and the shape of each.
import ./dimensions { Dimensions }
import ./outlines { Corner, at }
import ./panels { Wall }
import ./shapes { Shape, mirrored, plain, practical }

// A lid that closes outside the end walls has to reach past the front wall too.
pub fn second_face_width(size: Dimensions) -> F64 {
  size.face_width + max(0, size.details.lid_overhang)
}

pub fn hood_depth(size: Dimensions) -> F64 { practical(34, 0.8 * size.side_width, size) }

// A wall's left edge and its width.
pub fn span(wall: Wall, size: Dimensions) -> (F64, F64) {
  (face, side, back) = (size.face_width, size.side_width, second_face_width(size))
  match wall {
    :hood_front => (-side - back - hood_depth(size), hood_depth(size))
    :second_face => (-side - back, back)
    :left_side => (-side, side)
    :main_face => (0, face)
    :right_side => (face, side)
  }
}

pub fn wall_shape(wall: Wall, size: Dimensions) -> Shape {
  match wall {
    :hood_front => hood_front(size)
    :second_face => second_face(size)
    else => plain(size.height, span(wall, size).1)
  }
}

// A tube's back, or a tray's lid. It's only hinged where it touches the wall beside it.
fn second_face(size: Dimensions) -> Shape {
  (end, depth) = (-size.details.lid_overhang, second_face_width(size))
  half: List<Corner> = [at(end, 0), at(end, depth)]
  mirrored(size.height, if end < 0 { [at(0, 0)] + half } else { half })
}

fn hood_front(size: Dimensions) -> Shape {
  mirrored(size.height, [
    at(-size.details.lid_overhang, 0),
    at(-size.details.lid_overhang, hood_depth(size)),
  ])
}
