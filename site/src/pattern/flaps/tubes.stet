// A tube's glue flap, its tucked and sealed ends, and its header.
import ../dimensions { Dimensions }
import ../outlines { Outline, at, point, rectangle, symmetric }
import ../shapes { Shape, clearance, glued, mirrored, plain, practical, short_of_middle, tapered }

pub const header_depth = 44.0

pub fn seam_flap(size: Dimensions) -> Shape {
  depth = practical(20, 0.6 * size.side_width, size)
  taper = min(0.3 * depth, size.height / 8)
  margin = min(depth / 5, size.height / 10)
  end = taper + margin
  glued(
    tapered(size.height, depth, taper),
    rectangle(end, margin, size.height - end, depth - margin),
  )
}

pub fn lid(size: Dimensions) -> Shape { plain(size.face_width, size.side_width) }

// It has a slit at each end of its hinge, to lock under a dust flap.
pub fn tuck(size: Dimensions) -> Shape {
  depth = practical(21, min(0.7 * size.side_width, 0.45 * size.height), size)
  gap = clearance(size)
  slit = min(8, size.face_width / 8)
  radius = min(depth * 5 / 7, size.face_width / 4)
  mirrored(size.face_width, [at(gap + slit, 0), at(gap, 0), at(gap, depth, radius: radius)])
}

// Its shoulders catch the tuck, and keep their size unless the flap is too small for them.
pub fn dust_flap(size: Dimensions) -> Shape {
  reach = min((0.6 * size.side_width).clamp(15, 60), short_of_middle(size))
  scale = min(1, min(size.side_width / 60, reach / 36))
  edge = clearance(size) / 2
  mirrored(size.side_width, [
    at(0, 0),
    at(edge, 7 * scale),
    at(edge + 4 * scale, 11 * scale),
    at(edge + 8 * scale, reach, radius: 4 * scale),
  ])
}

pub fn seal_ear(size: Dimensions) -> Shape {
  reach = min((size.side_width * 7 / 15).clamp(12, 50), short_of_middle(size))
  tapered(size.side_width, reach, 2 * clearance(size))
}

pub fn full_inner(size: Dimensions) -> Shape {
  depth = size.side_width - 1.5 * clearance(size)
  margin = min(8, depth / 5)
  inner_flap(size, depth, margin, depth - margin)
}

pub fn short_inner(size: Dimensions) -> Shape {
  depth = practical(24, size.side_width * 2 / 5, size)
  inner_flap(size, depth, depth / 4, depth * 19 / 24)
}

fn inner_flap(size: Dimensions, depth: F64, glue_from: F64, glue_to: F64) -> Shape {
  end = min(10, size.face_width / 6)
  patch = rectangle(end, glue_from, size.face_width - end, glue_to)
  glued(tapered(size.face_width, depth, clearance(size)), patch)
}

// A long slot with a notch above it, made larger all round by `extra`.
fn peg_hole(size: Dimensions, extra: F64) -> Outline {
  scale = min(1, size.face_width / 80)
  end = size.face_width / 2 - 24 * scale - extra
  symmetric(size.face_width, [
    at(end, 14 - extra, radius: 5 * scale),
    at(end, 24 + extra, radius: 5 * scale),
    at(end + 17 * scale, 24 + extra),
    at(end + 18 * scale, 24 + 8 * scale + extra, radius: 6 * scale),
  ])
}

pub fn header(size: Dimensions) -> Shape {
  Shape { ..plain(size.face_width, header_depth), holes: [peg_hole(size, 0)] }
}

// Its foot is glued inside the back wall, so it narrows to pass between the sides.
pub fn header_lining(size: Dimensions) -> Shape {
  foot = practical(14, 0.45 * size.height, size)
  (depth, inset) = (header_depth + foot, 1.5 * size.board)
  end = min(10, size.face_width / 4)
  hole = peg_hole(size, min(1, 2 * size.board))
  Shape {
    ..mirrored(size.face_width, [
      at(0, 0),
      at(0, header_depth - 8),
      at(inset, header_depth - 2),
      at(inset, depth),
    ]),
    holes: [hole.map(it => point(it.x, header_depth - it.y))],
    glue: [rectangle(end, header_depth + foot / 7, size.face_width - end, depth - foot * 2 / 7)],
  }
}
