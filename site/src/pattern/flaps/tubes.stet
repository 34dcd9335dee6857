// A tube's glue flap, its tucked and sealed ends, and its header.
import ../dimensions { CartonSize }
import ../outlines { Outline, at, point, rectangle, symmetric }
import ../shapes { Shape, clearance, glued, mirrored, plain, practical, short_of_middle, tapered }

pub const header_depth = 44.0

pub fn seam_flap(tube: CartonSize) -> Shape {
  depth = practical(20, 0.6 * tube.depth, tube)
  taper = min(0.3 * depth, tube.height / 8)
  margin = min(depth / 5, tube.height / 10)
  end = taper + margin
  glued(
    tapered(tube.height, depth, taper),
    rectangle(end, margin, tube.height - end, depth - margin),
  )
}

pub fn lid(tube: CartonSize) -> Shape { plain(tube.width, tube.depth) }

// It has a slit at each end of its hinge, to lock under a dust flap.
pub fn tuck(tube: CartonSize) -> Shape {
  depth = practical(21, min(0.7 * tube.depth, 0.45 * tube.height), tube)
  gap = clearance(tube)
  slit = min(8, tube.width / 8)
  radius = min(depth * 5 / 7, tube.width / 4)
  mirrored(tube.width, [at(gap + slit, 0), at(gap, 0), at(gap, depth, radius: radius)])
}

// Its shoulders catch the tuck, and keep their size unless the flap is too small for them.
pub fn dust_flap(tube: CartonSize) -> Shape {
  reach = min((0.6 * tube.depth).clamp(15, 60), short_of_middle(tube.width, tube))
  scale = min(1, min(tube.depth / 60, reach / 36))
  edge = clearance(tube) / 2
  mirrored(tube.depth, [
    at(0, 0),
    at(edge, 7 * scale),
    at(edge + 4 * scale, 11 * scale),
    at(edge + 8 * scale, reach, radius: 4 * scale),
  ])
}

pub fn seal_ear(tube: CartonSize) -> Shape {
  reach = min((tube.depth * 7 / 15).clamp(12, 50), short_of_middle(tube.width, tube))
  tapered(tube.depth, reach, 2 * clearance(tube))
}

pub fn full_inner(tube: CartonSize) -> Shape {
  depth = tube.depth - 1.5 * clearance(tube)
  margin = min(8, depth / 5)
  inner_flap(tube, depth, margin, depth - margin)
}

pub fn short_inner(tube: CartonSize) -> Shape {
  depth = practical(24, tube.depth * 2 / 5, tube)
  inner_flap(tube, depth, depth / 4, depth * 19 / 24)
}

fn inner_flap(tube: CartonSize, depth: F64, glue_from: F64, glue_to: F64) -> Shape {
  end = min(10, tube.width / 6)
  patch = rectangle(end, glue_from, tube.width - end, glue_to)
  glued(tapered(tube.width, depth, clearance(tube)), patch)
}

// A long slot with a notch above it, made larger all round by `extra`.
fn peg_hole(tube: CartonSize, extra: F64) -> Outline {
  scale = min(1, tube.width / 80)
  end = tube.width / 2 - 24 * scale - extra
  symmetric(tube.width, [
    at(end, 14 - extra, radius: 5 * scale),
    at(end, 24 + extra, radius: 5 * scale),
    at(end + 17 * scale, 24 + extra),
    at(end + 18 * scale, 24 + 8 * scale + extra, radius: 6 * scale),
  ])
}

pub fn header(tube: CartonSize) -> Shape {
  Shape { ..plain(tube.width, header_depth), holes: [peg_hole(tube, 0)] }
}

// Its foot is glued inside the back wall, so it narrows to pass between the sides.
pub fn header_lining(tube: CartonSize) -> Shape {
  foot = practical(14, 0.45 * tube.height, tube)
  (depth, inset) = (header_depth + foot, 1.5 * tube.board)
  end = min(10, tube.width / 4)
  hole = peg_hole(tube, min(1, 2 * tube.board))
  Shape {
    ..mirrored(tube.width, [
      at(0, 0),
      at(0, header_depth - 8),
      at(inset, header_depth - 2),
      at(inset, depth),
    ]),
    holes: [hole.map(it => point(it.x, header_depth - it.y))],
    glue: [rectangle(end, header_depth + foot / 7, tube.width - end, depth - foot * 2 / 7)],
  }
}
