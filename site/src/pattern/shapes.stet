// The shape of each flap, in millimeters. Here x runs along the hinge, and y goes out from it.
import ./dimensions { Dimensions, stock }
import ./outlines { Corner, Outline, at, point, rectangle, symmetric, through }
import ./panels { Flap }

// The flaps that use these only suit the stock size so far.
const face_width = stock.face_width
const side_width = stock.side_width
const height = stock.height
pub const hood_depth = 34.0

const header_depth = 44.0
const roof_depth = 50.0
const rim_depth = 5.0

pub data Shape {
  // The cut edge, from one end of the hinge round to the other.
  outline: Outline,
  holes: List<Outline> = [],
  // Holes that this flap needs in the panel that it's hinged to.
  slots: List<Outline> = [],
  // Creases other than the hinge.
  creases: List<Outline> = [],
  glue: List<Outline> = [],
}

// For a flap that's hinged to another, that one.
pub table inner_neighbor(flap: Flap) -> Flap? {
  :tuck          => :lid
  :header_lining => :header
  :snap_tongue   => :snap_cover
  :handle        => :roof
  :rim           => :outer_wall
  :inner_wall    => :rim
  else           => none
}

// How far out from the wall a flap's hinge is.
pub fn hinge_distance(flap: Flap, size: Dimensions) -> F64 {
  match flap {
    :tuck | :rim => size.side_width
    :header_lining => header_depth
    :snap_tongue => size.side_width / 2
    :handle => roof_depth
    :inner_wall => size.side_width + rim_depth
    else => 0
  }
}

pub fn shape_of(flap: Flap, size: Dimensions) -> Shape {
  match flap {
    :seam_flap => seam_flap(size)
    :lid => plain(size.face_width, size.side_width)
    :tuck => tuck(size)
    :dust_flap => dust_flap(size)
    :header => Shape { ..plain(size.face_width, header_depth), holes: [peg_hole(size, 0)] }
    :header_lining => header_lining(size)
    :snap_socket => face_flap([at(0, 0), at(1, 46), at(36, 46, radius: 5), at(36, 30)])
    :snap_side => cut([at(0, 0), at(30, 36), at(30, 50, radius: 7), at(58, 50), at(60, 0)])
    :snap_cover => tapered(face_width, side_width / 2, 37)
    :snap_tongue => face_flap([at(37, 0), at(38, 16, radius: 8)])
    :crash_major => crash_major()
    :crash_minor => cut([at(0, 0), at(30, 30), at(50, 30), at(60, 0)])
    :seal_ear => seal_ear(size)
    :full_inner => full_inner(size)
    :short_inner => short_inner(size)
    :roof => tapered(face_width, roof_depth, 13)
    :handle => handle()
    :gable_end => gable_end()
    :creased_wall => creased_wall()
    :glued_tab => corner_tab(side_width, 34)
    :hood_wall => hood_wall()
    :hood_tab => corner_tab(hood_depth, 20)
    :outer_wall => outer_wall()
    :rim => tapered(face_width, rim_depth, 2)
    :inner_wall => inner_wall()
    :loose_tab => side_flap([at(2, 0), at(4, 52, radius: 4)])
    :lid_wing => face_flap([at(4, 0), at(22, 42, radius: 14)])
    :front_tuck => Shape { outline: symmetric(height, [at(7, 0), at(8, 42, radius: 20)]) }
  }
}

pub fn plain(width: F64, depth: F64) -> Shape { tapered(width, depth, 0) }

fn tapered(width: F64, depth: F64, taper: F64) -> Shape {
  Shape { outline: symmetric(width, [at(0, 0), at(taper, depth)]) }
}

fn cut(corners: [Corner]) -> Shape { Shape { outline: through(corners) } }

fn mirrored(width: F64, half: [Corner]) -> Shape { Shape { outline: symmetric(width, half) } }

fn face_flap(half: [Corner]) -> Shape { Shape { outline: symmetric(face_width, half) } }

fn side_flap(half: [Corner]) -> Shape { Shape { outline: symmetric(side_width, half) } }

fn glued(shape: Shape, patch: Outline) -> Shape { Shape { ..shape, glue: [patch] } }

// The gap that lets one panel pass another. It's never less than a board.
fn clearance(size: Dimensions) -> F64 {
  shortest = min(size.face_width, min(size.side_width, size.height))
  max(size.board, min(2, shortest / 30))
}

// A flap's usual depth, or ten boards if that's more, as far as there's room.
fn practical(usual: F64, room: F64, size: Dimensions) -> F64 {
  min(max(usual, 10 * size.board), room).floor()
}

// How far a flap on one side can reach without meeting the flap on the other.
fn short_of_middle(size: Dimensions) -> F64 { (size.face_width - clearance(size)) / 2 }

fn seam_flap(size: Dimensions) -> Shape {
  depth = practical(20, 0.6 * size.side_width, size)
  taper = min(0.3 * depth, size.height / 8)
  margin = min(depth / 5, size.height / 10)
  end = taper + margin
  glued(
    tapered(size.height, depth, taper),
    rectangle(end, margin, size.height - end, depth - margin),
  )
}

// It has a slit at each end of its hinge, to lock under a dust flap.
fn tuck(size: Dimensions) -> Shape {
  depth = practical(21, min(0.7 * size.side_width, 0.45 * size.height), size)
  gap = clearance(size)
  slit = min(8, size.face_width / 8)
  radius = min(depth * 5 / 7, size.face_width / 4)
  mirrored(size.face_width, [at(gap + slit, 0), at(gap, 0), at(gap, depth, radius: radius)])
}

// Its shoulders catch the tuck, and keep their size unless the flap is too small for them.
fn dust_flap(size: Dimensions) -> Shape {
  reach = min((0.6 * size.side_width).clamp(15, 60), short_of_middle(size))
  scale = min(1, min(size.side_width / 60, reach / 36))
  edge = clearance(size) / 2
  mirrored(size.side_width, [
    at(0, 0),
    at(edge, 7 * scale),
    at(edge + 4 * scale, 11 * scale),
    at(edge + 8 * scale, reach, radius: 4 * scale),
  ])
}

fn seal_ear(size: Dimensions) -> Shape {
  reach = min((size.side_width * 7 / 15).clamp(12, 50), short_of_middle(size))
  tapered(size.side_width, reach, 2 * clearance(size))
}

fn full_inner(size: Dimensions) -> Shape {
  depth = size.side_width - 1.5 * clearance(size)
  margin = min(8, depth / 5)
  inner_flap(size, depth, margin, depth - margin)
}

fn short_inner(size: Dimensions) -> Shape {
  depth = practical(24, size.side_width * 2 / 5, size)
  inner_flap(size, depth, depth / 4, depth * 19 / 24)
}

fn inner_flap(size: Dimensions, depth: F64, glue_from: F64, glue_to: F64) -> Shape {
  end = min(10, size.face_width / 6)
  patch = rectangle(end, glue_from, size.face_width - end, glue_to)
  glued(tapered(size.face_width, depth, clearance(size)), patch)
}

// A long slot with a notch above it, made larger all round by `extra`.
fn peg_hole(size: Dimensions, extra: F64) -> Outline {
  scale = min(1, size.face_width / 80)
  end = size.face_width / 2 - 24 * scale - extra
  symmetric(size.face_width, [
    at(end, 14 - extra, radius: 5 * scale),
    at(end, 24 + extra, radius: 5 * scale),
    at(end + 17 * scale, 24 + extra),
    at(end + 18 * scale, 24 + 8 * scale + extra, radius: 6 * scale),
  ])
}

// Its foot is glued inside the back wall, so it narrows to pass between the sides.
fn header_lining(size: Dimensions) -> Shape {
  foot = practical(14, 0.45 * size.height, size)
  (depth, inset) = (header_depth + foot, 1.5 * size.board)
  end = min(10, size.face_width / 4)
  hole = peg_hole(size, min(1, 2 * size.board))
  Shape {
    ..mirrored(size.face_width, [
      at(0, 0),
      at(0, header_depth - 8),
      at(inset, header_depth - 2),
      at(inset, depth),
    ]),
    holes: [hole.map(it => point(it.x, header_depth - it.y))],
    glue: [rectangle(end, header_depth + foot / 7, size.face_width - end, depth - foot * 2 / 7)],
  }
}

fn crash_major() -> Shape {
  hook = [at(0, 0), at(3, 42), at(58, 42, radius: 4), at(70, 30)]
  glue_tab = [at(110, 30), at(116, 44, radius: 4), at(136, 44, radius: 4), at(136, 10), at(140, 0)]
  Shape {
    outline: through(hook[..] + glue_tab),
    creases: [[point(140, 0), point(110, 30)]],
    glue: [through([at(116, 30), at(120, 40), at(132, 40), at(132, 14)])],
  }
}

fn handle() -> Shape {
  hook = [at(13, 0), at(5, 15, radius: 6), at(22, 15), at(26, 9)]
  Shape {
    ..face_flap(hook[..] + [at(34, 42, radius: 12)]),
    holes: [rectangle(46, 12, 94, 28, radius: 8)],
  }
}

fn gable_end() -> Shape {
  Shape { ..side_flap([at(0, 0), at(22, 72, radius: 8)]), holes: [rectangle(28, 40, 32, 60)] }
}

fn creased_wall() -> Shape {
  Shape {
    ..plain(face_width, side_width),
    creases: [[point(0, 0), point(60, 60)], [point(140, 0), point(80, 60)]],
  }
}

// It's cut back at 45°, so that it's only glued to the part of the next wall above the crease.
fn corner_tab(width: F64, depth: F64) -> Shape {
  tab = cut([at(0, 0), at(2, depth), at(width - depth - 2, depth), at(width, 0)])
  glued(tab, through([
    at(4, 4),
    at(5, depth - 4),
    at(width - depth - 3, depth - 4),
    at(width - 10, 4),
  ]))
}

fn hood_wall() -> Shape {
  Shape {
    ..cut([at(0, 0), at(0, hood_depth), at(126, hood_depth, radius: 6), at(140, 0)]),
    creases: [[point(0, 0), point(hood_depth, hood_depth)]],
  }
}

fn outer_wall() -> Shape {
  Shape {
    ..plain(face_width, side_width),
    slots: [rectangle(27, -7, 53, -3), rectangle(87, -7, 113, -3)],
  }
}

fn inner_wall() -> Shape {
  face_flap([at(2, 0), at(2, 54), at(28, 54), at(30, 59), at(50, 59), at(52, 54)])
}
