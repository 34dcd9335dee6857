// The shape of each flap, in millimeters. Here x runs along the hinge, and y goes out from it.
import ./dimensions { Dimensions, stock }
import ./outlines { Corner, Outline, Point, at, point, rectangle, symmetric, through }
import ./panels { Flap }

// The flaps that use these only suit the stock size so far.
const face_width = stock.face_width
const side_width = stock.side_width
const height = stock.height
pub const hood_depth = 34.0

const header_depth = 44.0
const rim_depth = 5.0

pub data Shape {
  // The cut edge, from one end of the hinge round to the other.
  outline: Outline,
  holes: List<Outline> = [],
  // Holes that this flap needs in the panel that it's hinged to.
  slots: List<Outline> = [],
  // Creases other than the hinge.
  creases: List<Outline> = [],
  glue: List<Outline> = [],
}

// For a flap that's hinged to another, that one.
pub table inner_neighbor(flap: Flap) -> Flap? {
  :tuck          => :lid
  :header_lining => :header
  :snap_tongue   => :snap_cover
  :handle        => :roof
  :rim           => :outer_wall
  :inner_wall    => :rim
  else           => none
}

// How far out from the wall a flap's hinge is.
pub fn hinge_distance(flap: Flap, size: Dimensions) -> F64 {
  match flap {
    :tuck | :rim => size.side_width
    :header_lining => header_depth
    :snap_tongue => size.side_width / 2
    :handle => roof_depth(size)
    :inner_wall => size.side_width + rim_depth
    else => 0
  }
}

pub fn shape_of(flap: Flap, size: Dimensions) -> Shape {
  match flap {
    :seam_flap => seam_flap(size)
    :lid => plain(size.face_width, size.side_width)
    :tuck => tuck(size)
    :dust_flap => dust_flap(size)
    :header => Shape { ..plain(size.face_width, header_depth), holes: [peg_hole(size, 0)] }
    :header_lining => header_lining(size)
    :snap_socket => snap_socket(size)
    :snap_side => snap_side(size)
    :snap_cover => tapered(size.face_width, size.side_width / 2, tongue_inset(size))
    :snap_tongue => snap_tongue(size)
    :crash_major => crash_major(size)
    :crash_minor => crash_minor(size)
    :seal_ear => seal_ear(size)
    :full_inner => full_inner(size)
    :short_inner => short_inner(size)
    :roof => tapered(size.face_width, roof_depth(size), roof_taper(size))
    :handle => handle(size)
    :gable_end => gable_end(size)
    :creased_wall => creased_wall()
    :glued_tab => corner_tab(side_width, 34)
    :hood_wall => hood_wall()
    :hood_tab => corner_tab(hood_depth, 20)
    :outer_wall => outer_wall()
    :rim => tapered(face_width, rim_depth, 2)
    :inner_wall => inner_wall()
    :loose_tab => side_flap([at(2, 0), at(4, 52, radius: 4)])
    :lid_wing => face_flap([at(4, 0), at(22, 42, radius: 14)])
    :front_tuck => Shape { outline: symmetric(height, [at(7, 0), at(8, 42, radius: 20)]) }
  }
}

pub fn plain(width: F64, depth: F64) -> Shape { tapered(width, depth, 0) }

fn tapered(width: F64, depth: F64, taper: F64) -> Shape {
  Shape { outline: symmetric(width, [at(0, 0), at(taper, depth)]) }
}

fn cut(corners: [Corner]) -> Shape { Shape { outline: through(corners) } }

fn mirrored(width: F64, half: [Corner]) -> Shape { Shape { outline: symmetric(width, half) } }

fn face_flap(half: [Corner]) -> Shape { Shape { outline: symmetric(face_width, half) } }

fn side_flap(half: [Corner]) -> Shape { Shape { outline: symmetric(side_width, half) } }

fn glued(shape: Shape, patch: Outline) -> Shape { Shape { ..shape, glue: [patch] } }

// The gap that lets one panel pass another. It's never less than a board.
fn clearance(size: Dimensions) -> F64 {
  shortest = min(size.face_width, min(size.side_width, size.height))
  max(size.board, min(2, shortest / 30))
}

// A flap's usual depth, or ten boards if that's more, as far as there's room.
fn practical(usual: F64, room: F64, size: Dimensions) -> F64 {
  min(max(usual, 10 * size.board), room).floor()
}

// How far a flap on one side can reach without meeting the flap on the other.
fn short_of_middle(size: Dimensions) -> F64 { (size.face_width - clearance(size)) / 2 }

fn seam_flap(size: Dimensions) -> Shape {
  depth = practical(20, 0.6 * size.side_width, size)
  taper = min(0.3 * depth, size.height / 8)
  margin = min(depth / 5, size.height / 10)
  end = taper + margin
  glued(
    tapered(size.height, depth, taper),
    rectangle(end, margin, size.height - end, depth - margin),
  )
}

// It has a slit at each end of its hinge, to lock under a dust flap.
fn tuck(size: Dimensions) -> Shape {
  depth = practical(21, min(0.7 * size.side_width, 0.45 * size.height), size)
  gap = clearance(size)
  slit = min(8, size.face_width / 8)
  radius = min(depth * 5 / 7, size.face_width / 4)
  mirrored(size.face_width, [at(gap + slit, 0), at(gap, 0), at(gap, depth, radius: radius)])
}

// Its shoulders catch the tuck, and keep their size unless the flap is too small for them.
fn dust_flap(size: Dimensions) -> Shape {
  reach = min((0.6 * size.side_width).clamp(15, 60), short_of_middle(size))
  scale = min(1, min(size.side_width / 60, reach / 36))
  edge = clearance(size) / 2
  mirrored(size.side_width, [
    at(0, 0),
    at(edge, 7 * scale),
    at(edge + 4 * scale, 11 * scale),
    at(edge + 8 * scale, reach, radius: 4 * scale),
  ])
}

fn seal_ear(size: Dimensions) -> Shape {
  reach = min((size.side_width * 7 / 15).clamp(12, 50), short_of_middle(size))
  tapered(size.side_width, reach, 2 * clearance(size))
}

fn full_inner(size: Dimensions) -> Shape {
  depth = size.side_width - 1.5 * clearance(size)
  margin = min(8, depth / 5)
  inner_flap(size, depth, margin, depth - margin)
}

fn short_inner(size: Dimensions) -> Shape {
  depth = practical(24, size.side_width * 2 / 5, size)
  inner_flap(size, depth, depth / 4, depth * 19 / 24)
}

fn inner_flap(size: Dimensions, depth: F64, glue_from: F64, glue_to: F64) -> Shape {
  end = min(10, size.face_width / 6)
  patch = rectangle(end, glue_from, size.face_width - end, glue_to)
  glued(tapered(size.face_width, depth, clearance(size)), patch)
}

// A long slot with a notch above it, made larger all round by `extra`.
fn peg_hole(size: Dimensions, extra: F64) -> Outline {
  scale = min(1, size.face_width / 80)
  end = size.face_width / 2 - 24 * scale - extra
  symmetric(size.face_width, [
    at(end, 14 - extra, radius: 5 * scale),
    at(end, 24 + extra, radius: 5 * scale),
    at(end + 17 * scale, 24 + extra),
    at(end + 18 * scale, 24 + 8 * scale + extra, radius: 6 * scale),
  ])
}

// Its foot is glued inside the back wall, so it narrows to pass between the sides.
fn header_lining(size: Dimensions) -> Shape {
  foot = practical(14, 0.45 * size.height, size)
  (depth, inset) = (header_depth + foot, 1.5 * size.board)
  end = min(10, size.face_width / 4)
  hole = peg_hole(size, min(1, 2 * size.board))
  Shape {
    ..mirrored(size.face_width, [
      at(0, 0),
      at(0, header_depth - 8),
      at(inset, header_depth - 2),
      at(inset, depth),
    ]),
    holes: [hole.map(it => point(it.x, header_depth - it.y))],
    glue: [rectangle(end, header_depth + foot / 7, size.face_width - end, depth - foot * 2 / 7)],
  }
}

// How far a locked floor's long flaps reach past its middle.
fn floor_lap(size: Dimensions) -> F64 { practical(16, size.side_width / 3, size) }

// How far a snap lock's notch is from each side wall.
fn notch_inset(size: Dimensions) -> F64 { min(0.6 * size.side_width, 0.3 * size.face_width) }

fn tongue_inset(size: Dimensions) -> F64 { notch_inset(size) + clearance(size) / 2 }

fn snap_socket(size: Dimensions) -> Shape {
  (middle, lap, notch) = (size.side_width / 2, floor_lap(size), notch_inset(size))
  mirrored(size.face_width, [
    at(0, 0),
    at(clearance(size) / 2, middle + lap),
    at(notch, middle + lap, radius: lap * 5 / 16),
    at(notch, middle),
  ])
}

// Its slanting edge ends at a corner of the notch, and its hook goes on into that.
fn snap_side(size: Dimensions) -> Shape {
  (middle, notch) = (size.side_width / 2, notch_inset(size))
  hook = min(floor_lap(size) * 7 / 8, 0.4 * notch)
  cut([
    at(0, 0),
    at(middle, notch),
    at(middle, notch + hook, radius: hook / 2),
    at(size.side_width - clearance(size), notch + hook),
    at(size.side_width, 0),
  ])
}

fn snap_tongue(size: Dimensions) -> Shape {
  (root, lap) = (tongue_inset(size), floor_lap(size))
  radius = min(lap / 2, size.face_width / 12)
  mirrored(size.face_width, [at(root, 0), at(root + clearance(size) / 2, lap, radius: radius)])
}

// The two major flaps hook together at the center of the floor.
fn crash_major(size: Dimensions) -> Shape {
  (width, middle) = (size.face_width, size.side_width / 2)
  scale = min(floor_lap(size) / 16, size.side_width / 60)
  gap = max(4 * scale, size.board)
  (crease_end, edge) = (width - middle, width - gap)
  Shape {
    outline: through([
      at(0, 0),
      at(0.75 * gap, middle + 12 * scale),
      at(width / 2 - 12 * scale, middle + 12 * scale, radius: 4 * scale),
      at(width / 2, middle),
      at(crease_end, middle),
      at(crease_end + 6 * scale, middle + 14 * scale, radius: 4 * scale),
      at(edge, middle + 14 * scale, radius: 4 * scale),
      at(edge, 2.5 * gap),
      at(width, 0),
    ]),
    creases: [[point(width, 0), point(crease_end, middle)]],
    glue: [
      [
        point(crease_end + 6 * scale, middle),
        point(crease_end + 10 * scale, middle + 10 * scale),
        point(edge - 4 * scale, middle + 10 * scale),
        point(edge - 4 * scale, gap + 10 * scale),
      ],
    ],
  }
}

fn crash_minor(size: Dimensions) -> Shape {
  (width, middle) = (size.side_width, size.side_width / 2)
  cut([at(0, 0), at(middle, middle), at(width * 5 / 6, middle), at(width, 0)])
}

pub fn roof_depth(size: Dimensions) -> F64 { size.side_width * 5 / 6 }

// How far the ridge stops short of each side. It leaves room for the hand hole and the hooks.
pub fn roof_taper(size: Dimensions) -> F64 {
  min(size.side_width * 13 / 60, (size.face_width - hand_hole(size).x) / 2 - 25)
}

// The stock pattern is only a picture, so its hole needn't take a hand.
fn hand_hole(size: Dimensions) -> Point {
  if size == stock { point(48, 16) } else { point(min(90, size.face_width - 66), 25) }
}

fn handle(size: Dimensions) -> Shape {
  (end, hole) = (roof_taper(size), hand_hole(size))
  hole_left = (size.face_width - hole.x) / 2
  Shape {
    ..mirrored(size.face_width, [
      at(end, 0),
      at(max(0, end - 8), 15, radius: min(6, end)),
      at(end + 9, 15),
      at(end + 13, 9),
      at(min(end + 21, hole_left - 12), 26 + hole.y, radius: 12),
    ]),
    holes: [rectangle(hole_left, 12, hole_left + hole.x, 12 + hole.y, radius: hole.y / 2)],
  }
}

// It leans on the end of the roof, and its slot starts just below the ridge, to take both hooks.
fn gable_end(size: Dimensions) -> Shape {
  middle = size.side_width / 2
  rise = (roof_depth(size).powi(2) - (middle - size.board / 2).powi(2)).sqrt()
  ridge = rise.hypot(roof_taper(size)).round()
  half_slot = max(clearance(size), 1.25 * size.board)
  half_tip = min(max(8, 4 * half_slot), 0.7 * middle)
  Shape {
    ..mirrored(size.side_width, [at(0, 0), at(middle - half_tip, ridge + 30, radius: half_tip)]),
    holes: [rectangle(middle - half_slot, ridge - 2, middle + half_slot, ridge + 18)],
  }
}

fn creased_wall() -> Shape {
  Shape {
    ..plain(face_width, side_width),
    creases: [[point(0, 0), point(60, 60)], [point(140, 0), point(80, 60)]],
  }
}

// It's cut back at 45°, so that it's only glued to the part of the next wall above the crease.
fn corner_tab(width: F64, depth: F64) -> Shape {
  tab = cut([at(0, 0), at(2, depth), at(width - depth - 2, depth), at(width, 0)])
  glued(tab, through([
    at(4, 4),
    at(5, depth - 4),
    at(width - depth - 3, depth - 4),
    at(width - 10, 4),
  ]))
}

fn hood_wall() -> Shape {
  Shape {
    ..cut([at(0, 0), at(0, hood_depth), at(126, hood_depth, radius: 6), at(140, 0)]),
    creases: [[point(0, 0), point(hood_depth, hood_depth)]],
  }
}

fn outer_wall() -> Shape {
  Shape {
    ..plain(face_width, side_width),
    slots: [rectangle(27, -7, 53, -3), rectangle(87, -7, 113, -3)],
  }
}

fn inner_wall() -> Shape {
  face_flap([at(2, 0), at(2, 54), at(28, 54), at(30, 59), at(50, 59), at(52, 54)])
}
