// The shape of each flap, in millimeters. Here x runs along the hinge, and y goes out from it.
import ./dimensions { Dimensions }
import ./outlines { Corner, Outline, at, point, rectangle, symmetric, through }
import ./panels { Flap }

const header_depth = 44.0

pub data Shape {
  // The cut edge, from one end of the hinge round to the other.
  outline: Outline,
  holes: List<Outline> = [],
  // Holes that this flap needs in the panel that it's hinged to.
  slots: List<Outline> = [],
  // Creases other than the hinge.
  creases: List<Outline> = [],
  glue: List<Outline> = [],
}

// For a flap that's hinged to another, that one.
pub table inner_neighbor(flap: Flap) -> Flap? {
  :tuck          => :lid
  :header_lining => :header
  :snap_tongue   => :snap_cover
  :handle        => :roof
  :rim           => :outer_wall
  :inner_wall    => :rim
  else           => none
}

// How far out from the wall a flap's hinge is.
pub fn hinge_distance(flap: Flap, size: Dimensions) -> F64 {
  match flap {
    :tuck | :rim => size.side_width
    :header_lining => header_depth
    :snap_tongue => size.side_width / 2
    :handle => roof_depth(size)
    :inner_wall => size.side_width + size.details.rim_width
    else => 0
  }
}

pub fn shape_of(flap: Flap, size: Dimensions) -> Shape {
  match flap {
    :seam_flap => seam_flap(size)
    :lid => plain(size.face_width, size.side_width)
    :tuck => tuck(size)
    :dust_flap => dust_flap(size)
    :header => Shape { ..plain(size.face_width, header_depth), holes: [peg_hole(size, 0)] }
    :header_lining => header_lining(size)
    :snap_socket => snap_socket(size)
    :snap_side => snap_side(size)
    :snap_cover => tapered(size.face_width, size.side_width / 2, tongue_inset(size))
    :snap_tongue => snap_tongue(size)
    :crash_major => crash_major(size)
    :crash_minor => crash_minor(size)
    :seal_ear => seal_ear(size)
    :full_inner => full_inner(size)
    :short_inner => short_inner(size)
    :roof => tapered(size.face_width, roof_depth(size), roof_taper(size))
    :handle => handle(size)
    :gable_end => gable_end(size)
    :creased_wall => creased_wall(size)
    :glued_tab => corner_tab(size.side_width, practical(34, 0.6 * size.side_width, size))
    :hood_wall => hood_wall(size)
    :hood_tab => corner_tab(hood_depth(size), practical(20, 0.6 * hood_depth(size), size))
    :outer_wall => outer_wall(size)
    :rim => tapered(size.face_width, size.details.rim_width, clearance(size))
    :inner_wall => inner_wall(size)
    :loose_tab => loose_tab(size)
    :lid_wing => lid_wing(size)
    :front_tuck => front_tuck(size)
  }
}

pub fn plain(width: F64, depth: F64) -> Shape { tapered(width, depth, 0) }

fn tapered(width: F64, depth: F64, taper: F64) -> Shape {
  Shape { outline: symmetric(width, [at(0, 0), at(taper, depth)]) }
}

fn cut(corners: [Corner]) -> Shape { Shape { outline: through(corners) } }

fn mirrored(width: F64, half: [Corner]) -> Shape { Shape { outline: symmetric(width, half) } }

fn glued(shape: Shape, patch: Outline) -> Shape { Shape { ..shape, glue: [patch] } }

// The gap that lets one panel pass another. It's never less than a board.
fn clearance(size: Dimensions) -> F64 {
  shortest = min(size.face_width, min(size.side_width, size.height))
  max(size.board, min(2, shortest / 30))
}

// A flap's usual depth, or ten boards if that's more, as far as there's room.
fn practical(usual: F64, room: F64, size: Dimensions) -> F64 {
  min(max(usual, 10 * size.board), room).floor()
}

// How far a flap on one side can reach without meeting the flap on the other.
fn short_of_middle(size: Dimensions) -> F64 { (size.face_width - clearance(size)) / 2 }

fn seam_flap(size: Dimensions) -> Shape {
  depth = practical(20, 0.6 * size.side_width, size)
  taper = min(0.3 * depth, size.height / 8)
  margin = min(depth / 5, size.height / 10)
  end = taper + margin
  glued(
    tapered(size.height, depth, taper),
    rectangle(end, margin, size.height - end, depth - margin),
  )
}

// It has a slit at each end of its hinge, to lock under a dust flap.
fn tuck(size: Dimensions) -> Shape {
  depth = practical(21, min(0.7 * size.side_width, 0.45 * size.height), size)
  gap = clearance(size)
  slit = min(8, size.face_width / 8)
  radius = min(depth * 5 / 7, size.face_width / 4)
  mirrored(size.face_width, [at(gap + slit, 0), at(gap, 0), at(gap, depth, radius: radius)])
}

// Its shoulders catch the tuck, and keep their size unless the flap is too small for them.
fn dust_flap(size: Dimensions) -> Shape {
  reach = min((0.6 * size.side_width).clamp(15, 60), short_of_middle(size))
  scale = min(1, min(size.side_width / 60, reach / 36))
  edge = clearance(size) / 2
  mirrored(size.side_width, [
    at(0, 0),
    at(edge, 7 * scale),
    at(edge + 4 * scale, 11 * scale),
    at(edge + 8 * scale, reach, radius: 4 * scale),
  ])
}

fn seal_ear(size: Dimensions) -> Shape {
  reach = min((size.side_width * 7 / 15).clamp(12, 50), short_of_middle(size))
  tapered(size.side_width, reach, 2 * clearance(size))
}

fn full_inner(size: Dimensions) -> Shape {
  depth = size.side_width - 1.5 * clearance(size)
  margin = min(8, depth / 5)
  inner_flap(size, depth, margin, depth - margin)
}

fn short_inner(size: Dimensions) -> Shape {
  depth = practical(24, size.side_width * 2 / 5, size)
  inner_flap(size, depth, depth / 4, depth * 19 / 24)
}

fn inner_flap(size: Dimensions, depth: F64, glue_from: F64, glue_to: F64) -> Shape {
  end = min(10, size.face_width / 6)
  patch = rectangle(end, glue_from, size.face_width - end, glue_to)
  glued(tapered(size.face_width, depth, clearance(size)), patch)
}

// A long slot with a notch above it, made larger all round by `extra`.
fn peg_hole(size: Dimensions, extra: F64) -> Outline {
  scale = min(1, size.face_width / 80)
  end = size.face_width / 2 - 24 * scale - extra
  symmetric(size.face_width, [
    at(end, 14 - extra, radius: 5 * scale),
    at(end, 24 + extra, radius: 5 * scale),
    at(end + 17 * scale, 24 + extra),
    at(end + 18 * scale, 24 + 8 * scale + extra, radius: 6 * scale),
  ])
}

// Its foot is glued inside the back wall, so it narrows to pass between the sides.
fn header_lining(size: Dimensions) -> Shape {
  foot = practical(14, 0.45 * size.height, size)
  (depth, inset) = (header_depth + foot, 1.5 * size.board)
  end = min(10, size.face_width / 4)
  hole = peg_hole(size, min(1, 2 * size.board))
  Shape {
    ..mirrored(size.face_width, [
      at(0, 0),
      at(0, header_depth - 8),
      at(inset, header_depth - 2),
      at(inset, depth),
    ]),
    holes: [hole.map(it => point(it.x, header_depth - it.y))],
    glue: [rectangle(end, header_depth + foot / 7, size.face_width - end, depth - foot * 2 / 7)],
  }
}

// How far a locked floor's long flaps reach past its middle.
fn floor_lap(size: Dimensions) -> F64 { practical(16, size.side_width / 3, size) }

// How far a snap lock's notch is from each side wall.
fn notch_inset(size: Dimensions) -> F64 { min(0.6 * size.side_width, 0.3 * size.face_width) }

fn tongue_inset(size: Dimensions) -> F64 { notch_inset(size) + clearance(size) / 2 }

fn snap_socket(size: Dimensions) -> Shape {
  (middle, lap, notch) = (size.side_width / 2, floor_lap(size), notch_inset(size))
  mirrored(size.face_width, [
    at(0, 0),
    at(clearance(size) / 2, middle + lap),
    at(notch, middle + lap, radius: lap * 5 / 16),
    at(notch, middle),
  ])
}

// Its slanting edge ends at a corner of the notch, and its hook goes on into that.
fn snap_side(size: Dimensions) -> Shape {
  (middle, notch) = (size.side_width / 2, notch_inset(size))
  hook = min(floor_lap(size) * 7 / 8, 0.4 * notch)
  cut([
    at(0, 0),
    at(middle, notch),
    at(middle, notch + hook, radius: hook / 2),
    at(size.side_width - clearance(size), notch + hook),
    at(size.side_width, 0),
  ])
}

fn snap_tongue(size: Dimensions) -> Shape {
  (root, lap) = (tongue_inset(size), floor_lap(size))
  radius = min(lap / 2, size.face_width / 12)
  mirrored(size.face_width, [at(root, 0), at(root + clearance(size) / 2, lap, radius: radius)])
}

// The two major flaps hook together at the center of the floor.
fn crash_major(size: Dimensions) -> Shape {
  (width, middle) = (size.face_width, size.side_width / 2)
  scale = min(floor_lap(size) / 16, size.side_width / 60)
  gap = max(4 * scale, size.board)
  (crease_end, edge) = (width - middle, width - gap)
  Shape {
    outline: through([
      at(0, 0),
      at(0.75 * gap, middle + 12 * scale),
      at(width / 2 - 12 * scale, middle + 12 * scale, radius: 4 * scale),
      at(width / 2, middle),
      at(crease_end, middle),
      at(crease_end + 6 * scale, middle + 14 * scale, radius: 4 * scale),
      at(edge, middle + 14 * scale, radius: 4 * scale),
      at(edge, 2.5 * gap),
      at(width, 0),
    ]),
    creases: [[point(width, 0), point(crease_end, middle)]],
    glue: [
      [
        point(crease_end + 6 * scale, middle),
        point(crease_end + 10 * scale, middle + 10 * scale),
        point(edge - 4 * scale, middle + 10 * scale),
        point(edge - 4 * scale, gap + 10 * scale),
      ],
    ],
  }
}

fn crash_minor(size: Dimensions) -> Shape {
  (width, middle) = (size.side_width, size.side_width / 2)
  cut([at(0, 0), at(middle, middle), at(width * 5 / 6, middle), at(width, 0)])
}

pub fn roof_depth(size: Dimensions) -> F64 { size.side_width * 5 / 6 }

// How far the ridge stops short of each side. It leaves room for the hand hole and the hooks.
pub fn roof_taper(size: Dimensions) -> F64 {
  min(size.side_width * 13 / 60, (size.face_width - size.details.hand_hole.x) / 2 - 25)
}

fn handle(size: Dimensions) -> Shape {
  (end, hole) = (roof_taper(size), size.details.hand_hole)
  hole_left = (size.face_width - hole.x) / 2
  Shape {
    ..mirrored(size.face_width, [
      at(end, 0),
      at(max(0, end - 8), 15, radius: min(6, end)),
      at(end + 9, 15),
      at(end + 13, 9),
      at(min(end + 21, hole_left - 12), 26 + hole.y, radius: 12),
    ]),
    holes: [rectangle(hole_left, 12, hole_left + hole.x, 12 + hole.y, radius: hole.y / 2)],
  }
}

// It leans on the end of the roof, and its slot starts just below the ridge, to take both hooks.
fn gable_end(size: Dimensions) -> Shape {
  middle = size.side_width / 2
  rise = (roof_depth(size).powi(2) - (middle - size.board / 2).powi(2)).sqrt()
  ridge = rise.hypot(roof_taper(size)).round()
  half_slot = max(clearance(size), 1.25 * size.board)
  half_tip = min(max(8, 4 * half_slot), 0.7 * middle)
  Shape {
    ..mirrored(size.side_width, [at(0, 0), at(middle - half_tip, ridge + 30, radius: half_tip)]),
    holes: [rectangle(middle - half_slot, ridge - 2, middle + half_slot, ridge + 18)],
  }
}

fn creased_wall(size: Dimensions) -> Shape {
  (width, depth) = (size.face_width, size.side_width)
  Shape {
    ..plain(width, depth),
    creases: [[point(0, 0), point(depth, depth)], [point(width, 0), point(width - depth, depth)]],
  }
}

// It's cut back at 45°, so that it's only glued to the part of the next wall above the crease.
fn corner_tab(width: F64, depth: F64) -> Shape {
  scale = min(1, width / 34)
  tip = width - depth
  tab = cut([at(0, 0), at(2 * scale, depth), at(tip - 2 * scale, depth), at(width, 0)])
  glued(tab, [
    point(4 * scale, 4 * scale),
    point(5 * scale, depth - 4 * scale),
    point(tip - 3 * scale, depth - 4 * scale),
    point(width - 10 * scale, 4 * scale),
  ])
}

// A lid that closes outside the end walls has to reach past the front wall too.
pub fn second_face_width(size: Dimensions) -> F64 {
  size.face_width + max(0, size.details.lid_overhang)
}

// A tube's back, or a tray's lid. It's only hinged where it touches the wall beside it.
pub fn second_face(size: Dimensions) -> Shape {
  (end, depth) = (-size.details.lid_overhang, second_face_width(size))
  half: List<Corner> = [at(end, 0), at(end, depth)]
  mirrored(size.height, if end < 0 { [at(0, 0)] + half } else { half })
}

pub fn hood_depth(size: Dimensions) -> F64 { practical(34, 0.8 * size.side_width, size) }

pub fn hood_front(size: Dimensions) -> Shape {
  mirrored(size.height, [
    at(-size.details.lid_overhang, 0),
    at(-size.details.lid_overhang, hood_depth(size)),
  ])
}

fn hood_wall(size: Dimensions) -> Shape {
  (width, depth) = (second_face_width(size), hood_depth(size))
  scale = depth / 34
  Shape {
    ..cut([at(0, 0), at(0, depth), at(width - 14 * scale, depth, radius: 6 * scale), at(width, 0)]),
    creases: [[point(0, 0), point(depth, depth)]],
  }
}

// How far the middle of each locking tab is from its end of the wall, and the tab's scale.
fn foot_of(size: Dimensions) -> (F64, F64) {
  (size.face_width * 2 / 7, min(2, size.face_width / 140))
}

// Its slots are in the base, just under the inner wall.
fn outer_wall(size: Dimensions) -> Shape {
  (foot, scale) = foot_of(size)
  rim = size.details.rim_width
  slots = [foot, size.face_width - foot].map(
    x => rectangle(x - 13 * scale, -1.4 * rim, x + 13 * scale, -0.6 * rim)
  )
  Shape { ..plain(size.face_width, size.side_width), slots }
}

fn inner_wall(size: Dimensions) -> Shape {
  (foot, scale) = foot_of(size)
  depth = size.details.inner_wall_height
  tip = depth + size.details.rim_width - size.board / 2
  mirrored(size.face_width, [
    at(clearance(size), 0),
    at(clearance(size), depth),
    at(foot - 12 * scale, depth),
    at(foot - 10 * scale, tip),
    at(foot + 10 * scale, tip),
    at(foot + 12 * scale, depth),
  ])
}

fn loose_tab(size: Dimensions) -> Shape {
  gap = clearance(size)
  reach = practical(52, short_of_middle(size), size)
  mirrored(size.side_width, [at(gap, 0), at(2 * gap, reach, radius: 2 * gap)])
}

// How far a mailer's wings and tuck go down into it.
fn lid_flap_depth(size: Dimensions) -> F64 { practical(42, 0.75 * size.side_width, size) }

fn lid_wing(size: Dimensions) -> Shape {
  (root, depth) = (2 * clearance(size), lid_flap_depth(size))
  slope = min(depth * 3 / 7, size.face_width / 7)
  mirrored(size.face_width, [at(root, 0), at(root + slope, depth, radius: slope * 7 / 9)])
}

// It goes between the rolled walls, and is no wider than its lid.
fn front_tuck(size: Dimensions) -> Shape {
  root = max(size.details.rim_width + clearance(size), -size.details.lid_overhang)
  (tip, depth) = (root + clearance(size) / 2, lid_flap_depth(size))
  radius = min(depth * 10 / 21, (size.height - 2 * tip) / 3)
  mirrored(size.height, [at(root, 0), at(tip, depth, radius: radius)])
}
