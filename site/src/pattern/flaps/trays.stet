// A tray's end walls and corner tabs, glued or rolled, and the flaps of its lid.
import ../dimensions { Dimensions }
import ../outlines { at, point, rectangle }
import ../shapes {
  Shape, clearance, cut, glued, mirrored, plain, practical, short_of_middle, tapered,
}
import ../walls { hood_depth, second_face_width }

pub fn creased_wall(size: Dimensions) -> Shape {
  (width, depth) = (size.face_width, size.side_width)
  Shape {
    ..plain(width, depth),
    creases: [[point(0, 0), point(depth, depth)], [point(width, 0), point(width - depth, depth)]],
  }
}

// It's cut back at 45°, so that it's only glued to the part of the next wall above the crease.
fn corner_tab(width: F64, depth: F64) -> Shape {
  scale = min(1, width / 34)
  tip = width - depth
  tab = cut([at(0, 0), at(2 * scale, depth), at(tip - 2 * scale, depth), at(width, 0)])
  glued(tab, [
    point(4 * scale, 4 * scale),
    point(5 * scale, depth - 4 * scale),
    point(tip - 3 * scale, depth - 4 * scale),
    point(width - 10 * scale, 4 * scale),
  ])
}

pub fn glued_tab(size: Dimensions) -> Shape {
  corner_tab(size.side_width, practical(34, 0.6 * size.side_width, size))
}

pub fn hood_tab(size: Dimensions) -> Shape {
  corner_tab(hood_depth(size), practical(20, 0.6 * hood_depth(size), size))
}

pub fn hood_wall(size: Dimensions) -> Shape {
  (width, depth) = (second_face_width(size), hood_depth(size))
  scale = depth / 34
  Shape {
    ..cut([at(0, 0), at(0, depth), at(width - 14 * scale, depth, radius: 6 * scale), at(width, 0)]),
    creases: [[point(0, 0), point(depth, depth)]],
  }
}

// How far the middle of each locking tab is from its end of the wall, and the tab's scale.
fn foot_of(size: Dimensions) -> (F64, F64) {
  (size.face_width * 2 / 7, min(2, size.face_width / 140))
}

// Its slots are in the base, just under the inner wall.
pub fn outer_wall(size: Dimensions) -> Shape {
  (foot, scale) = foot_of(size)
  rim_width = size.details.rim_width
  slots = [foot, size.face_width - foot].map(
    x => rectangle(x - 13 * scale, -1.4 * rim_width, x + 13 * scale, -0.6 * rim_width)
  )
  Shape { ..plain(size.face_width, size.side_width), slots }
}

pub fn rim(size: Dimensions) -> Shape {
  tapered(size.face_width, size.details.rim_width, clearance(size))
}

pub fn inner_wall(size: Dimensions) -> Shape {
  (foot, scale) = foot_of(size)
  depth = size.details.inner_wall_height
  tip = depth + size.details.rim_width - size.board / 2
  mirrored(size.face_width, [
    at(clearance(size), 0),
    at(clearance(size), depth),
    at(foot - 12 * scale, depth),
    at(foot - 10 * scale, tip),
    at(foot + 10 * scale, tip),
    at(foot + 12 * scale, depth),
  ])
}

pub fn loose_tab(size: Dimensions) -> Shape {
  gap = clearance(size)
  reach = practical(52, short_of_middle(size), size)
  mirrored(size.side_width, [at(gap, 0), at(2 * gap, reach, radius: 2 * gap)])
}

// How far a mailer's wings and tuck go down into it.
fn lid_flap_depth(size: Dimensions) -> F64 { practical(42, 0.75 * size.side_width, size) }

pub fn lid_wing(size: Dimensions) -> Shape {
  (root, depth) = (2 * clearance(size), lid_flap_depth(size))
  slope = min(depth * 3 / 7, size.face_width / 7)
  mirrored(size.face_width, [at(root, 0), at(root + slope, depth, radius: slope * 7 / 9)])
}

// It goes between the rolled walls, and is no wider than its lid.
pub fn front_tuck(size: Dimensions) -> Shape {
  root = max(size.details.rim_width + clearance(size), -size.details.lid_overhang)
  (tip, depth) = (root + clearance(size) / 2, lid_flap_depth(size))
  radius = min(depth * 10 / 21, (size.height - 2 * tip) / 3)
  mirrored(size.height, [at(root, 0), at(tip, depth, radius: radius)])
}
