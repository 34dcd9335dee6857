// A tray's end walls and corner tabs, glued or rolled, and the flaps of its lid.
import ../dimensions { CartonSize }
import ../outlines { at, point, rectangle }
import ../shapes {
  Shape, clearance, cut, glued, mirrored, plain, practical, short_of_middle, tapered,
}

pub fn creased_wall(tray: CartonSize) -> Shape {
  CartonSize { depth, height, .. } = tray
  Shape {
    ..plain(depth, height),
    creases: [
      [point(0, 0), point(height, height)],
      [point(depth, 0), point(depth - height, height)],
    ],
  }
}

// It's cut back at 45°, so that it's only glued to the part of the next wall above the crease.
fn corner_tab(height: F64, reach: F64) -> Shape {
  scale = min(1, height / 34)
  tip = height - reach
  tab = cut([at(0, 0), at(2 * scale, reach), at(tip - 2 * scale, reach), at(height, 0)])
  glued(tab, [
    point(4 * scale, 4 * scale),
    point(5 * scale, reach - 4 * scale),
    point(tip - 3 * scale, reach - 4 * scale),
    point(height - 10 * scale, 4 * scale),
  ])
}

pub fn glued_tab(tray: CartonSize) -> Shape {
  corner_tab(tray.height, practical(34, 0.6 * tray.height, tray))
}

// A lid that closes outside the end walls has to reach past the front wall too.
pub fn lid_depth(tray: CartonSize) -> F64 { tray.depth + max(0, tray.details.lid_overhang) }

// How high a six-corner lid's own walls are.
pub fn hood_height(tray: CartonSize) -> F64 { practical(34, 0.8 * tray.height, tray) }

pub fn hood_tab(tray: CartonSize) -> Shape {
  corner_tab(hood_height(tray), practical(20, 0.6 * hood_height(tray), tray))
}

pub fn hood_wall(tray: CartonSize) -> Shape {
  (depth, height) = (lid_depth(tray), hood_height(tray))
  scale = height / 34
  Shape {
    ..cut([
      at(0, 0),
      at(0, height),
      at(depth - 14 * scale, height, radius: 6 * scale),
      at(depth, 0),
    ]),
    creases: [[point(0, 0), point(height, height)]],
  }
}

// How far the middle of each locking tab is from its end of the wall, and the tab's scale.
fn foot_of(tray: CartonSize) -> (F64, F64) { (tray.depth * 2 / 7, min(2, tray.depth / 140)) }

// Its slots are in the base, just under the inner wall.
pub fn outer_wall(tray: CartonSize) -> Shape {
  (foot, scale) = foot_of(tray)
  rim_width = tray.details.rim_width
  slots = [foot, tray.depth - foot].map(
    x => rectangle(x - 13 * scale, -1.4 * rim_width, x + 13 * scale, -0.6 * rim_width)
  )
  Shape { ..plain(tray.depth, tray.height), slots }
}

pub fn rim(tray: CartonSize) -> Shape {
  tapered(tray.depth, tray.details.rim_width, clearance(tray))
}

pub fn inner_wall(tray: CartonSize) -> Shape {
  (foot, scale) = foot_of(tray)
  height = tray.details.inner_wall_height
  tip = height + tray.details.rim_width - tray.board / 2
  mirrored(tray.depth, [
    at(clearance(tray), 0),
    at(clearance(tray), height),
    at(foot - 12 * scale, height),
    at(foot - 10 * scale, tip),
    at(foot + 10 * scale, tip),
    at(foot + 12 * scale, height),
  ])
}

pub fn loose_tab(tray: CartonSize) -> Shape {
  gap = clearance(tray)
  reach = practical(52, short_of_middle(tray.depth, tray), tray)
  mirrored(tray.height, [at(gap, 0), at(2 * gap, reach, radius: 2 * gap)])
}

// How far a mailer's wings and tuck go down into it.
fn lid_flap_reach(tray: CartonSize) -> F64 { practical(42, 0.75 * tray.height, tray) }

pub fn lid_wing(tray: CartonSize) -> Shape {
  (root, reach) = (2 * clearance(tray), lid_flap_reach(tray))
  slope = min(reach * 3 / 7, tray.depth / 7)
  mirrored(tray.depth, [at(root, 0), at(root + slope, reach, radius: slope * 7 / 9)])
}

// It goes between the rolled walls, and is no wider than its lid.
pub fn front_tuck(tray: CartonSize) -> Shape {
  root = max(tray.details.rim_width + clearance(tray), -tray.details.lid_overhang)
  (tip, reach) = (root + clearance(tray) / 2, lid_flap_reach(tray))
  radius = min(reach * 10 / 21, (tray.width - 2 * tip) / 3)
  mirrored(tray.width, [at(root, 0), at(tip, reach, radius: radius)])
}
