// The patch that's left showing at a point, found by counting the edges to the left of it.
fn showing_at(scene: Scene, x: F64, y: F64) -> Surface? {
  scene.patches()
    .last_where(patch => patch.loops.sum(corners => crossings(corners, x, y)) % 2 == 1)?.surface
}

fn crossings(corners: Outline, x: F64, y: F64) -> Int {
  var count = 0
  for index, from in corners {
    to = corners[(index + 1) % corners.size]
    if (from.y < y) != (to.y < y) and from.mix(to, (y - from.y) / (to.y - from.y)).x < x {
      count += 1
    }
  }

  count
}

test "from above, a box shows its lid, a tray its floor, and a sleeve the desk" {
  expect showing_at(Scene { style: :reverse_tuck, tilt: 90, marked: [:lid] }, 1.0, 1.0) == :marked
  expect showing_at(Scene { style: :four_corner, tilt: 90 }, 1.0, 1.0) == :inside
  expect showing_at(Scene { style: :sleeve, tilt: 90 }, 1.0, 1.0) is none
}

test "a snap lock's tongue shows from inside, and not from underneath" {
  from_above = Scene {
    style: :snap_lock,
    pose: Pose { top: 0.0 },
    turn: 0,
    tilt: 90,
    marked: [:snap_tongue],
  }

  expect showing_at(from_above, 1.0, -8.0) == :marked
  expect showing_at(Scene { ..from_above, tilt: -90 }, 1.0, 8.0) == :outside
}
