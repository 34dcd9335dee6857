import ../testing/geometry { is_inside }
import ../testing/sizes { sizes_of }

// The patch that's left showing at a point. A point in a hole is inside two of a patch's loops.
fn showing_at(scene: Scene, x: F64, y: F64) -> Surface? {
  scene.patches()
    .last_where(
      patch => patch.loops.count(corners => is_inside(point(x, y), corners)) % 2 == 1
    )?.surface
}

test "from above, a box shows its lid, a tray its floor, and a sleeve the desk" {
  expect showing_at(Scene { style: :reverse_tuck, tilt: 90, marked: [:lid] }, 1.0, 1.0) == :marked
  expect showing_at(Scene { style: :four_corner, tilt: 90 }, 1.0, 1.0) == :inside
  expect showing_at(Scene { style: :sleeve, tilt: 90 }, 1.0, 1.0) is none
}

test "a snap lock's tongue shows from inside, and not from underneath" {
  from_above = Scene {
    style: :snap_lock,
    pose: Pose { top: 0.0 },
    turn: 0,
    tilt: 90,
    marked: [:snap_tongue],
  }

  expect showing_at(from_above, 1.0, -8.0) == :marked
  expect showing_at(Scene { ..from_above, tilt: -90 }, 1.0, 8.0) == :outside
}

test "the model can be drawn however it's folded and turned" (
  style: Style,
  fold: u8,
  turn: i16,
  tilt: u8,
) {
  pose = folding.pose_after(style, F64(fold % 101) / 100.0)
  patches = Scene { style, pose, turn, tilt: Int(tilt % 181) - 90 }.patches()
  expect patches.size >= panels_of(style).size
  for patch in patches {
    expect patch.loops[0].size >= 3 and patch.loops[0].all(spot => spot.length() < 400.0)
  }
}

test "a tray's collapsing wall runs from front to back, where Depth is marked" {
  scene = Scene { style: :four_corner }
  front = scene.corner(1, 1, -1)
  toward_back = scene.corner(1, 1, 1) - front
  creases = scene.patches().flat_map(patch => copy patch.creases)
  [crease] = creases.filter(it => (it[0] - front).length() < 0.001) else panic("one starts there")
  expect (crease[1].x - front.x).is_near(toward_back.x * 60 / 140, 0.001)
}

test "at every size, the model is drawn with its shades in range" {
  style = each(Style.all)
  for size in sizes_of(style) {
    expect Scene { style, size }.patches().all(patch => 0 <= patch.shade <= 1)
  }
}
