import ../rules/styles { Style }
import ../testing/geometry { hair }
import ../testing/sizes { sized, sizes_of }
import ./outlines { bounds, point }

// How far the flap goes out from its hinge.
fn reach_of(flap: Flap, size: Dimensions) -> F64 { bounds(flap_shape(flap, size).outline).1.y }

test "tucks and glue flaps stay a practical size, and fit the walls that they lie against" {
  for size in sizes_of(:straight_tuck) {
    expect 8 <= reach_of(:seam_flap, size) <= min(30, size.as_tube().depth - size.board)
    expect 6 <= reach_of(:tuck, size) <= min(30, size.as_tube().height / 2)
  }

  small = sized(:straight_tuck, "20", "20", "80", "0.35")
  expect (reach_of(:seam_flap, small), reach_of(:tuck, small)) == (11, 13)
}

test "a tuck has a slit at each end, which the dust flaps reach past" {
  for size in sizes_of(:reverse_tuck) {
    outline = flap_shape(:tuck, size).outline
    expect outline[1].y == 0 and size.board <= outline[1].x < outline[0].x - 1.5
    expect outline[0].x < reach_of(:dust_flap, size)
  }
}

test "flaps that fold in from the two sides don't collide" {
  (style, flap) = each(
    (Style.reverse_tuck, Flap.dust_flap),
    (Style.full_seal, Flap.seal_ear),
    (Style.snap_lock, Flap.snap_side),
    (Style.crash_lock, Flap.crash_minor),
    (Style.four_corner, Flap.glued_tab),
    (Style.roll_end_tray, Flap.loose_tab),
    (Style.mailer, Flap.loose_tab),
  )
  for size in sizes_of(style) { expect 5 < reach_of(flap, size) <= size.face_across / 2 }
}

expect reach_of(:dust_flap, sized(:reverse_tuck, "40", "80", "120", "0.5")) <= 19.75

test "a full inner flap stops just short of the far fold, and an economy one before halfway" {
  for size in sizes_of(:full_seal) {
    expect size.board <= size.as_tube().depth - reach_of(:full_inner, size) < 5
    expect 5 <= reach_of(:short_inner, size) < size.as_tube().depth / 2
  }
}

test "a crash lock's crease leaves its corner at 45°, with glue only beyond it" {
  for size in sizes_of(:crash_lock) + [sized(:crash_lock, "120", "60", "180", "0.4")] {
    shape = flap_shape(:crash_major, size)
    [[corner, end]] = shape.creases else panic("it has one crease")
    expect corner == point(size.as_tube().width, 0) and (corner.x - end.x).is_near(end.y, hair)
    expect shape.outline.has(end) and shape.glue[0].all(it => it.y > corner.x - it.x)
  }
}

test "a gable's roof is longer than half the depth, and its hand hole takes three fingers or more" {
  for size in sizes_of(:gable) {
    expect reach_of(:roof, size) > size.as_tube().depth / 2
    (low, high) = bounds(flap_shape(:handle, size).holes[0])
    expect 50 < high.x - low.x < 90 + hair and (high.y - low.y).is_near(25, hair)
  }
}
