import ../rules/styles { Style }
import ./dimensions { sized, sizes_of }
import ./outlines { bounds }

// How far the flap goes out from its hinge.
fn reach_of(flap: Flap, size: Dimensions) -> F64 { bounds(shape_of(flap, size).outline).1.y }

test "tucks and glue flaps stay a practical size, and fit the walls that they lie against" {
  for size in sizes_of(:straight_tuck) {
    expect 8 <= reach_of(:seam_flap, size) <= min(30, size.side_width - size.board)
    expect 6 <= reach_of(:tuck, size) <= min(30, size.height / 2)
  }

  small = sized(:straight_tuck, "20", "20", "80", "0.35")
  expect (reach_of(:seam_flap, small), reach_of(:tuck, small)) == (11, 13)
}

test "a tuck has a slit at each end, which the dust flaps reach past" {
  for size in sizes_of(:reverse_tuck) {
    outline = shape_of(:tuck, size).outline
    expect outline[1].y == 0 and size.board <= outline[1].x < outline[0].x - 1.5
    expect outline[0].x < reach_of(:dust_flap, size)
  }
}

test "flaps that fold in from the two sides don't collide" {
  (style, flap) = each((Style.reverse_tuck, Flap.dust_flap), (Style.full_seal, Flap.seal_ear))
  for size in sizes_of(style) { expect 5 < reach_of(flap, size) <= size.face_width / 2 }
}

expect reach_of(:dust_flap, sized(:reverse_tuck, "40", "80", "120", "0.5")) <= 19.75

test "a full inner flap stops just short of the far fold, and an economy one before halfway" {
  for size in sizes_of(:full_seal) {
    expect size.board <= size.side_width - reach_of(:full_inner, size) < 5
    expect 5 <= reach_of(:short_inner, size) < size.side_width / 2
  }
}
