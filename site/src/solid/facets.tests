import vectors { vec3 }

// A square that's 10 across, with its left and right edges at these depths.
fn square(left: F64, right: F64, is_marked: Bool = false) -> Facet {
  Facet {
    loops: [
      [
        vec3(0.0, 0.0, left),
        vec3(10.0, 0.0, right),
        vec3(10.0, 10.0, right),
        vec3(0.0, 10.0, left),
      ],
    ],
    normal: vec3(right - left, 0.0, -10.0).normalize_or_zero(),
    is_marked,
  }
}

fn is_marked_on_top(facets: [Facet], x: F64) -> Bool? {
  back_to_front(facets)
    .last_where(
      it => it.loops[0].any(spot => spot.x < x) and it.loops[0].any(spot => spot.x > x)
    )?.is_marked
}

test "the nearer of two squares is painted last at each place, even if they cross" {
  (left, right) = (each(1.0, 4.0, 9.0), each(2.0, 6.0, 8.0))
  var both: List<Facet> = [square(5.0, 5.0), square(left, right, is_marked: true)]
  if each(false, true) { both.reverse() }
  expect is_marked_on_top(both, 0.1) == (left < 5.0)
  expect is_marked_on_top(both, 9.9) == (right < 5.0)
}
