// Plane geometry, for the tests of the patterns and the drawings.
import ../pattern/outlines { Point }

pub const hair = 0.0001

pub fn sides(outline: [Point]) -> List<(Point, Point)> {
  List.filled_by(outline.size, index => (outline[index], outline[(index + 1) % outline.size]))
}

pub fn distance_to_line(spot: Point, from: Point, to: Point) -> F64 {
  if from == to { return (spot - from).length() }
  share = (spot - from).dot(to - from) / (to - from).length_squared()
  (spot - from.mix(to, share.clamp(0, 1))).length()
}

pub fn is_on_edge(spot: Point, outline: [Point]) -> Bool {
  sides(outline).any(((from, to)) => distance_to_line(spot, from, to) < hair)
}

// A point on the edge isn't inside.
pub fn is_inside(spot: Point, outline: [Point]) -> Bool {
  crossings = sides(outline).count(((from, to)) => {
    (from.y < spot.y) != (to.y < spot.y)
      and from.mix(to, (spot.y - from.y) / (to.y - from.y)).x < spot.x
  })

  crossings % 2 == 1 and not is_on_edge(spot, outline)
}

fn straddles(line: (Point, Point), ends: (Point, Point)) -> Bool {
  along = (line.1 - line.0).normalize_or_zero()
  (one, other) = (along.cross(ends.0 - line.0), along.cross(ends.1 - line.0))
  min(one, other) < -hair and max(one, other) > hair
}

pub fn do_cross(one: [Point], other: [Point]) -> Bool {
  others = sides(other)
  sides(one).any(this => others.any(that => straddles(this, that) and straddles(that, this)))
}

pub fn encloses(outer: [Point], inner: [Point]) -> Bool {
  inner.all(spot => is_inside(spot, outer)) and not do_cross(outer, inner)
}
