// Outlines, which are written as their corners and kept as runs of short straight lines.
import vectors { Vec2, vec2 }

pub type Point = Vec2<F64>
pub type Outline = List<Point>

pub data Corner { x: F64, y: F64, radius: F64 }

const lines_per_curve = 6

pub fn point(x: F64, y: F64) -> Point { vec2(x, y) }

pub fn at(x: F64, y: F64, radius: F64 = 0) -> Corner { Corner { x, y, radius } }

pub fn through(corners: [Corner]) -> Outline {
  points = corners.map(corner => point(corner.x, corner.y))
  var outline = Outline()
  for index, corner in corners {
    before = points[(index + points.size - 1) % points.size]
    after = points[(index + 1) % points.size]
    outline.append(rounded(before, points[index], after, corner.radius))
  }

  outline
}

fn rounded(before: Point, corner: Point, after: Point, radius: F64) -> Outline {
  if radius == 0.0 { return [corner] }
  start = corner + (before - corner).normalize_or_zero() * radius
  end = corner + (after - corner).normalize_or_zero() * radius
  var curve = Outline()
  for step in 0..=lines_per_curve {
    share = F64(step) / F64(lines_per_curve)
    curve.push(start.mix(corner, share).mix(corner.mix(end, share), share))
  }

  curve
}

// An outline that's `width` across, and whose right half mirrors its left.
pub fn symmetric(width: F64, left_half: [Corner]) -> Outline {
  through(left_half + left_half.reversed().map(corner => Corner { ..corner, x: width - corner.x }))
}

pub fn rectangle(left: F64, top: F64, right: F64, bottom: F64, radius: F64 = 0) -> Outline {
  symmetric(left + right, [at(left, top, radius: radius), at(left, bottom, radius: radius)])
}

// Enough decimal places to give any crease of a true-size pattern exactly.
pub const true_places = 3

// The `d` of an SVG path that joins the points.
pub fn open_path(points: [Point], places: Int = 1) -> Text {
  "M" + points.map(it => "{it.x.round_to(places)} {it.y.round_to(places)}").join("L")
}

pub fn open_paths(lines: [Outline]) -> Text { lines.map(line => open_path(line)).join("") }

pub fn closed_paths(loops: [Outline]) -> Text {
  loops.map(points => open_path(points) + "Z").join("")
}

// The top left and bottom right corners of the box round the points.
pub fn bounds(points: [Point]) -> (Point, Point) {
  var low = points[0], high = points[0]
  for next in points { (low, high) = (low.min(next), high.max(next)) }
  (low, high)
}

// The `viewBox` of an SVG that shows all the points, with a margin round them.
pub fn view_box(points: [Point], margin: F64) -> Text {
  (low, high) = bounds(points)
  corner = low - vec2(margin, margin)
  size = high - corner + vec2(margin, margin)
  [corner.x, corner.y, size.x, size.y].map(number => "{number.round_to(1)}").join(" ")
}

expect closed_paths([rectangle(1, 2, 5, 9)]) == "M1 2L1 9L5 9L5 2Z"
expect view_box([point(10, -5), point(-20, 40)], 2.0) == "-22 -7 34 49"

test "a rounded corner leaves each side at its radius" {
  outline = through([at(0, 0), at(0, 20, radius: 8), at(30, 20)])
  expect outline[1] == point(0, 12) and outline[outline.size - 2] == point(8, 20)
}
