import ../testing/geometry { do_cross, hair, is_inside, is_on_edge, sides }
import ../testing/sizes { sized, sizes_of }
import ./outlines { point }

fn area(outline: Outline) -> F64 { sides(outline).sum(((from, to)) => from.cross(to)).abs() / 2 }

fn length(lines: [(Point, Point)]) -> F64 { lines.sum(((from, to)) => (to - from).length()) }

fn Blank.cuts(self) -> List<(Point, Point)> {
  ([@outline] + @holes).flat_map(it => sides(it)) + @slits.map(it => (it[0], it[1]))
}

fn share_a_stretch(one: (Point, Point), other: (Point, Point)) -> Bool {
  along = (one.1 - one.0).normalize_or_zero()
  (from, to) = (other.0 - one.0, other.1 - one.0)
  if along.cross(from).abs() > hair or along.cross(to).abs() > hair { return false }
  (start, end) = (along.dot(from), along.dot(to))
  min(max(start, end), length([one])) - max(min(start, end), 0) > hair
}

test "a blank's outline never crosses itself, and has all the panels inside it and nothing else" {
  set_time_limit(120s)
  style = each(Style.all)
  for size in sizes_of(style) {
    blank = blank_of(style, size)
    expect not do_cross(blank.outline, blank.outline)
    expect area(blank.outline)
      .is_near(panels_of(style).sum(it => area(laid_out(it, size).outline)), 0.001)
    expect blank.creases.all(crease => is_inside(crease[0].mix(crease[1], 0.5), blank.outline))
  }
}

test "no stretch is cut twice or creased twice, and no cut runs along a crease" {
  set_time_limit(120s)
  style = each(Style.all)
  for size in sizes_of(style) {
    blank = blank_of(style, size)
    lines = blank.cuts() + blank.creases.map(it => (it[0], it[1]))
    for index, one in lines {
      expect not lines[..index].any(other => share_a_stretch(one, other))
    }
  }
}

table slit_count(style: Style) -> Int {
  :reverse_tuck or :straight_tuck or :hang_tab => 4
  :snap_lock or :crash_lock or :tuck_and_seal  => 2
  else                                         => 0
}

// Slots count as holes.
table hole_count(style: Style) -> Int {
  :hang_tab                           => 2
  :gable or :roll_end_tray or :mailer => 4
  else                                => 0
}

test "each tuck keeps its two slits, and every hole and slot is cut" {
  style = each(Style.all)
  for size in sizes_of(style) {
    blank = blank_of(style, size)
    expect (blank.slits.size, blank.holes.size) == (slit_count(style), hole_count(style))
    for slit in blank.slits {
      expect is_on_edge(slit[0], blank.outline) and is_inside(slit[1], blank.outline)
    }
  }
}

test "a sleeve's blank is its four walls and a glue flap, with four creases" {
  blank = blank_of(:sleeve, sized(:sleeve, "100", "40", "60", "0.5"))
  expect blank.extent() == point(278 + 20, 60) and blank.glue.size == 1
  expect blank.creases.map(crease => crease[0].x).sorted() == [-139, -39.5, 0, 99.5]
}

test "a four-corner tray's blank has its eight hinges and four slanting creases" {
  blank = blank_of(:four_corner, sized(:four_corner, "200", "150", "40", "1"))
  expect blank.extent() == point(228, 278) and blank.creases.size == 12
}
