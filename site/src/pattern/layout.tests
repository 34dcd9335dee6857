import ../rules/styles { Style }
import ./panels { panels_of }

fn bounds(panel: Panel) -> (Point, Point) { outlines.bounds(laid_out(panel).outline) }

fn is_on_edge(spot: Point, outline: Outline) -> Bool {
  for index, from in outline {
    to = outline[(index + 1) % outline.size]
    if (spot - from).length() + (to - spot).length() - (to - from).length() < 0.0001 { return true }
  }

  false
}

test "every pattern is one piece, with each hinge on the edge of a panel that's there" {
  pattern = panels_of(each(Style.all))
  for panel in pattern {
    parent = parent_of(panel) else continue
    expect pattern.has(parent)
    expect hinge_line(laid_out(panel)).all(end => is_on_edge(end, laid_out(parent).outline))
  }
}

test "every pattern can be cut from one sheet, since no two panels overlap" {
  pattern = panels_of(each(Style.all))
  for index, one in pattern {
    for other in pattern[..index] {
      overlap = bounds(one).1.min(bounds(other).1) - bounds(one).0.max(bounds(other).0)
      expect overlap.x < 0.001 or overlap.y < 0.001
    }
  }
}

test "a reverse tuck's bottom tuck lies below the second face, beyond its lid" {
  expect bounds(:flap(:lid, :second_face, :bottom)) == (point(-200, 150), point(-60, 210))
  expect bounds(:flap(:tuck, :second_face, :bottom)) == (point(-198, 210), point(-62, 231))
}
