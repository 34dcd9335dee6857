import ../rules/styles { Style }
import ./dimensions { sized, sizes_of, stock }
import ./outlines { do_cross, encloses, is_on_edge }
import ./panels { panels_of }

pub fn bounds(panel: Panel, size: Dimensions) -> (Point, Point) {
  outlines.bounds(laid_out(panel, size).outline)
}

// How wide and high the panel is on the sheet.
pub fn extent(panel: Panel, size: Dimensions) -> Point {
  (low, high) = bounds(panel, size)
  (high - low).map(length => length.round_to(4))
}

pub const redrawn = Style.all.filter(style => Int(style) <= Int(Style.sleeve))

fn every_size(style: Style) -> List<Dimensions> {
  if redrawn.has(style) { [stock] + sizes_of(style) } else { [stock] }
}

test "every pattern is one piece, with each hinge on the edge of a panel that's there" {
  style = each(Style.all)
  pattern = panels_of(style)
  for size in every_size(style) {
    for panel in pattern {
      parent = parent_of(panel) else continue
      expect pattern.has(parent)
      ends = hinge_line(laid_out(panel, size))
      expect ends.all(end => is_on_edge(end, laid_out(parent, size).outline))
      expect (ends[1] - ends[0]).dot(hinge_of(panel, size).along) > 3
    }
  }
}

test "every pattern can be cut from one sheet, since no two panels overlap" {
  style = each(Style.all)
  for size in every_size(style) {
    boxes = panels_of(style).map(panel => bounds(panel, size))
    for index, one in boxes {
      for other in boxes[..index] {
        overlap = one.1.min(other.1) - one.0.max(other.0)
        expect overlap.x < 0.001 or overlap.y < 0.001
      }
    }
  }
}

test "no outline crosses itself, and every hole, slot and patch of glue is inside its panel" {
  style = each(Style.all)
  for size in every_size(style) {
    for panel in panels_of(style) {
      Shape { outline, holes, slots, glue, .. } = laid_out(panel, size)
      expect ([outline] + holes + slots + glue).all(it => not do_cross(it, it))
      expect (holes + glue).all(it => encloses(outline, it))
      expect slots.all(
        it => parent_of(panel) is some(parent) and encloses(laid_out(parent, size).outline, it)
      )
    }
  }
}

test "a reverse tuck's bottom tuck lies below the second face, beyond its lid" {
  expect bounds(:flap(:lid, :second_face, :bottom), stock) == (point(-200, 150), point(-60, 210))
  expect bounds(:flap(:tuck, :second_face, :bottom), stock) == (point(-198, 210), point(-62, 231))
}

test "a sleeve's walls are a board narrower than she measured, and just as high" {
  size = sized(:sleeve, "100", "40", "60", "0.5")
  expect [Wall.second_face, :left_side, :main_face, :right_side].map(
    wall => extent(:wall(wall), size)
  ) == [point(99.5, 60), point(39.5, 60), point(99.5, 60), point(39.5, 60)]
}
