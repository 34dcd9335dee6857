import ../rules/styles { Style }
import ../testing/geometry { do_cross, encloses, hair, is_on_edge }
import ../testing/sizes { sized, sizes_of }
import ./dimensions { stock }
import ./panels { panels_of }

fn bounds(panel: Panel, size: Dimensions) -> (Point, Point) {
  outlines.bounds(laid_out(panel, size).outline)
}

// How wide and high the panel is on the sheet.
fn extent(panel: Panel, size: Dimensions) -> Point {
  (low, high) = bounds(panel, size)
  (high - low).map(length => length.round_to(4))
}

fn every_size(style: Style) -> List<Dimensions> { [stock] + sizes_of(style) }

test "every pattern is one piece, with each hinge on the edge of a panel that's there" {
  style = each(Style.all)
  pattern = panels_of(style)
  for size in every_size(style) {
    for panel in pattern {
      parent = parent_of(panel) else continue
      expect pattern.has(parent)
      ends = hinge_line(laid_out(panel, size))
      expect ends.all(end => is_on_edge(end, laid_out(parent, size).outline))
      expect (ends[1] - ends[0]).dot(hinge_of(panel, size).along) > 3
    }
  }
}

test "every pattern can be cut from one sheet, since no two panels overlap" {
  style = each(Style.all)
  for size in every_size(style) {
    boxes = panels_of(style).map(panel => bounds(panel, size))
    for index, one in boxes {
      for other in boxes[..index] {
        overlap = one.1.min(other.1) - one.0.max(other.0)
        expect overlap.x < 0.001 or overlap.y < 0.001
      }
    }
  }
}

test "no outline crosses itself, and every hole, slot and patch of glue is inside its panel" {
  style = each(Style.all)
  for size in every_size(style) {
    for panel in panels_of(style) {
      Shape { outline, holes, slots, glue, .. } = laid_out(panel, size)
      expect ([outline] + holes + slots + glue).all(it => not do_cross(it, it))
      expect (holes + glue).all(it => encloses(outline, it))
      expect slots.all(
        it => parent_of(panel) is some(parent) and encloses(laid_out(parent, size).outline, it)
      )
    }
  }
}

test "a reverse tuck's bottom tuck lies below the second face, beyond its lid" {
  expect bounds(:flap(:lid, :second_face, :bottom), stock) == (point(-200, 150), point(-60, 210))
  expect bounds(:flap(:tuck, :second_face, :bottom), stock) == (point(-198, 210), point(-62, 231))
}

test "a sleeve's walls are a board narrower than she measured, and just as high" {
  size = sized(:sleeve, "100", "40", "60", "0.5")
  expect [Wall.second_face, :left_side, :main_face, :right_side].map(
    wall => extent(:wall(wall), size)
  ) == [point(99.5, 60), point(39.5, 60), point(99.5, 60), point(39.5, 60)]
}

test "a four-corner tray's walls lose half a board, and the 45° creases are along its Depth" {
  size = sized(:four_corner, "200", "150", "40", "1")
  creased = Panel.flap(:creased_wall, :main_face, :top)
  expect extent(:wall(:main_face), size) == point(149, 199)
  expect extent(:wall(:left_side), size) == point(39.5, 199)
  expect extent(creased, size) == point(149, 39.5)
  expect laid_out(creased, size).creases
    == [[point(0, 0), point(39.5, -39.5)], [point(149, 0), point(109.5, -39.5)]]
}

test "a roll-end tray's inner walls are a board shorter than its outer ones" {
  size = sized(:roll_end_tray, "200", "150", "40", "2")
  expect extent(:wall(:main_face), size) == point(148, 198)
  expect extent(:flap(:outer_wall, :main_face, :top), size) == point(148, 39)
  expect extent(:flap(:rim, :main_face, :top), size).y == 4
  inner = laid_out(:flap(:inner_wall, :main_face, :top), size).outline
  expect inner[0] - inner[1] == point(0, 37)
}

test "a six-corner lid is wider than its tray by two boards and a little more" {
  for size in sizes_of(:six_corner) {
    extra = extent(:wall(:second_face), size) - extent(:wall(:main_face), size)
    expect 0.2 < extra.y - 2 * size.board < 1.5 and 0.1 < extra.x - size.board < 1
  }
}

test "a hand hole is 48 by 16 at stock size, but takes a hand at her size, even if that's the same" {
  face = each(Wall.main_face, :second_face)
  (size, hole) =
    each((stock, point(48, 16)), (sized(:gable, "140.5", "60.5", "150.5", "0.5"), point(74, 25)))
  (low, high) = outlines.bounds(laid_out(:flap(:handle, face, :top), size).holes[0])
  expect (high - low - hole).length() < hair
}

test "a rolled wall has the stock rim and inner wall at stock size, but not at hers if that's the same" {
  edge = each(Edge.top, :bottom)
  (size, rim, inner_wall) =
    each((stock, 5.0, 54.0), (sized(:roll_end_tray, "151", "141", "60.5", "1"), 2.0, 59.0))
  expect extent(:flap(:rim, :main_face, edge), size).y == rim
  inner = laid_out(:flap(:inner_wall, :main_face, edge), size).outline
  expect (inner[1] - inner[0]).length() == inner_wall
}

test "at one size of hers, a six-corner lid is wider than its tray, and a roll-end lid narrower" {
  (style, width) = each((Style.six_corner, 203.0), (Style.mailer, 185.0))
  expect extent(:wall(:second_face), sized(style, "200", "150", "60", "2")).y == width
}
