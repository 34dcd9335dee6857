import test_tabs { css, open_tab }
import ../rules/styles { Style }
import ../rules/traits { is_tray }
import ../testing/downloads { downloaded, paths }
import ../testing/page { address_naming, caption, draw_at, figures }

with test_tabs

test "a sleeve is drawn at her size, until Back gives the stock pattern" {
  tab = open_tab("/")
  tab.click("A band, open at both ends")
  draw_at(tab, "100", "40", "60", "0.5")
  expect figures(tab) == ["99.5", "39.5", "60"]
  expect tab.texts(css(".sizes"))
    == ["Width 100 × Depth 40 × Height 60 mm, Board 0.5 mm.", "The blank is 298 × 60 mm overall."]
  expect tab.attribute(css(".blank .crease"), "d")
    == "M0 0L0 60M99.5 0L99.5 60M-39.5 0L-39.5 60M-139 0L-139 60"
  tab.back()
  expect tab.count(css(".sized, .sizes")) == 0 and tab.count(css(".pattern .ink .cut")) == 5
}

test "every style draws a middling size and a large one, and the plain tubes a small one" {
  set_time_limit(120s)
  style = each(Style.all)
  tab = open_tab(address_naming(style))
  (middling, large) = match style {
    :sleeve => ("139.5 99.5 40", "597 397 150")
    :four_corner | :roll_end_tray => ("99.5 39.75 139.5", "397 148.5 597")
    :six_corner | :mailer => ("99.5 39.5 139.5", "397 147 597")
    else => ("139.5 99.5 39.5", "597 397 147")
  }

  draw_at(tab, "140", "100", "40", "0.5")
  expect figures(tab).join(" ") == middling
  draw_at(tab, "600", "400", "150", "3")
  expect figures(tab).join(" ") == large
  if style is :gable | :sleeve or is_tray(style) { return }
  draw_at(tab, "60", "20", "100", "0.35")
  expect figures(tab) == ["59.65", "19.65", "99.65"]
  draw_at(tab, "20", "20", "80", "0.35")
  expect figures(tab) == ["19.65", "19.65", "79.65"]
}

test "on a small phone, the three figures are legible, apart and in sight at any proportions" {
  set_time_limit(120s)
  tab = open_tab("/")
  tab.resize(340, 700)
  for query in [
    "band&size=15x15x600x0.25mm",
    "band&size=600x15x15x0.25mm",
    "open_tray.plain_walls&size=600x15x15x0.25mm",
    "peaked&checks=tongued_floor-differs&size=120x15x600x0.25mm",
  ] {
    tab.visit("/?answers={query}")
    boxes = tab.bounding_boxes(css(".dimension text"))
    expect boxes.size == 3 and not tab.overflows_horizontally(css("html"))
    for index, box in boxes {
      expect min(box.width, box.height) >= 12 and 0 < box.x < 340 - box.width
      expect not boxes[..index].any(other => other.overlaps(box))
    }
  }
}

test "the dimensions and the caption are printed, marked as not to scale, and the fields aren't" {
  set_time_limit(120s)
  tab = open_tab("/?answers=band&size=100x40x60x0.5mm")
  tab.set_printing(true)
  expect figures(tab) == ["99.5", "39.5", "60"] and tab.texts(css(".sizes")).size == 2
  expect tab.is_visible("Not to scale.") and not tab.is_visible("Draw it")
}

// How wide and high one of the file's closed paths is.
fn extent_of(path: Str) -> Point {
  corners = path[1..path.size - 1].split('L').list().map(corner => {
    [x, y] = corner.words().list().filter_map(it => it.to_float()) else panic("it isn't a point")
    point(x, y)
  })

  (low, high) = bounds(corners)
  high - low
}

test "a gable carrier of hers that has the stock sizes still gets hand holes to take a hand" {
  tab = open_tab("/")
  tab.click("Gable carrier")
  draw_at(tab, "140.5", "60.5", "150.5", "0.5")
  expect figures(tab) == ["140", "60", "150"]
  expect paths(downloaded(tab).1, "cut").count(path => extent_of(path) == point(74, 25)) == 2
}

test "a roll-end tray of hers that has the stock sizes still gets walls to suit her board" {
  tab = open_tab("/")
  tab.click("Roll-end tray")
  draw_at(tab, "151", "141", "60.5", "1")
  expect figures(tab) == ["140", "60", "150"]
  expect caption(tab).has("The blank is 260 × 395 mm overall.")
}

test "the two trays with lids have the same dimension lines, but each has its own blank" {
  tab = open_tab("/?plate=six_corner")
  draw_at(tab, "200", "150", "60", "2")
  expect figures(tab) == ["148", "58", "198"]
  expect caption(tab).has("The blank is 448.5 × 314 mm overall.")
  tab.click("Roll-end tuck top")
  expect figures(tab) == ["148", "58", "198"]
  expect caption(tab).has("The blank is 454 × 440 mm overall.")
}
