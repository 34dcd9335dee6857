import test_tabs { css, open_tab }
import ../rules/styles { Style }
import ../testing/page { address_naming, caption, draw_at, fields, figures, not_named, problems }

with test_tabs

test "a sleeve is drawn at her size, until Back gives the stock pattern" {
  tab = open_tab("/")
  tab.click("A band, open at both ends")
  draw_at(tab, "100", "40", "60", "0.5")
  expect figures(tab) == ["99.5", "39.5", "60"]
  expect tab.texts(css(".sizes"))
    == ["Width 100 × Depth 40 × Height 60 mm, Board 0.5 mm.", "The blank is 298 × 60 mm overall."]
  expect tab.attribute(css(".blank .crease"), "d")
    == "M0 0L0 60M99.5 0L99.5 60M-39.5 0L-39.5 60M-139 0L-139 60"
  tab.back()
  expect tab.count(css(".sized, .sizes")) == 0 and tab.count(css(".pattern .ink .cut")) == 5
}

test "its link, cut short anywhere, gives that same size or none" {
  set_time_limit(120s)
  link = "/?answers=band&size=100x40x60x0.5mm"
  tab = open_tab(link)
  for size in 1..=link.size {
    tab.visit(link[..size])
    expect figures(tab) == if size == link.size { ["99.5", "39.5", "60"] } else { [] }
  }
}

test "a change from a crash lock to a snap lock keeps the size, and so does its Undo" {
  tab = open_tab("/?answers=box.side_seam.tucked_top.locked_under.creased_floor")
  draw_at(tab, "120", "60", "180", "0.4")
  expect figures(tab) == ["119.6", "59.6", "179.6"]
  crash_lock = tab.attribute(css(".blank .cut"), "d")
  for target in ["Change Floor", "Loose flaps, locked by a tongue"] { tab.click(target) }
  expect tab.texts(css("h2")) == ["Snap-lock bottom"] and figures(tab) == ["119.6", "59.6", "179.6"]
  expect tab.attribute(css(".blank .cut"), "d") != crash_lock
  tab.click("Undo")
  expect tab.attribute(css(".blank .cut"), "d") == crash_lock
}

test "a style that can't take her measurements keeps them, says why, and is at stock size" {
  set_time_limit(120s)
  tab = open_tab("/?answers=box.side_seam.tucked_top.tucked_under.no_peg_hole.opposite_walls")
  draw_at(tab, "40", "80", "120", "0.5")
  for target in ["Change Underside", "Several flaps that interlock"] { tab.click(target) }
  tab.reload()
  expect tab.count(css(".sheet .ink [d='M0 0L0 -60L140 -60L140 0Z']")) == 1
  tab.click("Glued flaps with two slanting creases")
  expect fields(tab) == ["40", "80", "120", "0.5"] and figures(tab) == []
  expect problems(tab) == [
    "This style can't take your measurements, so the pattern is at stock size.",
    "Depth must be at most Width, for the floor to lock.",
  ]
  draw_at(tab, "80", "40", "120", "0.5")
  expect problems(tab) == [] and figures(tab) == ["79.5", "39.5", "119.5"]
  expect tab.count(css(".lookalike .ink [d='M0 0L0 -60L140 -60L140 0Z']")) == 2
  for target in ["Name another", "A band, open at both ends"] { tab.click(target) }
  expect fields(tab) == ["", "", "", ""]
}

test "every style draws a middling size and a large one, and the plain tubes a small one" {
  set_time_limit(120s)
  style = each(Style.all)
  tab = open_tab(address_naming(style))
  (middling, large) = match style {
    :sleeve => ("139.5 99.5 40", "597 397 150")
    :four_corner | :roll_end_tray => ("99.5 39.75 139.5", "397 148.5 597")
    :six_corner | :mailer => ("99.5 39.5 139.5", "397 147 597")
    else => ("139.5 99.5 39.5", "597 397 147")
  }

  draw_at(tab, "140", "100", "40", "0.5")
  expect figures(tab).join(" ") == middling
  draw_at(tab, "600", "400", "150", "3")
  expect figures(tab).join(" ") == large
  if Int(style) > Int(Style.economy_seal) { return }
  draw_at(tab, "60", "20", "100", "0.35")
  expect figures(tab) == ["59.65", "19.65", "99.65"]
  draw_at(tab, "20", "20", "80", "0.35")
  expect figures(tab) == ["19.65", "19.65", "79.65"]
}

test "on a small phone, the three figures are legible, apart and in sight at any proportions" {
  set_time_limit(120s)
  tab = open_tab("/")
  tab.resize(340, 700)
  for query in [
    "band&size=15x15x600x0.25mm",
    "band&size=600x15x15x0.25mm",
    "open_tray.plain_walls&size=600x15x15x0.25mm",
    "peaked&checks=tongued_floor-differs&size=120x15x600x0.25mm",
  ] {
    tab.visit("/?answers={query}")
    boxes = tab.bounding_boxes(css(".dimension text"))
    expect boxes.size == 3 and not tab.overflows_horizontally(css("html"))
    for index, box in boxes {
      expect min(box.width, box.height) >= 12 and 0 < box.x < 340 - box.width
      expect not boxes[..index].any(other => other.overlaps(box))
    }
  }
}

test "the dimensions and the caption are printed, marked as not to scale, and the fields aren't" {
  set_time_limit(120s)
  tab = open_tab("/?answers=band&size=100x40x60x0.5mm")
  tab.set_printing(true)
  expect figures(tab) == ["99.5", "39.5", "60"] and tab.texts(css(".sizes")).size == 2
  expect tab.is_visible("Not to scale.") and not tab.is_visible("Draw it")
}

test "two trays share one set of measurements, and each keeps to its own limits" {
  set_time_limit(120s)
  tab = open_tab("/")
  for target in ["A tray with no lid", "Roll-end tray"] { tab.click(target) }
  draw_at(tab, "200", "150", "80", "1")
  expect tab.texts(css("h2")) == ["Roll-end tray"] and figures(tab) == ["149", "79.5", "199"]
  tab.click("Four-corner tray")
  expect fields(tab) == ["200", "150", "80", "1"]
  expect problems(tab) == [
    "This style can't take your measurements, so the pattern is at stock size.",
    "Height must be at most half the Depth, for the walls to collapse.",
  ]
  expect figures(tab) == [] and tab.count(css(".pattern .ink .cut")) == 9
  expect not tab.is_visible("Download the pattern") and not tab.is_visible(not_named)
  tab.type("Height", "75")
  tab.click("Draw it")
  for other in ["Roll-end tray", "Four-corner tray"] {
    expect figures(tab) == ["149", "74.5", "199"] and problems(tab) == []
    tab.click(other)
  }

  (cleared, kept) =
    each(("Four-corner tray", "Roll-end tray"), ("Roll-end tray", "Four-corner tray"))
  if cleared == "Roll-end tray" { tab.click(cleared) }
  tab.click("Clear measurements")
  expect tab.texts(css("h2")) == [cleared]
  expect figures(tab) == [] and fields(tab) == ["", "", "", ""]
  tab.click(kept)
  expect figures(tab) == [] and fields(tab) == ["", "", "", ""]
}

test "at her size, the caption says if the style isn't named, on screen and on paper" {
  set_time_limit(120s)
  tab = open_tab("/")
  tab.set_printing(each(false, true))
  for (query, is_said) in [
    ("answers=&size=100x40x60x0.5mm", true),
    ("answers=side_seam&size=100x40x60x0.5mm", true),
    ("answers=peaked&size=100x40x60x0.5mm", true),
    ("answers=band&size=100x40x60x0.5mm", false),
    ("answers=", false),
  ] {
    tab.visit("/?{query}&plate=sleeve")
    expect caption(tab).has(not_named) == is_said
  }
}

test "on a plate that isn't named, the lookalikes and the ink-and-pencil pattern keep stock size" {
  set_time_limit(120s)
  stock_lid = "[d='M0 0L0 -60L140 -60L140 0Z']"
  tab = open_tab("/?answers=box.locked_under&plate=crash_lock")
  draw_at(tab, "120", "70", "180", "0.4")
  expect figures(tab) == ["119.6", "69.6", "179.6"]
  expect tab.count(css(".lookalike .ink {stock_lid}")) == 2
  tab.click("← Back to your sample")
  expect tab.count(css(".sheet .ink {stock_lid}")) == 1
}

test "on paper, a plate that isn't named is no longer at her size than at stock size" {
  set_time_limit(120s)
  plate = "/?answers=falls_apart.peaked&plate=reverse_tuck"
  tab = open_tab(plate)
  tab.resize(740, 1000)
  tab.set_printing(true)
  at_stock_size = tab.bounding_box(css(".plate")).height
  tab.visit("{plate}&size=120x60x180x0.4mm")
  expect tab.is_visible(not_named) and tab.bounding_box(css(".plate")).height <= at_stock_size
}

test "on paper, the hang tab's note on its glue takes its room from the drawing" {
  set_time_limit(120s)
  size = each("", "&size=80x40x120x0.4mm")
  tab = open_tab("/?plate=hang_tab{size}")
  tab.resize(740, 1000)
  tab.set_printing(true)
  with_note =
    tab.bounding_box(css(".pattern .flat")).height + tab.bounding_box(css(".glue-note")).height
  tab.visit("/?plate=reverse_tuck{size}")
  expect with_note.is_near(tab.bounding_box(css(".pattern .flat")).height, 1.0)
}
