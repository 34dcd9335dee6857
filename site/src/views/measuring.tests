import test_tabs { css, open_tab }
import ../testing/downloads { download_button }
import ../testing/page { draw_at, fields, figures, mark_button, not_named, problems }

with test_tabs

const drawn_sleeve = "/?answers=band&size=100x40x60x0.5mm"

test "Back takes back a Draw it or a Clear, and the same size again isn't another step" {
  tab = open_tab("/?answers=band")
  draw_at(tab, "100", "40", "60", "0.5")
  draw_at(tab, " 100 ", "40.00", "60", "0,5")
  expect tab.address() == drawn_sleeve and tab.is_focused("Draw it") and problems(tab) == []
  tab.click("Clear measurements")
  expect tab.address() == "/?answers=band" and fields(tab) == ["", "", "", ""]
  tab.back()
  expect tab.address() == drawn_sleeve and fields(tab) == ["100", "40", "60", "0.5"]
  tab.back()
  expect tab.address() == "/?answers=band" and fields(tab) == ["", "", "", ""]
}

test "Enter in a field draws the size, and a decimal comma becomes a point" {
  tab = open_tab("/")
  tab.click("A band, open at both ends")
  for (label, text) in [("Width", "100"), ("Depth", "40"), ("Height", "60"), ("Board", "0,5")] {
    tab.type(label, text)
  }

  tab.press_in("Board", "enter")
  expect figures(tab) == ["99.5", "39.5", "60"] and tab.value("Board") == "0.5"
  expect tab.address() == drawn_sleeve
}

test "a bad entry says what its field needs, keeps what she typed, and changes nothing else" {
  set_time_limit(120s)
  bad_width = "Width must be a number from 15 to 600, with at most two decimals."
  bad_board = "Board must be a number from 0.2 to 3, with at most two decimals."
  tab = open_tab(drawn_sleeve)
  pattern = tab.texts(css(".pattern"))
  for (width, depth, board, problem) in [
    ("14.99", "40", "0.5", bad_width),
    ("600.01", "40", "0.5", bad_width),
    ("80.125", "40", "0.5", bad_width),
    ("abc", "40", "0.5", bad_width),
    ("", "40", "0.5", bad_width),
    ("100", "40", "0.19", bad_board),
    ("100", "40", "3.01", bad_board),
    ("100", "29", "3", "Depth must be at least ten times Board."),
  ] {
    draw_at(tab, width, depth, "60", board)
    expect problems(tab) == [problem] and fields(tab) == [width, depth, "60", board]
    expect tab.texts(css("label:has([aria-invalid=true])")) == [problem.cut(' ').0]
    expect tab.address() == drawn_sleeve and tab.texts(css(".pattern")) == pattern
  }

  draw_at(tab, "15", "15", "600", "0.2")
  expect problems(tab) == [] and tab.address().ends_with("size=15x15x600x0.2mm")
  draw_at(tab, "600", "30", "30", "3")
  expect problems(tab) == [] and tab.address().ends_with("size=600x30x30x3mm")
}

test "a style's own limit is drawn, and a hundredth past it is refused" {
  set_time_limit(120s)
  (answers, at_limit, past, problem) = each(
    (
      "creased_floor",
      ["80", "80", "100"],
      ["80", "80.01", "100"],
      "Depth must be at most Width, for the floor to lock.",
    ),
    (
      "open_tray.creased_walls",
      ["200", "150", "75"],
      ["200", "150", "75.01"],
      "Height must be at most half the Depth, for the walls to collapse.",
    ),
    (
      "peaked",
      ["120", "80", "90"],
      ["119.99", "80", "90"],
      "Width must be at least 120, to leave room for a hand hole.",
    ),
  )
  tab = open_tab("/?answers={answers}")
  for size in [at_limit, past] { draw_at(tab, size[0], size[1], size[2], "1") }
  expect problems(tab) == [problem]
  expect tab.address() == "/?answers={answers}&size={at_limit.join("x")}x1mm"
}

test "a check leaves what she's typing, and Clear empties it even if nothing was drawn" {
  tab = open_tab(each("/?answers=band", drawn_sleeve))
  draw_at(tab, "abc", "41", "", "")
  tab.click(mark_button("Body", "Matches"))
  expect fields(tab) == ["abc", "41", "", ""] and problems(tab).size == 3
  tab.click("Clear measurements")
  expect fields(tab) == ["", "", "", ""] and problems(tab) == []
  expect tab.address() == "/?answers=band&checks=side_seam-matches"
}

test "a plate has the fields, whether its style is ruled out, named or one of those left" {
  tab = open_tab("/?answers=creased_floor&plate=snap_lock")
  expect fields(tab) == ["", "", "", ""] and tab.is_visible("Draw it")
  tab.click("Crash-lock bottom")
  draw_at(tab, "120", "60", "180", "0.4")
  expect tab.address() == "/?answers=creased_floor&size=120x60x180x0.4mm&plate=crash_lock"
  tab.visit("/?answers=locked_under&size=120x60x180x0.4mm&plate=crash_lock")
  expect tab.is_visible("Plate V") and fields(tab) == ["120", "60", "180", "0.4"]
}

test "what she has typed on one plate and not drawn doesn't follow her to the next" {
  tab = open_tab("/?size=200x150x70x1mm&plate=four_corner")
  draw_at(tab, "200", "150", "80", "1")
  expect problems(tab) == ["Height must be at most half the Depth, for the walls to collapse."]
  tab.click("Roll-end tray")
  expect fields(tab) == ["200", "150", "70", "1"] and problems(tab) == []
}

test "a style that can't take her measurements keeps them, says why, and is at stock size" {
  set_time_limit(120s)
  tab = open_tab("/?answers=box.side_seam.tucked_top.tucked_under.no_peg_hole.opposite_walls")
  draw_at(tab, "40", "80", "120", "0.5")
  for target in ["Change Underside", "Several flaps that interlock"] { tab.click(target) }
  tab.reload()
  expect tab.count(css(".sheet .ink [d='M0 0L0 -60L140 -60L140 0Z']")) == 1
  tab.click("Glued flaps with two slanting creases")
  expect fields(tab) == ["40", "80", "120", "0.5"] and figures(tab) == []
  expect problems(tab) == [
    "This style can't take your measurements, so the pattern is at stock size.",
    "Depth must be at most Width, for the floor to lock.",
  ]
  draw_at(tab, "80", "40", "120", "0.5")
  expect problems(tab) == [] and figures(tab) == ["79.5", "39.5", "119.5"]
  expect tab.count(css(".lookalike .ink [d='M0 0L0 -60L140 -60L140 0Z']")) == 2
  for target in ["Name another", "A band, open at both ends"] { tab.click(target) }
  expect fields(tab) == ["", "", "", ""]
}

test "two trays share one set of measurements, and each keeps to its own limits" {
  set_time_limit(120s)
  tab = open_tab("/")
  for target in ["A tray with no lid", "Roll-end tray"] { tab.click(target) }
  draw_at(tab, "200", "150", "80", "1")
  expect tab.texts(css("h2")) == ["Roll-end tray"] and figures(tab) == ["149", "79.5", "199"]
  tab.click("Four-corner tray")
  expect fields(tab) == ["200", "150", "80", "1"]
  expect problems(tab) == [
    "This style can't take your measurements, so the pattern is at stock size.",
    "Height must be at most half the Depth, for the walls to collapse.",
  ]
  expect figures(tab) == [] and tab.count(css(".pattern .ink .cut")) == 9
  expect not tab.is_visible(download_button) and not tab.is_visible(not_named)
  tab.type("Height", "75")
  tab.click("Draw it")
  for other in ["Roll-end tray", "Four-corner tray"] {
    expect figures(tab) == ["149", "74.5", "199"] and problems(tab) == []
    tab.click(other)
  }

  (cleared, kept) =
    each(("Four-corner tray", "Roll-end tray"), ("Roll-end tray", "Four-corner tray"))
  if cleared == "Roll-end tray" { tab.click(cleared) }
  tab.click("Clear measurements")
  expect tab.texts(css("h2")) == [cleared]
  expect figures(tab) == [] and fields(tab) == ["", "", "", ""]
  tab.click(kept)
  expect figures(tab) == [] and fields(tab) == ["", "", "", ""]
}
