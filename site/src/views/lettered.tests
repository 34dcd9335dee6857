import test_tabs { css, open_tab }
import ../testing/page { caption, draw_at, not_named }

with test_tabs

test "the pattern's panels are lettered, and named underneath" {
  tab = open_tab("/?answers=same_wall")
  expect tab.texts(css(".parts li"))
    == ["a front", "b side", "c back", "d glue flap", "e dust flap", "f end panel", "g tuck"]
  expect tab.texts(css(".pattern text")).join("") == "abbcdeeeeffgg"
  expect tab.texts(css(".pattern text[x='-130'][y='75']")) == ["c"]
  tab.visit("/?answers=open_tray.creased_walls")
  expect tab.texts(css(".parts li")) == ["a base", "b wall", "c collapsing wall", "d glue tab"]
}

test "a letter that has no room on a thin panel is left out of the pattern and its caption" {
  tab = open_tab("/")
  tab.click("Open sleeve")
  draw_at(tab, "15", "15", "600", "0.2")
  expect tab.texts(css(".sized > text")) == ["a", "c"]
  expect tab.texts(css(".parts li")) == ["a front", "c back"]
  draw_at(tab, "100", "40", "60", "0.5")
  expect tab.texts(css(".sized > text")) == ["a", "b", "b", "c", "d"]
  expect tab.texts(css(".parts li")) == ["a front", "b side", "c back", "d glue flap"]
}

test "a sleeve's pattern is creased at its four corners, and nowhere else" {
  tab = open_tab("/?plate=sleeve")
  expect tab.count(css(".pattern .flat .crease")) == 4
  expect tab.count(css(".pattern .crease:is([d='M0 0L0 150'], [d='M140 0L140 150'])")) == 2
  expect tab.count(css(".pattern .crease:is([d='M-60 0L-60 150'], [d='M-200 0L-200 150'])")) == 2
}

test "at her size, the caption says if the style isn't named, on screen and on paper" {
  set_time_limit(120s)
  tab = open_tab("/")
  tab.set_printing(each(false, true))
  for (query, is_said) in [
    ("answers=&size=100x40x60x0.5mm", true),
    ("answers=side_seam&size=100x40x60x0.5mm", true),
    ("answers=peaked&size=100x40x60x0.5mm", true),
    ("answers=band&size=100x40x60x0.5mm", false),
    ("answers=", false),
  ] {
    tab.visit("/?{query}&plate=sleeve")
    expect caption(tab).has(not_named) == is_said
  }
}
