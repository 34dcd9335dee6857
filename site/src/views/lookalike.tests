import test_tabs { css, open_tab }

with test_tabs

test "a crash lock is set beside a snap lock, with the flaps that differ tinted" {
  tab = open_tab("/?answers=creased_floor")
  expect tab.texts(css(".lookalike h3")) == ["Snap-lock bottom"]
  expect tab.texts(css(".pair figcaption > *")) == [
    "Crash-lock bottom",
    "Floor: Glued flaps with two slanting creases",
    "Snap-lock bottom",
    "Floor: Loose flaps, locked by a tongue",
  ]
  expect tab.count(css(".pair > :first-child .tinted")) == 4
  expect tab.count(css(".pair > :last-child .tinted")) == 5
}

test "a mailer's tuck is shown on a mailer, and not on the tube that the question uses" {
  tab = open_tab("/?plate=mailer")
  outline = tab.attribute(css(".model .carton"), "viewBox")
  expect outline is not none
    and tab.attribute(css(".pair > :first-child .carton"), "viewBox") == outline
}

test "going on to the lookalike's plate brings its own model and its own advice" {
  tab = open_tab("/?plate=four_corner")
  expect tab.count(css(".model .crease")) > 0
  expect tab.has_text(css(".tip"), "Here all four are a single cut edge")
  tab.click("Roll-end tray")
  expect tab.count(css(".model .crease")) == 0
  expect tab.has_text(css(".tip"), "Here two of them are thick and folded")
}
