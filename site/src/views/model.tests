import test_tabs { BrowserTab, css, open_tab, wait }
import ../testing/page { draw_at }

with test_tabs

const slider = "How far it's folded"

// The box round the drawing, which has a margin of 4 on each side.
fn frame(tab: BrowserTab) -> Text? { tab.attribute(css(".model svg"), "viewBox") }

test "a sleeve that's turned end on by the keys shows just its edges" {
  tab = open_tab("/?answers=band")
  for _ in 0..9 { tab.press_in(css(".turntable"), "down") }

  // At 32°, a rectangle of 140 by 60 covers 150.5 by 125.1.
  expect frame(tab) == "-79.3 -66.5 158.5 133.1"
}

test "the carton folds itself in five seconds, unless the slider takes over" {
  tab = open_tab("/?answers=band")
  tab.set_frame_rate(4)
  shut = frame(tab)
  tab.click("Fold it up")
  expect tab.value(slider) == "0" and frame(tab) != shut
  wait(6s)
  expect tab.value(slider) == "100" and frame(tab) == shut
  tab.click("Fold it up")
  wait(1s)
  tab.type(slider, "40")
  wait(6s)
  expect tab.value(slider) == "40" and frame(tab) != shut
}

test "the carton turns only while it's held" {
  tab = open_tab("/?answers=band")
  at_rest = frame(tab)
  tab.point_at(css(".turntable"), 10, 10)
  tab.point_at(css(".turntable"), 30, 10)
  expect frame(tab) == at_rest
  tab.pointer_down()
  tab.point_at(css(".turntable"), 50, 10)
  tab.pointer_up()
  turned = frame(tab)
  tab.point_at(css(".turntable"), 70, 10)
  expect turned != at_rest and frame(tab) == turned
}

test "the model takes her size, and stays turned as it was" {
  tab = open_tab(each("/?answers=band", "/?plate=sleeve"))
  for _ in 0..9 { tab.press_in(css(".turntable"), "down") }
  draw_at(tab, "301", "101", "60", "1")

  // It's drawn at half size. At 32°, a rectangle of 150 by 50 covers 153.7 by 121.9.
  expect frame(tab) == "-80.9 -64.9 161.7 129.9"
  tab.back()
  expect frame(tab) == "-79.3 -66.5 158.5 133.1"
}
