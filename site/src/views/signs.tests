import test_tabs { css, open_tab }
import ../pattern/panels { panels_of }
import ../rules/styles { Style }

with test_tabs

test "on a phone, each Hinges drawing fills most of its button's width" {
  set_time_limit(120s)
  tab = open_tab("/?answers=box.side_seam.tucked_top.tucked_under.no_peg_hole")
  tab.resize(360, 700)
  for choice in [".choice:first-child", ".choice:last-child"] {
    parts = tab.bounding_boxes(css("{choice} path"))
    room = tab.bounding_box(css(choice)).width
    expect parts.any(left => parts.any(right => right.x + right.width - left.x > 0.6 * room))
  }
}

test "wherever Hinges is drawn, each end's fold is marked on the wall that the pattern gives it" {
  set_time_limit(120s)
  (style, place) = each((Style.reverse_tuck, "first"), (Style.straight_tuck, "last"))
  (address, drawing) = each(
    ("/?answers=tucked_under.no_peg_hole", ".choice:{place}-child"),
    ("/?plate=reverse_tuck", ".pair > :{place}-child"),
  )
  tab = open_tab(address)
  tab.resize(340, 700)
  expect tab.count(css("{drawing} .fold")) == 2
  [top, bottom] = tab.bounding_boxes(css("{drawing} .fold")) else panic("there are two")
  expect top.width >= 10.0 and bottom.y - top.y > 60.0
  if panels_of(style).count(panel => panel is :flap(:lid, :main_face, _)) == 1 {
    expect (top.x - bottom.x).abs() > 60.0
  } else {
    expect (top.x - bottom.x).abs() < 1.0
  }
}
