import test_tabs { css, open_tab }

with test_tabs

test "on a phone, each Hinges drawing fills most of its button's width" {
  set_time_limit(120s)
  tab = open_tab("/?answers=box.side_seam.tucked_top.tucked_under.no_peg_hole")
  tab.resize(360, 700)
  for choice in [".choice:first-child", ".choice:last-child"] {
    parts = tab.bounding_boxes(css("{choice} path"))
    room = tab.bounding_box(css(choice)).width
    expect parts.any(left => parts.any(right => right.x + right.width - left.x > 0.6 * room))
  }
}
