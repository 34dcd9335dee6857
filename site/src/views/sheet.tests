import test_tabs { css, open_tab }

with test_tabs

test "panels go from pencil to ink as the field narrows" {
  tab = open_tab("/")
  expect tab.count(css(".sheet .ink .cut")) == 3
  tab.click("A tray with no lid")

  // The glued tray has 2 end walls and 4 tabs. The rolled one has 2 ends of 3 panels, and 4 tabs.
  expect tab.texts(css(".tally")) == ["3 panels in ink, 16 in pencil"]
  expect tab.count(css(".sheet .pencil .cut")) == 16

  // These share the tube's 5 panels and the top's 4. A snap lock has 5 more, and a crash lock 4.
  tab.visit("/?answers=box.locked_under")
  expect tab.count(css(".sheet .ink .cut")) == 9 and tab.count(css(".sheet .pencil .cut")) == 9
  tab.click("Can't tell")
  expect tab.texts(css(".tally")) == ["9 panels in ink, 9 in pencil"]
}

test "while the hinges are unknown, the top lid is in ink and a bottom lid is penciled on each face" {
  tab = open_tab("/?answers=tucked_under.no_peg_hole")
  expect tab.count(css(".ink [d='M0 0L0 -60L140 -60L140 0Z']")) == 1
  expect tab.count(css(".pencil [d='M0 150L0 210L140 210L140 150Z']")) == 1
  expect tab.count(css(".pencil [d='M-200 150L-200 210L-60 210L-60 150Z']")) == 1
}
