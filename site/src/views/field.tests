import test_tabs { css, open_tab }

with test_tabs

test "an answer strikes styles off, and can't tell strikes off none" {
  tab = open_tab("/?answers=box")
  tab.click("No such seam: walls rise from the base")
  for _ in 0..3 {
    expect tab.texts(css(".field li:not(.out)")) == ["Six-corner box", "Roll-end tuck top"]
    expect tab.texts(css(".field h3")) == ["2 of 14 styles still possible"]
    tab.click("Can't tell")
  }
}

test "a style's pattern is traced for as long as it's pointed at" {
  tab = open_tab("/")
  tab.hover("Open sleeve")
  expect tab.count(css(".traced .cut")) == 5
  tab.hover("Can't tell")
  expect tab.count(css(".traced .cut")) == 0
}

test "the keyboard traces the miniature that has the focus, and Enter opens its plate" {
  tab = open_tab("/")
  tab.focus("Gable carrier")
  expect tab.count(css(".traced .cut")) == 16
  tab.press("tab")
  expect tab.count(css(".traced .cut")) == 5
  tab.press("enter")
  expect tab.texts(css("h2")) == ["Open sleeve"] and tab.address() == "/?answers=&plate=sleeve"
}

test "a ruled-out style's plate shows why, and the key goes on where it was" {
  tab = open_tab("/?answers=box.side_seam")
  tab.click("Open sleeve, ruled out")
  expect tab.texts(css("h2")) == ["Open sleeve"]
    and tab.is_visible("Your answers rule this one out.")
  expect tab.texts(css(".check"))[..3] == ["✗ differs", "✓ seen", "unchecked"]
  tab.click("Full-overlap seal end")
  expect tab.is_visible("Plate VII") and tab.is_visible("Your sample could be this one.")
  tab.click("← Back to your sample")
  expect tab.texts(css("h2")) == ["3. How does the top close?"]
}
