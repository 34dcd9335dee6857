// test/double_click.mjs goes further, and aims a second click at every link and button.
import test_tabs { css, open_tab, wait }
import ./testing/page { draw_at, figures, mark_button }

with test_tabs

test "a double click answers one question" {
  tab = open_tab("/")
  tab.double_click("Can't tell")
  expect tab.texts(css("h2")) == ["2. Is there a seam down one corner?"]
}

test "a double click on Undo brings back her gable carrier, with her check and her size" {
  set_time_limit(120s)
  (width, height) = each((1024, 768), (768, 1024))
  tab = open_tab("/")
  tab.resize(width, height)
  tab.click("A peaked roof with a handle")
  tab.click(mark_button("Floor", "Differs"))
  draw_at(tab, "180", "100", "120", "0.6")
  for target in ["Change Shape", "A band, open at both ends"] { tab.click(target) }
  tab.double_click("Undo")
  expect tab.texts(css("h2")) == ["Gable carrier"] and tab.is_focused(css("h2"))
  expect tab.texts(css(".standing")) == ["Closest style only. Your sample differs in: Floor."]
  expect figures(tab) == ["179.4", "99.4", "119.4"]
}

test "a double click on Change opens its question, and no plate" {
  set_time_limit(120s)
  named = "/?answers=box.side_seam.tucked_top.locked_under.tongued_floor"
  tab = open_tab(named)
  tab.resize(1280, 800)
  tab.hover("Change Body")
  tab.scroll_by("Change Body", 0, 1000)
  wait(1s)
  tab.double_click("Change Body")
  expect tab.texts(css("h2")) == ["2. Is there a seam down one corner?"]
  expect tab.address() == "{named}&change=body"
}

test "a double click on Start a new sample gives the first question, and no plate" {
  set_time_limit(120s)
  tab = open_tab("/?answers=peaked")
  tab.resize(1366, 650)
  tab.double_click("Start a new sample")
  expect tab.texts(css("h2")) == ["1. What shape is the carton?"] and tab.address() == "/?answers="
  for reply in ["A closed box", "One seam joins the walls in a tube"] { tab.click(reply) }
  expect tab.address() == "/?answers=box.side_seam"
}

test "a double click on How to look leaves it open" {
  set_time_limit(120s)
  tab = open_tab("/?answers=peaked")
  tab.double_click(mark_button("Floor", "How to look"))
  expect tab.texts(css(".help figcaption")) == ["Loose flaps, locked by a tongue"]
}
