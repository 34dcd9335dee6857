import test_tabs { css, open_tab, wait }
import ../testing/page { draw_at, mark_button }

with test_tabs

test "a change keeps the later answers that apply, says which it dropped, and can be undone" {
  tab = open_tab("/?answers=box.raised_walls.hooded_top")
  tab.click("Change Shape")
  expect tab.texts(css(".choice[aria-current]")) == ["A closed box"]
  tab.click("A tray with no lid")
  expect tab.texts(css(".reply"))
    == ["A tray with no lid", "No such seam: walls rise from the base"]
  expect tab.texts(css(".report del")) == ["Top: A lid with walls of its own"]
  expect tab.texts(css("h2")) == ["3. Do any walls have a slanting crease?"]
  tab.click("Undo")
  expect tab.texts(css(".topic")) == ["1. Shape", "2. Body", "3. Top"]
  expect tab.texts(css("h2")) == ["Six-corner box"] and tab.count(css(".report")) == 0
}

test "a change that's given up, or gets the same answer, changes nothing" {
  tab = open_tab("/?answers=box.side_seam")
  tab.click("Change Shape")
  match each(0..3) {
    0 => tab.click("Keep my answer")
    1 => tab.click("A closed box")
    else => tab.back()
  }

  expect tab.texts(css(".reply")) == ["A closed box", "One seam joins the walls in a tube"]
  expect tab.texts(css("h2")) == ["3. How does the top close?"] and tab.count(css(".report")) == 0
}

test "the same answer again doesn't even drop a can't tell about a part that isn't there" {
  tab = open_tab("/?answers=cant_tell-shape.side_seam.no_flat_top")
  for target in ["Change Shape", "A peaked roof with a handle", "Change Top", "Can't tell"] {
    tab.click(target)
  }

  tab.click("Change Body")
  tab.click("One seam joins the walls in a tube")
  expect tab.texts(css(".topic")) == ["1. Shape", "2. Body", "3. Top"]
  expect tab.count(css(".report")) == 0
}

test "a new sample starts with no notes, and Back brings them back" {
  tab = open_tab("/?answers=box.cant_tell-body")
  tab.click("Start a new sample")
  expect tab.count(css(".reply")) == 0 and tab.texts(css("h2")) == ["1. What shape is the carton?"]
  tab.back()
  expect tab.texts(css(".reply")) == ["A closed box", "Couldn't tell"]
}

test "a Draw it or a check dismisses the report of a change, and Back brings it back" {
  tab = open_tab("/")
  for target in ["A peaked roof with a handle", "Change Shape", "A band, open at both ends"] {
    tab.click(target)
  }

  expect tab.is_visible("Undo")
  draw_at(tab, "100", "40", "60", "0.5")
  expect tab.count(css(".report")) == 0
  tab.back()
  expect tab.is_visible("Undo") and tab.address() == "/?answers=band&was=peaked"
  tab.click(mark_button("Body", "Matches"))
  expect tab.count(css(".report")) == 0
  expect tab.address() == "/?answers=band&checks=side_seam-matches"
}

test "nonsense in the address isn't reported as a change" {
  tab = open_tab("/?answers=box.side_seam&was=hat")
  expect tab.texts(css(".report")) == []
}

test "a link that's cut short only reports a change if what's left of it could have been one" {
  set_time_limit(120s)
  was = "box.raised_walls.hooded_top"
  size = each(0..=was.size)
  tab = open_tab("/?answers=open_tray.raised_walls&was={was[..size]}")
  expect tab.is_visible("Undo") == (size >= "box.raised_walls".size)
}

test "on a phone, the whole report of a change is in sight, however far she had scrolled" {
  set_time_limit(120s)
  tab = open_tab("/?answers=box.side_seam.tucked_top.tucked_under.no_peg_hole.opposite_walls")
  tab.resize(each(340, 390), 600)
  tab.click("Change Shape")
  tab.scroll_by(css("h2"), 0, each(100, 150, 250))
  tab.click("A tray with no lid")
  wait(1s)
  report = tab.bounding_box(css(".report"))
  expect 0.0 <= report.y <= 600.0 - report.height
}

test "Undo gives the focus to the question, even if that was already showing" {
  tab = open_tab("/?answers=box.side_seam.tucked_top")
  tab.click("Change Shape")
  tab.click("Can't tell")
  tab.press_in("Undo", "enter")
  expect tab.texts(css(".reply"))
    == ["A closed box", "One seam joins the walls in a tube", "A lid that tucks in"]
  expect tab.is_focused(css("h2", text: "4. What does the underside look like?"))
}

test "Undo gives the focus to a tie's or a plate's heading, whether or not the change had left it" {
  (answers, heading) = each(
    ("box.side_seam.glued_top.cant_tell-end_edge.cant_tell-inner_flap", "2 styles still fit"),
    ("box.side_seam.glued_top.stepped_edge", "Economy seal end"),
  )
  tab = open_tab("/?answers={answers}")
  tab.click("Change Shape")
  tab.click(each("Can't tell", "A tray with no lid"))
  tab.press_in("Undo", "enter")
  expect tab.is_focused(css("h2", text: heading))
}

test "the report of a change isn't printed, and nor is anything else that's for the screen" {
  set_time_limit(120s)
  tab = open_tab("/?answers=peaked&was=band")
  expect tab.is_visible("Undo")
  tab.set_printing(true)
  expect tab.texts(css(".screen-only")) == []
  expect not tab.is_visible("Undo")
}
