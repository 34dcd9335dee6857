import test_tabs { BrowserTab, css, in_row, open_tab }
import ../rules/questions { Question, instruction }
import ../rules/traits { sign_of }
import ../testing/page { mark_button, warning }

with test_tabs

const gable_topics = ["Body", "Underside", "Header", "Walls", "Tucks", "Floor", "Corners"]
const confirmed = "Confirmed: every field mark matches."

fn line(tab: BrowserTab) -> Text { tab.texts(css(".standing")).join(" | ") }

fn left_to_check(tab: BrowserTab) -> Text {
  tab.texts(css(".marks li:has(.check.aside):has(.checker) > :first-child > .aside")).join(" ")
}

test "the field marks tick only what was seen" {
  tab = open_tab("/?answers=cant_tell-shape.side_seam.no_flat_top.no_underside")
  expect tab.texts(css(".marks li > :first-child")) == [
    "Shape: A band, open at both ends",
    "Body: One seam joins the walls in a tube",
    "Header: No tab to hang it by",
    "Walls: No slanting creases",
    "Tucks: None at all",
    "Corners: Plain folds, but for one seam",
  ]
  expect tab.texts(css(".check"))
    == ["unchecked", "✓ seen", "unchecked", "unchecked", "unchecked", "unchecked"]
}

test "a style that's ruled out by a part it lacks, or by a tear, shows that mark" {
  tab = open_tab("/?answers=cant_tell-shape.side_seam.tucked_top&plate=gable")
  expect tab.texts(css(".marks li:has(.differs) > :first-child")) == ["Top: It has no flat top"]
  tab.visit("/?answers=box.locked_under.cant_tell-floor.stays_paired&plate=snap_lock")
  expect tab.texts(css(".marks li:has(.differs) > :first-child"))
    == ["Laid flat: Falls into four shaped flaps"]
}

test "a gable carrier is confirmed by its seventh match, and Back takes one back" {
  tab = open_tab("/?answers=peaked")
  expect left_to_check(tab) == "Body: Underside: Header: Walls: Tucks: Floor: Corners:"
  uses_keyboard = each(false, true)
  for topic in gable_topics {
    if topic == "Corners" {
      expect line(tab) == "Not yet confirmed: 1 field mark to check."
    }

    target = mark_button(topic, "Matches")
    if uses_keyboard { tab.press_in(target, "enter") } else { tab.click(target) }
    expect tab.is_focused(target)
    expect tab.texts(css(".reply")) == ["A peaked roof with a handle"]
    expect tab.texts(css(".verdict")) == ["Named in 1 question, with no need to tear."]
  }

  expect line(tab) == confirmed and not tab.is_visible(warning)
  tab.back()
  expect line(tab) == "Not yet confirmed: 1 field mark to check."
  expect left_to_check(tab) == "Corners:"
}

test "marks that differ are named in the plate's order, until she switches or clears them" {
  set_time_limit(120s)
  tab = open_tab("/?answers=peaked")
  tab.click(mark_button("Floor", "Differs"))
  tab.click(mark_button("Header", "Differs"))
  match each(0..3) {
    0 => tab.reload()
    1 => {
      tab.click("Snap-lock bottom")
      expect tab.count(css(".standing, .caution, .checker, .marks .seen")) == 0
      tab.click("← Back to your sample")
    }
    else => {
      tab.click("Change Shape")
      tab.click(each("Keep my answer", "A peaked roof with a handle"))
    }
  }

  expect line(tab) == "Closest style only. Your sample differs in: Header, Floor."
  expect tab.texts(css(".pattern .caution")) == [warning]
  tab.click(mark_button("Header", "Matches"))
  tab.click(mark_button("Floor", "Clear"))
  expect line(tab) == "Not yet confirmed: 6 field marks to check." and not tab.is_visible(warning)
  expect tab.texts(css("[aria-pressed=true]")) == ["Matches"]
  expect tab.is_focused(css("[aria-label=Floor]"))
}

test "the line under the title, the warning and her checks are printed, and the buttons aren't" {
  set_time_limit(120s)
  plate = each("", "&plate=gable")
  tab = open_tab(
    "/?answers=peaked&checks=side_seam-matches.tongued_floor-differs.no_peg_hole-differs{plate}"
  )
  if each(false, true) { tab.click(mark_button("Floor", "How to look")) }
  tab.set_printing(true)
  expect line(tab) == "Closest style only. Your sample differs in: Header, Floor."
  expect tab.is_visible(warning) and tab.texts(css(".marks button, .help")) == []
  expect tab.texts(css(".check")).join(", ")
    == "✓ seen, ✓ matches, unchecked, ✗ differs, unchecked, unchecked, ✗ differs, unchecked"
}

test "the named style's plate has her checks when she comes to it from another, or a miniature" {
  tab = open_tab("/?answers=creased_floor&checks=no_peg_hole-differs")
  tab.click(each("Snap-lock bottom", "Change Floor"))
  tab.click("Crash-lock bottom")
  expect line(tab) == "Closest style only. Your sample differs in: Header."
  tab.click(mark_button("Walls", "Differs"))
  expect line(tab) == "Closest style only. Your sample differs in: Header, Walls."
  expect tab.is_visible(warning) and tab.is_visible("← Back to your sample")
}

test "another style's plate shows her checks of the marks that it shares, but has no choices" {
  tab = open_tab("/")
  tab.click("A peaked roof with a handle")
  for target in [
    mark_button("Header", "Matches"), mark_button("Floor", "Differs"), "Snap-lock bottom",
  ] {
    tab.click(target)
  }

  expect tab.texts(css(".marks li:has(.differs) > :first-child > .aside")) == ["Shape:", "Floor:"]
  expect tab.texts(css(".marks li:has(.seen) > :first-child > .aside")) == ["Header:"]
  expect tab.texts(css(".check:not(.aside)")) == ["✗ differs", "✓ matches", "✗ differs"]
  expect tab.count(css(".check", text: "unchecked")) == 6
  expect tab.count(css(".standing, .caution, .checker")) == 0
}

test "a style that's only one of those left has no line and no choices" {
  tab = open_tab("/?answers=box.locked_under&checks=no_peg_hole-differs&plate=crash_lock")
  expect tab.is_visible("Plate V")
    and tab.count(css(".standing, .caution, .checker, .differs")) == 0
}

test "making the same check again isn't another step for Back" {
  tab = open_tab("/?answers=peaked")
  for _ in 0..2 { tab.click(mark_button("Body", "Matches")) }
  expect line(tab) == "Not yet confirmed: 6 field marks to check."
  tab.back()
  expect line(tab) == "Not yet confirmed: 7 field marks to check."
}

test "a new sample has no checks" {
  tab = open_tab("/?answers=peaked&checks=tongued_floor-differs")
  tab.click(each("Name another", "Start a new sample"))
  tab.click("A peaked roof with a handle")
  expect line(tab) == "Not yet confirmed: 7 field marks to check."
}

test "a link can't check a mark that's seen, missing, another style's, under glue or made up" {
  word = each("peaked", "no_flat_top", "creased_floor", "falls_apart", "hat", "")
  tab = open_tab(
    "/?answers=peaked&checks={word}-differs..side_seam-hat.no_tucks.plain_walls-matches"
  )
  expect line(tab) == "Not yet confirmed: 6 field marks to check."
}

test "a confirmed link that's cut short anywhere among its checks isn't confirmed" {
  set_time_limit(20m)
  tab = open_tab("/?answers=peaked")
  for topic in gable_topics { tab.click(mark_button(topic, "Matches")) }
  link = tab.address()
  for size in "/?answers=peaked".size..=link.size {
    tab.visit(link[..size])
    expect tab.texts(css("h2")) == ["Gable carrier"]
    expect line(tab).starts_with(if size == link.size { confirmed } else { "Not yet confirmed" })
  }
}

const locked_box = "/?answers=box.side_seam.tucked_top.locked_under"

test "checks last through a change that leaves the same style named" {
  tab = open_tab("{locked_box}.creased_floor")
  expect left_to_check(tab) == "Header: Walls: Tucks: Corners:"
  for target in [mark_button("Walls", "Matches"), "Change Body", "Can't tell"] { tab.click(target) }
  expect tab.texts(css("h2")) == ["Crash-lock bottom"]
  expect tab.texts(css("[aria-label=Walls] [aria-pressed=true]")) == ["Matches"]
  expect line(tab) == "Not yet confirmed: 4 field marks to check."
  expect left_to_check(tab) == "Body: Header: Tucks: Corners:"
  expect tab.texts(css(".report p")) == ["Changed. No other answer was lost."]
}

test "a change to another style drops the checks, says so, and can be undone" {
  tab = open_tab("{locked_box}.creased_floor")
  for target in [
    mark_button("Header", "Differs"),
    "Change Floor",
    "Loose flaps, locked by a tongue",
  ] {
    tab.click(target)
  }

  if each(false, true) { tab.reload() }
  expect tab.texts(css("h2")) == ["Snap-lock bottom"]
  expect line(tab) == "Not yet confirmed: 4 field marks to check."
  expect tab.texts(css(".dropped-checks > *")) == ["This check was dropped:", "Header: Differs"]
  tab.click("Undo")
  expect tab.texts(css("h2")) == ["Crash-lock bottom"]
  expect line(tab) == "Closest style only. Your sample differs in: Header."
}

test "a clear answer replaces its own mark's check, and no other" {
  tab = open_tab("{locked_box}.cant_tell-floor.stays_paired")
  expect left_to_check(tab) == "Header: Walls: Tucks: Floor: Corners:"
  tab.click(mark_button("Floor", "Differs"))
  tab.click(mark_button("Walls", "Matches"))
  tab.click("Change Floor")
  tab.click("Glued flaps with two slanting creases")
  expect tab.is_visible(
    in_row("Floor: Glued flaps with two slanting creases", css(".check", text: "✓ seen"))
  )
  expect tab.texts(css(".report del")) == ["Floor: Differs"]
  expect tab.texts(css("[aria-label=Walls] [aria-pressed=true]")) == ["Matches"]
  expect line(tab) == "Not yet confirmed: 3 field marks to check."
  expect left_to_check(tab) == "Header: Tucks: Corners:"
}

test "a link that has lost its earlier checks offers no Undo, which would lose the present ones" {
  link = "/?answers=cant_tell-shape.creased_floor&checks=one_tuck-differs&was=box.creased_floor"
  tab = open_tab("{link}&was_checks=one_tuck-differs")
  expect tab.is_visible("Undo")
  tab.visit("{link}&was_checks=one_tuck-diff")
  expect not tab.is_visible("Undo") and tab.is_visible(warning)
}

test "she can see a mark's drawing, and how to look for it, without leaving the plate" {
  set_time_limit(120s)
  tab = open_tab(locked_box)
  outline = tab.attribute(css(".choice:last-child g:last-child .edge"), "d")
  tab.visit("/?answers=peaked")
  tab.click(mark_button("Floor", "How to look"))
  expect tab.texts(css(".help figcaption")) == ["Loose flaps, locked by a tongue"]
  expect outline is not none and tab.attribute(css(".help g:last-child .edge"), "d") == outline
  expect tab.has_text(css(".help"), "look straight down")
  expect tab.address() == "/?answers=peaked" and tab.is_visible("Plate IX")
}

test "no check asks her to damage a carton, even one that's glued shut" {
  set_time_limit(120s)
  tab = open_tab("/?answers=short_flap")
  asked = [Question.shape, :body, :top, :underside, :header, :walls, :end_edge, :tucks, :corners]
  expect tab.count(css(".checker")) == asked.size
  for question in asked {
    tab.click(mark_button(question.topic, "How to look"))
    expect tab.texts(css(".help svg + figcaption")) == [sign_of(question, :economy_seal).label]
    expect tab.has_text(css(".help"), instruction(question))
    expect tab.has_text(css(".help"), "from the inside")
      == tab.has_text(css(".help"), "If it's glued shut, leave it")
    tab.press("escape")
  }
}

test "the warning doesn't move the button that she has just pressed" {
  set_time_limit(120s)
  tab = open_tab("/?answers=peaked")
  tab.resize(1280, 1600)
  differs = mark_button("Floor", "Differs")
  before = tab.bounding_box(differs).y
  tab.click(differs)
  expect tab.is_visible(warning) and (tab.bounding_box(differs).y - before).abs() < 1.0
}
