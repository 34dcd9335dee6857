// These follow her across several screens. The tests of a single view are beside that view.
import test_tabs { css, open_tab }
import ./testing/downloads { download_button, downloaded, downloaded_notes, notes, paths, trial }
import ./testing/page { draw_at, fields, figures, mark_button, not_named }

with test_tabs

test "a reverse tuck end is named with the box closed" {
  tab = open_tab("/")
  for reply in [
    "A closed box", "One seam joins the walls in a tube", "A lid that tucks in",
    "One panel, tucked in at a slit", "No tab to hang it by", "Opposite walls",
  ] {
    expect tab.texts(css("[aria-current=step]")) == ["Box closed"]
    tab.click(reply)
  }

  expect tab.texts(css("h2")) == ["Reverse tuck end"]
}

test "a reload keeps the answers, and Back takes back the last" {
  tab = open_tab("/")
  tab.click("A closed box")
  tab.click("Can't tell")
  tab.reload()
  expect tab.texts(css("h2")) == ["3. How does the top close?"]
  tab.back()
  expect tab.texts(css("h2")) == ["2. Is there a seam down one corner?"]
}

test "each kind of screen fits a small phone" {
  set_time_limit(120s)
  tab = open_tab("/")
  tab.resize(340, 700)
  for address in [
    "/?answers=cant_tell-shape.cant_tell-body.cant_tell-top",
    "/?answers=glued_top.cant_tell-end_edge.cant_tell-inner_flap",
    "/?answers=creased_floor&was=bare_floor.raised_walls.hooded_top",
    "/?answers=peaked&checks=side_seam-matches.tongued_floor-differs",
    "/?answers=band&size=180x100x120x0.6mm&plate=gable",
    "/?answers=band&was=peaked&was_checks=side_seam-matches.tongued_floor-differs",
  ] {
    tab.visit(address)
    expect not tab.overflows_horizontally(css("html"))
  }
}

test "random clicking breaks nothing" {
  set_time_limit(120s)
  open_tab(each("/", "/?answers=box.side_seam&change=hat&plate=hat&was=hat")).run_random_steps(40)
}

test "measurements outlast every answer, check, change and Undo, until there's a new sample" {
  set_time_limit(120s)
  size = "&size=100x40x60x0.35mm"
  tab = open_tab("/?answers={size}")
  for target in [
    "A tray with no lid",
    "Slanting creases at the corners",
    mark_button("Floor", "Differs"),
    "Roll-end tray",
    "← Back to your sample",
    "Change Walls",
    "Keep my answer",
    "Change Walls",
    "Can't tell",
    "Undo",
  ] {
    tab.click(target)
    expect tab.address().contains(size)
  }

  expect tab.address() == "/?answers=open_tray.creased_walls&checks=bare_floor-differs{size}"
  tab.click(each("Name another", "Start a new sample"))
  expect tab.address() == "/?answers="
}

test "in a tie she gets a file of each style, and then the key names one at that size" {
  set_time_limit(120s)
  size = "Width 190 × Depth 55 × Height 280 mm, Board 0.5 mm"
  creased: List<Text> = ["189.5", "54.5", "279.5"]
  tab = open_tab("/")
  for reply in [
    "A closed box",
    "One seam joins the walls in a tube",
    "A flap that is glued down",
    "Can't tell",
    "Can't tell",
  ] {
    tab.click(reply)
  }

  expect tab.texts(css("h2")) == ["2 styles still fit"]
  tab.click(css(".suspects a", text: "Economy seal end"))
  expect fields(tab) == ["", "", "", ""] and not tab.is_visible(download_button)
  draw_at(tab, "190", "55", "280", "0.5")
  expect tab.texts(css("h2")) == ["Economy seal end"] and figures(tab) == creased
  (name, economy) = downloaded(tab)
  expect name == "economy-seal-end-190x55x280.svg"
  expect notes(economy) == ["Economy seal end", size, not_named, trial]
  expect tab.is_visible(not_named) and tab.count(css(".standing, .checker")) == 0

  tab.click("← Back to your sample")
  expect tab.texts(css(".suspects a")) == ["Full-overlap seal end", "Economy seal end"]
  tab.click(css(".suspects a", text: "Full-overlap seal end"))
  expect figures(tab) == creased
  tab.reload()
  expect figures(tab) == creased
  (full_name, full) = downloaded(tab)
  expect full_name == "full-overlap-seal-end-190x55x280.svg"
  expect paths(full, "cut") != paths(economy, "cut")

  for target in ["← Back to your sample", "Change Edge of the end", "The inner flap stops short"] {
    tab.click(target)
  }

  expect tab.texts(css("h2")) == ["Economy seal end"] and figures(tab) == creased
  expect downloaded_notes(tab)
    == ["Economy seal end", size, "Not yet confirmed: 5 field marks to check.", trial]
  expect not tab.is_visible(not_named)
}

test "before the first answer, a sleeve gives a named sleeve's file, and the key stays unstarted" {
  set_time_limit(120s)
  tab = open_tab("/?answers=band&size=100x40x60x0.5mm")
  named = downloaded(tab).1
  tab.visit("/")
  tab.click("Open sleeve")
  draw_at(tab, "100", "40", "60", "0.5")
  unnamed = downloaded(tab).1
  for group in ["cut", "crease", "glue"] { expect paths(unnamed, group) == paths(named, group) }
  tab.back()
  expect tab.texts(css("h2")) == ["Open sleeve"] and not tab.is_visible(download_button)
  expect figures(tab) == [] and tab.count(css(".pattern .ink .cut")) == 5
  draw_at(tab, "100", "40", "60", "0.5")
  tab.click("← Back to your sample")
  expect tab.texts(css("h2")) == ["1. What shape is the carton?"]
  expect tab.texts(css(".field h3")) == ["14 of 14 styles still possible"]
}

test "a change from a crash lock to a snap lock keeps the size, and so does its Undo" {
  tab = open_tab("/?answers=box.side_seam.tucked_top.locked_under.creased_floor")
  draw_at(tab, "120", "60", "180", "0.4")
  expect figures(tab) == ["119.6", "59.6", "179.6"]
  crash_lock = tab.attribute(css(".blank .cut"), "d")
  for target in ["Change Floor", "Loose flaps, locked by a tongue"] { tab.click(target) }
  expect tab.texts(css("h2")) == ["Snap-lock bottom"] and figures(tab) == ["119.6", "59.6", "179.6"]
  expect tab.attribute(css(".blank .cut"), "d") != crash_lock
  tab.click("Undo")
  expect tab.attribute(css(".blank .cut"), "d") == crash_lock
}

test "a link with a size, cut short anywhere, gives that same size or none" {
  set_time_limit(120s)
  link = "/?answers=band&size=100x40x60x0.5mm"
  tab = open_tab(link)
  for size in 1..=link.size {
    tab.visit(link[..size])
    expect figures(tab) == if size == link.size { ["99.5", "39.5", "60"] } else { [] }
  }
}

test "README.md's worked example runs as it's shown" {
  set_time_limit(120s)
  tab = open_tab("/")
  for reply in [
    "A closed box",
    "One seam joins the walls in a tube",
    "A lid that tucks in",
    "Several flaps that interlock",
    "Glued flaps with two slanting creases",
  ] {
    tab.click(reply)
  }

  expect tab.texts(css("h2")) == ["Crash-lock bottom"]
  expect tab.texts(css(".standing")) == ["Not yet confirmed: 4 field marks to check."]
  for topic in ["Header", "Walls", "Tucks", "Corners"] { tab.click(mark_button(topic, "Matches")) }
  expect tab.texts(css(".standing")) == ["Confirmed: every field mark matches."]
  draw_at(tab, "120", "60", "180", "0.4")
  expect figures(tab) == ["119.6", "59.6", "179.6"]
  expect tab.is_visible("The blank is 378.4 × 303.91 mm overall.")
  expect downloaded(tab).0 == "crash-lock-bottom-120x60x180.svg"
}
