import test_tabs { css, open_tab, wait }
import ./pattern/outlines { closed_paths }
import ./rules/questions { Question, Sign }
import ./solid/examples { example_of }
import ./testing/downloads { download_button, downloaded, downloaded_notes, notes, paths, trial }
import ./testing/page { draw_at, fields, figures, mark_button, not_named }

with test_tabs

test "a reverse tuck end is named with the box closed" {
  tab = open_tab("/")
  for reply in [
    "A closed box", "One seam joins the walls in a tube", "A lid that tucks in",
    "One panel, tucked in at a slit", "No tab to hang it by", "Opposite walls",
  ] {
    expect tab.texts(css("[aria-current=step]")) == ["Box closed"]
    tab.click(reply)
  }

  expect tab.texts(css("h2")) == ["Reverse tuck end"]
}

test "the flaps are opened before a seam is split, and splitting comes with a warning" {
  tab = open_tab("/?answers=box.side_seam.tucked_top")
  tab.click("Several flaps that interlock")
  expect tab.texts(css("h2")) == ["5. What is the floor like from inside?"]
  expect tab.texts(css("[aria-current=step]")) == ["Flaps open"]
  expect not tab.is_visible("This will damage the sample.")
  tab.click("Can't tell")
  expect tab.texts(css("[aria-current=step]")) == ["Seam split"]
  expect tab.is_visible("This will damage the sample.")
  expect tab.texts(css(".choice")) == ["Falls into four shaped flaps", "Stays glued in two pairs"]
  tab.click("Stays glued in two pairs")
  expect tab.texts(css("h2")) == ["Crash-lock bottom"]
}

test "a double click answers one question" {
  tab = open_tab("/")
  tab.double_click("Can't tell")
  expect tab.texts(css("h2")) == ["2. Is there a seam down one corner?"]
}

test "each new question takes the focus" {
  tab = open_tab("/")
  tab.click("A closed box")
  expect tab.is_focused(css("h2"))
}

test "a reload keeps the answers, and Back takes back the last" {
  tab = open_tab("/")
  tab.click("A closed box")
  tab.click("Can't tell")
  tab.reload()
  expect tab.texts(css("h2")) == ["3. How does the top close?"]
  tab.back()
  expect tab.texts(css("h2")) == ["2. Is there a seam down one corner?"]
}

test "every reply to every question has a drawing" {
  tab = open_tab("/")
  for question in Question.all {
    expect tab.has_text(css("h2"), question.text)
    expect tab.count(css(".choice > svg:has(path)"))
      == Sign.all.count(sign => sign.question == question)
    tab.click("Can't tell")
  }
}

test "each kind of screen fits a small phone" {
  set_time_limit(120s)
  tab = open_tab("/")
  tab.resize(340, 700)
  for address in [
    "/?answers=cant_tell-shape.cant_tell-body.cant_tell-top",
    "/?answers=glued_top.cant_tell-end_edge.cant_tell-inner_flap",
    "/?answers=creased_floor&was=bare_floor.raised_walls.hooded_top",
    "/?answers=peaked&checks=side_seam-matches.tongued_floor-differs",
    "/?answers=band&size=180x100x120x0.6mm&plate=gable",
    "/?answers=band&was=peaked&was_checks=side_seam-matches.tongued_floor-differs",
  ] {
    tab.visit(address)
    expect not tab.overflows_horizontally(css("html"))
  }
}

test "random clicking breaks nothing" {
  set_time_limit(120s)
  open_tab(each("/", "/?answers=box.side_seam&change=hat&plate=hat&was=hat")).run_random_steps(40)
}

test "each drawing goes with its own reply" {
  tab = open_tab("/?answers=glued_top")
  expect tab.texts(css(".choice:has(.inner[d^='M8 72h98'])")) == ["Two long flaps, right across"]
  tab.visit("/?answers=open_tray")
  expect tab.texts(css(".choice:has(.crease)")) == ["Slanting creases at the corners"]
  tab.visit("/?answers=tucked_under")
  expect tab.texts(css(".choice:has(.marked)")) == ["A tab with a peg hole"]
}

test "each carton that's drawn on a reply is that reply's example" {
  set_time_limit(120s)
  tab = open_tab("/")
  for question in Question.all {
    for sign in Sign.all.filter(it => it.question == question) {
      scene = example_of(sign) else continue
      boards = scene.patches().map(patch => ":has(.board[d='{closed_paths(patch.loops)}'])")
      no_more = ":has(g:nth-child({boards.size}):last-child)"
      expect tab.texts(css(".choice" + boards.join("") + no_more)) == [sign.label]
    }

    tab.click("Can't tell")
  }
}

test "she isn't told to peel a glued bottom when only one style that's left has one" {
  tab = open_tab("/?answers=box.side_seam.tucked_top.cant_tell-underside.no_peg_hole.no_hinges")
  while not tab.is_visible("This will damage the sample.") { tab.click("Can't tell") }
  expect tab.texts(css(".field li:not(.out)"))
    == ["Snap-lock bottom", "Crash-lock bottom", "Tuck and seal"]
  expect tab.texts(css(".choice"))
    == ["Falls into four shaped flaps", "Stays glued in two pairs", "Stays glued in one stack"]
}

test "measurements outlast every answer, check, change and Undo, until there's a new sample" {
  set_time_limit(120s)
  size = "&size=100x40x60x0.35mm"
  tab = open_tab("/?answers={size}")
  for target in [
    "A tray with no lid",
    "Slanting creases at the corners",
    mark_button("Floor", "Differs"),
    "Roll-end tray",
    "← Back to your sample",
    "Change Walls",
    "Keep my answer",
    "Change Walls",
    "Can't tell",
    "Undo",
  ] {
    tab.click(target)
    expect tab.address().contains(size)
  }

  expect tab.address() == "/?answers=open_tray.creased_walls&checks=bare_floor-differs{size}"
  tab.click(each("Name another", "Start a new sample"))
  expect tab.address() == "/?answers="
}

test "a double click on Undo brings back her gable carrier, with her check and her size" {
  set_time_limit(120s)
  (width, height) = each((1024, 768), (768, 1024))
  tab = open_tab("/")
  tab.resize(width, height)
  tab.click("A peaked roof with a handle")
  tab.click(mark_button("Floor", "Differs"))
  draw_at(tab, "180", "100", "120", "0.6")
  for target in ["Change Shape", "A band, open at both ends"] { tab.click(target) }
  tab.double_click("Undo")
  expect tab.texts(css("h2")) == ["Gable carrier"] and tab.is_focused(css("h2"))
  expect tab.texts(css(".standing")) == ["Closest style only. Your sample differs in: Floor."]
  expect figures(tab) == ["179.4", "99.4", "119.4"]
}

test "a double click on Change opens its question, and no plate" {
  set_time_limit(120s)
  named = "/?answers=box.side_seam.tucked_top.locked_under.tongued_floor"
  tab = open_tab(named)
  tab.resize(1280, 800)
  tab.hover("Change Body")
  tab.scroll_by("Change Body", 0, 1000)
  wait(1s)
  tab.double_click("Change Body")
  expect tab.texts(css("h2")) == ["2. Is there a seam down one corner?"]
  expect tab.address() == "{named}&change=body"
}

test "a double click on Start a new sample gives the first question, and no plate" {
  set_time_limit(120s)
  tab = open_tab("/?answers=peaked")
  tab.resize(1366, 650)
  tab.double_click("Start a new sample")
  expect tab.texts(css("h2")) == ["1. What shape is the carton?"] and tab.address() == "/?answers="
  for reply in ["A closed box", "One seam joins the walls in a tube"] { tab.click(reply) }
  expect tab.address() == "/?answers=box.side_seam"
}

test "a double click on How to look leaves it open" {
  set_time_limit(120s)
  tab = open_tab("/?answers=peaked")
  tab.double_click(mark_button("Floor", "How to look"))
  expect tab.texts(css(".help figcaption")) == ["Loose flaps, locked by a tongue"]
}

test "in a tie she gets a file of each style, and then the key names one at that size" {
  set_time_limit(120s)
  size = "Width 190 × Depth 55 × Height 280 mm, Board 0.5 mm"
  creased: List<Text> = ["189.5", "54.5", "279.5"]
  tab = open_tab("/")
  for reply in [
    "A closed box",
    "One seam joins the walls in a tube",
    "A flap that is glued down",
    "Can't tell",
    "Can't tell",
  ] {
    tab.click(reply)
  }

  expect tab.texts(css("h2")) == ["2 styles still fit"]
  tab.click(css(".suspects a", text: "Economy seal end"))
  expect fields(tab) == ["", "", "", ""] and not tab.is_visible(download_button)
  draw_at(tab, "190", "55", "280", "0.5")
  expect tab.texts(css("h2")) == ["Economy seal end"] and figures(tab) == creased
  (name, economy) = downloaded(tab)
  expect name == "economy-seal-end-190x55x280.svg"
  expect notes(economy) == ["Economy seal end", size, not_named, trial]
  expect tab.is_visible(not_named) and tab.count(css(".standing, .checker")) == 0

  tab.click("← Back to your sample")
  expect tab.texts(css(".suspects a")) == ["Full-overlap seal end", "Economy seal end"]
  tab.click(css(".suspects a", text: "Full-overlap seal end"))
  expect figures(tab) == creased
  tab.reload()
  expect figures(tab) == creased
  (full_name, full) = downloaded(tab)
  expect full_name == "full-overlap-seal-end-190x55x280.svg"
  expect paths(full, "cut") != paths(economy, "cut")

  for target in ["← Back to your sample", "Change Edge of the end", "The inner flap stops short"] {
    tab.click(target)
  }

  expect tab.texts(css("h2")) == ["Economy seal end"] and figures(tab) == creased
  expect downloaded_notes(tab)
    == ["Economy seal end", size, "Not yet confirmed: 5 field marks to check.", trial]
  expect not tab.is_visible(not_named)
}

test "before the first answer, a sleeve gives a named sleeve's file, and the key stays unstarted" {
  set_time_limit(120s)
  tab = open_tab("/?answers=band&size=100x40x60x0.5mm")
  named = downloaded(tab).1
  tab.visit("/")
  tab.click("Open sleeve")
  draw_at(tab, "100", "40", "60", "0.5")
  unnamed = downloaded(tab).1
  for group in ["cut", "crease", "glue"] { expect paths(unnamed, group) == paths(named, group) }
  tab.back()
  expect tab.texts(css("h2")) == ["Open sleeve"] and not tab.is_visible(download_button)
  expect figures(tab) == [] and tab.count(css(".pattern .ink .cut")) == 5
  draw_at(tab, "100", "40", "60", "0.5")
  tab.click("← Back to your sample")
  expect tab.texts(css("h2")) == ["1. What shape is the carton?"]
  expect tab.texts(css(".field h3")) == ["14 of 14 styles still possible"]
}

test "a change from a crash lock to a snap lock keeps the size, and so does its Undo" {
  tab = open_tab("/?answers=box.side_seam.tucked_top.locked_under.creased_floor")
  draw_at(tab, "120", "60", "180", "0.4")
  expect figures(tab) == ["119.6", "59.6", "179.6"]
  crash_lock = tab.attribute(css(".blank .cut"), "d")
  for target in ["Change Floor", "Loose flaps, locked by a tongue"] { tab.click(target) }
  expect tab.texts(css("h2")) == ["Snap-lock bottom"] and figures(tab) == ["119.6", "59.6", "179.6"]
  expect tab.attribute(css(".blank .cut"), "d") != crash_lock
  tab.click("Undo")
  expect tab.attribute(css(".blank .cut"), "d") == crash_lock
}

test "its link, cut short anywhere, gives that same size or none" {
  set_time_limit(120s)
  link = "/?answers=band&size=100x40x60x0.5mm"
  tab = open_tab(link)
  for size in 1..=link.size {
    tab.visit(link[..size])
    expect figures(tab) == if size == link.size { ["99.5", "39.5", "60"] } else { [] }
  }
}
