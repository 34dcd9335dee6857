import test_tabs { BrowserTab, css, open_tab }
import ./rules/measurements { Measure }
import ./testing/downloads {
  between, download_button, downloaded, downloaded_notes, notes, paths, trial,
}
import ./testing/page {
  address_naming, draw_at, fields, figures, lining_note, mark_button, not_named, warning,
}

with test_tabs

const draw_first = "Press Draw it first."

test "a sleeve's file has one cut outline, four creases and a glue patch, at true size" {
  tab = open_tab("/?answers=band")
  expect not tab.is_visible(download_button)
  draw_at(tab, "100", "40", "60", "0.5")
  (name, svg) = downloaded(tab)
  expect name == "open-sleeve-100x40x60.svg"
  expect svg.contains(`width="318mm" height="114mm" viewBox="-169 -10 318 114"`)
  expect between(svg, `<g id="`, `"`) == ["cut", "crease", "glue", "notes"]
  expect Set.of(between(svg, `"#`, `"`)).size == 4
  expect paths(svg, "cut")
    == ["M0 0L99.5 0L139 0L139 60L99.5 60L0 60L-39.5 60L-139 60L-159 54L-159 6L-139 0L-39.5 0Z"]
  expect paths(svg, "crease")
    == ["M0 0L0 60", "M99.5 0L99.5 60", "M-39.5 0L-39.5 60", "M-139 0L-139 60"]
  expect paths(svg, "glue") == ["M-143 10L-155 10L-155 50L-143 50Z"]
  expect between(svg, ` y="`, `"`) == ["76", "82", "88", "94"]
  tab.back()
  expect not tab.is_visible(download_button)
}

test "every style's file has the very cuts and creases that its plate shows" {
  set_time_limit(120s)
  style = each(Style.all)
  tab = open_tab("{address_naming(style)}&size=600x599.99x299.5x2.75mm")
  (name, svg) = downloaded(tab)
  expect name.ends_with("-600x599.99x299.5.svg") and notes(svg)[0] == style.title
  for group in ["cut", "crease"] {
    expect paths(svg, group).join("") == tab.attribute(css(".blank .{group}"), "d")
  }
}

test "every style's file is the same but for its notes, whether or not the style is named" {
  set_time_limit(120s)
  style = each(Style.all)
  size = "size=300x200.5x90x1.25mm"
  tab = open_tab("{address_naming(style)}&{size}")
  (name, named) = downloaded(tab)
  other = if style == :sleeve { Style.gable } else { :sleeve }
  for answers in ["/?answers=", address_naming(other)] {
    tab.visit("{answers}&{size}&plate={style.name}")
    (unnamed_name, unnamed) = downloaded(tab)
    expect unnamed_name == name
    var expected: List<Text> = [style.title, notes(named)[1], not_named]
    if answers == address_naming(other) { expected.push(warning) }
    if style == :hang_tab { expected.push(lining_note) }
    expect notes(unnamed) == expected + [trial]
    for group in ["cut", "crease", "glue"] { expect paths(unnamed, group) == paths(named, group) }
    expect paths(unnamed, "cut").join("") == tab.attribute(css(".blank .cut"), "d")
  }
}

test "the notes have the line under the title, and the warning while a mark differs" {
  set_time_limit(120s)
  size = "Width 180 × Depth 100 × Height 120 mm, Board 0.6 mm"
  tab = open_tab("/?answers=peaked")
  draw_at(tab, "180", "100", "120", "0.6")
  expect downloaded_notes(tab)
    == ["Gable carrier", size, "Not yet confirmed: 7 field marks to check.", trial]
  tab.click(mark_button("Floor", "Differs"))
  if each(false, true) {
    tab.click("Snap-lock bottom")
    expect fields(tab) == ["180", "100", "120", "0.6"] and tab.count(css(".sized")) == 1
    expect downloaded_notes(tab) == ["Snap-lock bottom", size, not_named, warning, trial]
    tab.click("← Back to your sample")
  }

  expect fields(tab) == ["180", "100", "120", "0.6"]
  expect downloaded_notes(tab)
    == ["Gable carrier", size, "Closest style only. Your sample differs in: Floor.", warning, trial]
}

test "there's no file while the named style can't take her measurements" {
  tab = open_tab("/?answers=creased_floor&size=40x80x120x0.5mm")
  expect not tab.is_visible(download_button)
  draw_at(tab, "80", "40", "120", "0.5")
  expect downloaded(tab).0 == "crash-lock-bottom-80x40x120.svg"
}

test "in a tie she gets a file of each style, and then the key names one at that size" {
  set_time_limit(120s)
  size = "Width 190 × Depth 55 × Height 280 mm, Board 0.5 mm"
  creased: List<Text> = ["189.5", "54.5", "279.5"]
  tab = open_tab("/")
  for reply in [
    "A closed box",
    "One seam joins the walls in a tube",
    "A flap that is glued down",
    "Can't tell",
    "Can't tell",
  ] {
    tab.click(reply)
  }

  expect tab.texts(css("h2")) == ["2 styles still fit"]
  tab.click(css(".suspects a", text: "Economy seal end"))
  expect fields(tab) == ["", "", "", ""] and not tab.is_visible(download_button)
  draw_at(tab, "190", "55", "280", "0.5")
  expect tab.texts(css("h2")) == ["Economy seal end"] and figures(tab) == creased
  (name, economy) = downloaded(tab)
  expect name == "economy-seal-end-190x55x280.svg"
  expect notes(economy) == ["Economy seal end", size, not_named, trial]
  expect tab.is_visible(not_named) and tab.count(css(".standing, .checker")) == 0

  tab.click("← Back to your sample")
  expect tab.texts(css(".suspects a")) == ["Full-overlap seal end", "Economy seal end"]
  tab.click(css(".suspects a", text: "Full-overlap seal end"))
  expect figures(tab) == creased
  tab.reload()
  expect figures(tab) == creased
  (full_name, full) = downloaded(tab)
  expect full_name == "full-overlap-seal-end-190x55x280.svg"
  expect paths(full, "cut") != paths(economy, "cut")

  for target in ["← Back to your sample", "Change Edge of the end", "The inner flap stops short"] {
    tab.click(target)
  }

  expect tab.texts(css("h2")) == ["Economy seal end"] and figures(tab) == creased
  expect downloaded_notes(tab)
    == ["Economy seal end", size, "Not yet confirmed: 5 field marks to check.", trial]
  expect not tab.is_visible(not_named)
}

test "before the first answer, a sleeve gives a named sleeve's file, and the key stays unstarted" {
  set_time_limit(120s)
  tab = open_tab("/?answers=band&size=100x40x60x0.5mm")
  named = downloaded(tab).1
  tab.visit("/")
  tab.click("Open sleeve")
  draw_at(tab, "100", "40", "60", "0.5")
  unnamed = downloaded(tab).1
  for group in ["cut", "crease", "glue"] { expect paths(unnamed, group) == paths(named, group) }
  tab.back()
  expect tab.texts(css("h2")) == ["Open sleeve"] and not tab.is_visible(download_button)
  expect figures(tab) == [] and tab.count(css(".pattern .ink .cut")) == 5
  draw_at(tab, "100", "40", "60", "0.5")
  tab.click("← Back to your sample")
  expect tab.texts(css("h2")) == ["1. What shape is the carton?"]
  expect tab.texts(css(".field h3")) == ["14 of 14 styles still possible"]
}

fn warnings(tab: BrowserTab) -> Int { downloaded_notes(tab).count(note => note == warning) }

test "a style that her answers rule out has the warning in its file, and the named one hasn't" {
  set_time_limit(120s)
  size = "Width 120 × Depth 60 × Height 180 mm, Board 0.4 mm"
  tab = open_tab("/?answers=box.side_seam.tucked_top.locked_under.tongued_floor")
  draw_at(tab, "120", "60", "180", "0.4")
  expect tab.texts(css("h2")) == ["Snap-lock bottom"] and warnings(tab) == 0
  tab.click("Crash-lock bottom")
  expect downloaded_notes(tab) == ["Crash-lock bottom", size, not_named, warning, trial]

  // The plate only has the mark.
  expect tab.count(css(".check.differs")) == 1 and not tab.is_visible(warning)
}

test "in a tie, only the styles that no longer fit have the warning in their files" {
  set_time_limit(120s)
  tab = open_tab("/?answers=box.side_seam.glued_top.cant_tell-end_edge.cant_tell-inner_flap")
  tab.click(css(".suspects a", text: "Economy seal end"))
  draw_at(tab, "190", "55", "280", "0.5")
  expect warnings(tab) == 0
  tab.click("Full-overlap seal end")
  expect warnings(tab) == 0
  for target in ["← Back to your sample", "Reverse tuck end, ruled out"] { tab.click(target) }
  expect warnings(tab) == 1
}

test "her check adds the warning to the named style's file, and another's has it once either way" {
  set_time_limit(120s)
  tab = open_tab("/?answers=peaked")
  draw_at(tab, "180", "100", "120", "0.6")
  for (choice, in_gable) in [("", 0), ("Differs", 1), ("Clear", 0)] {
    if choice != "" { tab.click(mark_button("Floor", choice)) }
    expect warnings(tab) == in_gable
    tab.click("Snap-lock bottom")
    expect warnings(tab) == 1
    tab.click("← Back to your sample")
  }
}

test "every plate's file has the warning just when that plate shows a mark that differs" {
  set_time_limit(120s)
  sample = each(
    "box.side_seam.cant_tell-top",
    "cant_tell-floor.stays_paired",
    "peaked&checks=side_seam-matches",
    "peaked&checks=side_seam-differs",
  )
  tab = open_tab("/")
  for style in Style.all {
    tab.visit("/?answers={sample}&size=200x150x60x1mm&plate={style.name}")
    expect (style, warnings(tab)) == (style, min(tab.count(css(".check.differs")), 1))
  }
}

// What follows Draw it and Clear measurements.
fn offered(tab: BrowserTab) -> List<Text> { tab.texts(css(".measuring .row > *"))[2..] }

test "there's no download while the fields hold anything but the size that's drawn" {
  set_time_limit(120s)
  tab = open_tab("/?answers=band")
  draw_at(tab, "100", "40", "60", "0.5")
  tab.type("Board", "1")
  expect offered(tab) == [draw_first] and figures(tab) == ["99.5", "39.5", "60"]
  expect tab.address() == "/?answers=band&size=100x40x60x0.5mm"
  tab.type("Board", "0,5")
  tab.type("Width", "100.0")
  expect offered(tab) == [download_button]
  tab.type("Board", "9")
  tab.click("Draw it")
  expect tab.texts(css("label:has([aria-invalid=true])")) == ["Board"]
  expect offered(tab) == [draw_first]
  tab.type("Board", "1")
  tab.click("Draw it")
  expect offered(tab) == [download_button] and figures(tab) == ["99", "39", "60"]
  expect downloaded_notes(tab)[1] == "Width 100 × Depth 40 × Height 60 mm, Board 1 mm"
}

type Step = enter(Measure, u8) | draw | clear | back | other_tray

// Her size, two other ways to write it, another size, and some that one tray or both refuse.
table entries_for(measure: Measure) -> [Str; 6] {
  :width  => ["200", "200.0", " 200 ", "200.01", "", "2000"]
  :depth  => ["150", "150,00", "0150", "160", "100", "150 mm"]
  :height => ["70", "70.", "7e1", "60", "80", "70.001"]
  :board  => ["0.5", "0,5", ".500", "1", "0.05", "9"]
}

fn numbers(texts: [Text]) -> List<F64?> { texts.map(it => it.trim().replace(",", ".").to_float()) }

// The four measurements in "Width 200 × Depth 150 × Height 70 mm, Board 0.5 mm".
fn numbers_in(sentence: Str) -> List<F64?> {
  numbers(Measure.all.map(measure => between(sentence, "{measure.label} ", " ")[0]))
}

test "whatever she does, a download is for the size in the fields, and is there if that's drawn" (
  steps: [Step; 5],
) {
  set_time_limit(5m)
  start = "/?size=200x150x70x0.5mm&plate=four_corner"
  tab = open_tab(start)
  for step in steps {
    match step {
      :enter(measure, pick) => tab.type(measure.label, entries_for(measure)[pick % 6])
      :draw => tab.click("Draw it")
      :clear => tab.click("Clear measurements")
      :back => if tab.address() != start { tab.back() }
      :other_tray => tab.click(css(".lookalike a"))
    }

    typed = numbers(fields(tab))
    match tab.texts(css(".sizes")).first() {
      none => expect offered(tab) == []
      some(drawn) if numbers_in(drawn) != typed => expect offered(tab) == [draw_first]
      else =>
        expect offered(tab) == [download_button] and numbers_in(downloaded_notes(tab)[1]) == typed
    }
  }
}
