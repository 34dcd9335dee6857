import test_tabs { BrowserTab, css, open_tab }
import ./testing/downloads {
  between, download_button, downloaded, downloaded_notes, notes, paths, trial,
}
import ./testing/page {
  address_naming, draw_at, fields, lining_note, mark_button, not_named, warning,
}

with test_tabs

test "a sleeve's file has one cut outline, four creases and a glue patch, at true size" {
  tab = open_tab("/?answers=band")
  expect not tab.is_visible(download_button)
  draw_at(tab, "100", "40", "60", "0.5")
  (name, svg) = downloaded(tab)
  expect name == "open-sleeve-100x40x60.svg"
  expect svg.contains(`width="318mm" height="114mm" viewBox="-169 -10 318 114"`)
  expect between(svg, `<g id="`, `"`) == ["cut", "crease", "glue", "notes"]
  expect Set.of(between(svg, `"#`, `"`)).size == 4
  expect paths(svg, "cut")
    == ["M0 0L99.5 0L139 0L139 60L99.5 60L0 60L-39.5 60L-139 60L-159 54L-159 6L-139 0L-39.5 0Z"]
  expect paths(svg, "crease")
    == ["M0 0L0 60", "M99.5 0L99.5 60", "M-39.5 0L-39.5 60", "M-139 0L-139 60"]
  expect paths(svg, "glue") == ["M-143 10L-155 10L-155 50L-143 50Z"]
  expect between(svg, ` y="`, `"`) == ["76", "82", "88", "94"]
  tab.back()
  expect not tab.is_visible(download_button)
}

test "every style's file has the very cuts and creases that its plate shows" {
  set_time_limit(120s)
  style = each(Style.all)
  tab = open_tab("{address_naming(style)}&size=600x599.99x299.5x2.75mm")
  (name, svg) = downloaded(tab)
  expect name.ends_with("-600x599.99x299.5.svg") and notes(svg)[0] == style.title
  for group in ["cut", "crease"] {
    expect paths(svg, group).join("") == tab.attribute(css(".blank .{group}"), "d")
  }
}

test "every style's file is the same but for its notes, whether or not the style is named" {
  set_time_limit(120s)
  style = each(Style.all)
  size = "size=300x200.5x90x1.25mm"
  tab = open_tab("{address_naming(style)}&{size}")
  (name, named) = downloaded(tab)
  other = if style == :sleeve { Style.gable } else { :sleeve }
  for answers in ["/?answers=", address_naming(other)] {
    tab.visit("{answers}&{size}&plate={style.name}")
    (unnamed_name, unnamed) = downloaded(tab)
    expect unnamed_name == name
    var expected: List<Text> = [style.title, notes(named)[1], not_named]
    if answers == address_naming(other) { expected.push(warning) }
    if style == :hang_tab { expected.push(lining_note) }
    expect notes(unnamed) == expected + [trial]
    for group in ["cut", "crease", "glue"] { expect paths(unnamed, group) == paths(named, group) }
    expect paths(unnamed, "cut").join("") == tab.attribute(css(".blank .cut"), "d")
  }
}

test "there's no file while the plate's style can't take her measurements" {
  tab = open_tab("/?answers=creased_floor&size=40x80x120x0.5mm")
  expect not tab.is_visible(download_button)
  draw_at(tab, "80", "40", "120", "0.5")
  expect downloaded(tab).0 == "crash-lock-bottom-80x40x120.svg"
}

const roomy = "Width 180 × Depth 100 × Height 120 mm, Board 0.6 mm"
const snap_lock = "box.side_seam.tucked_top.locked_under.tongued_floor"
const seal_ends = "box.side_seam.glued_top.cant_tell-end_edge.cant_tell-inner_flap"

test "a file has the warning if her answers rule its style out, though its plate only has marks" {
  set_time_limit(120s)
  (answers, style, line, differing_marks) = each(
    (snap_lock, Style.snap_lock, "Not yet confirmed: 4 field marks to check.", 0),
    (snap_lock, Style.crash_lock, not_named, 1),
    (seal_ends, Style.economy_seal, not_named, 0),
    (seal_ends, Style.full_seal, not_named, 0),
    (seal_ends, Style.reverse_tuck, not_named, 1),
  )
  tab = open_tab("/?answers={answers}&plate={style.name}")
  draw_at(tab, "180", "100", "120", "0.6")
  expect tab.count(css(".check.differs")) == differing_marks and not tab.is_visible(warning)
  ending: List<Text> = if differing_marks > 0 { [warning, trial] } else { [trial] }
  notes_above: List<Text> = [style.title, roomy, line]
  expect downloaded_notes(tab) == notes_above + ending
}

test "the named style's notes follow her checks, and another's have the warning once either way" {
  set_time_limit(120s)
  unconfirmed: List<Text> = [
    "Gable carrier",
    roomy,
    "Not yet confirmed: 7 field marks to check.",
    trial,
  ]
  closest: List<Text> = [
    "Gable carrier",
    roomy,
    "Closest style only. Your sample differs in: Floor.",
    warning,
    trial,
  ]
  tab = open_tab("/?answers=peaked")
  draw_at(tab, "180", "100", "120", "0.6")
  for (choice, in_gable) in [("", unconfirmed), ("Differs", closest), ("Clear", unconfirmed)] {
    if choice != "" { tab.click(mark_button("Floor", choice)) }
    expect fields(tab) == ["180", "100", "120", "0.6"] and downloaded_notes(tab) == in_gable
    tab.click("Snap-lock bottom")
    expect fields(tab) == ["180", "100", "120", "0.6"] and tab.count(css(".sized")) == 1
    expect downloaded_notes(tab) == ["Snap-lock bottom", roomy, not_named, warning, trial]
    tab.click("← Back to your sample")
    expect fields(tab) == ["180", "100", "120", "0.6"] and downloaded_notes(tab) == in_gable
  }
}

test "every plate's file has the warning just when that plate shows a mark that differs" {
  set_time_limit(120s)
  sample = each(
    "box.side_seam.cant_tell-top",
    "cant_tell-floor.stays_paired",
    "peaked&checks=side_seam-matches",
    "peaked&checks=side_seam-differs",
  )
  tab = open_tab("/")
  for style in Style.all {
    tab.visit("/?answers={sample}&size=200x150x60x1mm&plate={style.name}")
    warnings = downloaded_notes(tab).count(note => note == warning)
    expect (style, warnings) == (style, min(tab.count(css(".check.differs")), 1))
  }
}
