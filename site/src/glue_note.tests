// The note on which side to glue, which goes in both the caption and the file.
import test_tabs { css, open_tab }
import vectors { vec3 }
import ./pattern/dimensions { stock }
import ./pattern/layout { laid_out }
import ./pattern/outlines { point }
import ./pattern/panels { panels_of }
import ./rules/styles { Style }
import ./solid/folding { Pose, folded }
import ./testing/downloads { downloaded, downloaded_notes, notes, paths, trial }
import ./testing/page { caption, draw_at, lining_note, not_named, warning }

with test_tabs

test "a hang tab's caption and file say which side of the lining to glue, and the patch stays put" {
  set_time_limit(120s)
  size = "Width 80 × Depth 40 × Height 120 mm, Board 0.4 mm"
  tab = open_tab("/")
  tab.click("Hang-tab tuck end")
  for is_drawn in [false, true] {
    if is_drawn { draw_at(tab, "80", "40", "120", "0.4") }
    for is_printing in [true, false] {
      tab.set_printing(is_printing)
      expect caption(tab).has(lining_note)
    }
  }

  svg = downloaded(tab).1
  expect notes(svg) == ["Hang-tab tuck end", size, not_named, lining_note, trial]
  expect paths(svg, "glue") == [
    "M-123.2 10L-135.2 10L-135.2 109.6L-123.2 109.6Z",
    "M-109.2 -90L-109.2 -98L-49.6 -98L-49.6 -90Z",
  ]
  tab.click("Reverse tuck end")
  expect not caption(tab).has(lining_note)
  expect downloaded_notes(tab) == ["Reverse tuck end", size, not_named, trial]
  tab.visit("/?answers=band&size=80x40x120x0.4mm&plate=hang_tab")
  expect downloaded_notes(tab)[2..] == [not_named, warning, lining_note, trial]
}

// Whether some patch of glue has its printed side facing into the shut carton. Each is on an inner
// layer, and sticks to the panel outside it, so such a patch has to be glued on the back.
fn is_glued_on_the_back(style: Style) -> Bool {
  middle = vec3(stock.face_across, stock.face_down, stock.side_across) * 0.5
  panels_of(style).any(panel => laid_out(panel, stock).glue.any(patch => {
    corners = [patch[0], patch[0] + point(1, 0), patch[0] + point(0, 1)]
    axes = folded(style, stock, Pose {}, panel, corners)
    unprinted_side = (axes[1] - axes[0]).cross(axes[2] - axes[0])
    unprinted_side.dot(axes[0] - middle) > 0
  }))
}

test "a pattern says to glue the unprinted side just when folding it shows the need" {
  set_time_limit(120s)
  style = each(Style.all)
  tab = open_tab("/?plate={style.name}")
  at_stock_size = caption(tab)
  draw_at(tab, "200", "150", "60", "1")
  expected = if is_glued_on_the_back(style) { 1 } else { 0 }
  for lines in [at_stock_size, caption(tab), downloaded_notes(tab)] {
    expect lines.count(line => line.ends_with("on the unprinted side.")) == expected
  }
}

test "on paper, the hang tab's note on its glue takes its room from the drawing" {
  set_time_limit(120s)
  size = each("", "&size=80x40x120x0.4mm")
  tab = open_tab("/?plate=hang_tab{size}")
  tab.resize(740, 1000)
  tab.set_printing(true)
  with_note =
    tab.bounding_box(css(".pattern .flat")).height + tab.bounding_box(css(".glue-note")).height
  tab.visit("/?plate=reverse_tuck{size}")
  expect with_note.is_near(tab.bounding_box(css(".pattern .flat")).height, 1.0)
}
