import test_tabs { BrowserTab, css, open_tab }
import ../pattern/blank { blank_of }
import ../pattern/dimensions { stock }
import ../pattern/layout { hinge_line, laid_out, parent_of }
import ../pattern/outlines { Point, closed_paths, open_path }
import ../pattern/panels { Panel }
import ../rules/questions { Sign }
import ../rules/traits { sign_of }
import ../testing/geometry { is_inside }

with test_tabs

test "panels go from pencil to ink as the field narrows" {
  tab = open_tab("/")
  expect tab.count(css(".sheet .ink .cut")) == 3
  tab.click("A tray with no lid")

  // The glued tray has 2 end walls and 4 tabs. The rolled one has 2 ends of 3 panels, and 4 tabs.
  expect tab.texts(css(".tally")) == ["3 panels in ink, 16 in pencil"]
  expect tab.count(css(".sheet .pencil .cut")) == 16

  // These share the tube's 5 panels and the top's 4. A snap lock has 5 more, and a crash lock 4.
  tab.visit("/?answers=box.locked_under")
  expect tab.count(css(".sheet .ink .cut")) == 9 and tab.count(css(".sheet .pencil .cut")) == 9
  tab.click("Can't tell")
  expect tab.texts(css(".tally")) == ["9 panels in ink, 9 in pencil"]
}

test "while the hinges are unknown, the top lid is in ink and a bottom lid is penciled on each face" {
  tab = open_tab("/?answers=tucked_under.no_peg_hole")
  expect tab.count(css(".ink [d='M0 0L0 -60L140 -60L140 0Z']")) == 1
  expect tab.count(css(".pencil [d='M0 150L0 210L140 210L140 150Z']")) == 1
  expect tab.count(css(".pencil [d='M-200 150L-200 210L-60 210L-60 150Z']")) == 1
}

// Expects that the selector finds these panels, with their holes, and nothing else.
fn expect_drawn(tab: BrowserTab, selector: Str, pieces: [Panel]) {
  expect tab.count(css(selector)) == pieces.size
  for shape in pieces.map(piece => laid_out(piece, stock)) {
    path = closed_paths([shape.outline] + shape.holes + shape.slots)
    expect tab.count(css("{selector}[d='{path}']")) == 1
  }
}

test "the very panels that two styles share are inked, and the rest are penciled" {
  (answers, one, other) = each(
    ("opposite_walls", Style.reverse_tuck, Style.hang_tab),
    ("tongued_floor", Style.snap_lock, Style.gable),
    ("box.raised_walls", Style.six_corner, Style.mailer),
  )

  tab = open_tab("/?answers={answers}")
  shared = panels_of(one).filter(piece => panels_of(other).has(piece))
  doubtful = (panels_of(one) + panels_of(other)).filter(piece => not shared.has(piece))
  expect_drawn(tab, ".sheet .ink .cut", shared)
  expect_drawn(tab, ".sheet .pencil .cut", doubtful)
  expect tab.texts(css(".legend li:has(.pencil)")) == ["pencil: still in doubt"]

  tab.hover(other.title)
  expect_drawn(tab, ".traced .cut", panels_of(other))
  tab.hover("Open sleeve, ruled out")
  expect_drawn(tab, ".traced .cut", [])
}

test "the sheet's frame takes in the penciled panels as well as the inked ones" {
  tab = open_tab("/?answers=tucked_under.no_peg_hole")

  // The penciled bottom tucks reach down to 231, and there's a margin of 6.
  expect tab.attribute(css(".sheet .flat"), "viewBox") == "-226 -87 432 324"
}

test "the foot of the front isn't drawn as a cut, when either style that's left has a flap there" {
  tab = open_tab("/?answers=box.locked_under.cant_tell-floor.cant_tell-laid_flat")
  expect tab.has_text(css(".undecided"), "you can start redrawing those")
  expect tab.count(css(".sheet .painted-out[d='M0 150L140 150']")) > 0
}

test "each panel that's hinged to an inked one has a crease there, in its own ink or pencil" {
  set_time_limit(120s)
  sign = each(Sign.all)
  left = Style.all.filter(style => sign_of(sign.question, style) == sign)
  if left.size == 1 { return }
  tab = open_tab("/?answers={sign.name}")
  pieces = Set.of(left.flat_map(style => panels_of(style))).keys()
  shared = pieces.filter(piece => left.all(style => panels_of(style).has(piece)))
  hinged = pieces.filter(piece => parent_of(piece) is some(parent) and shared.has(parent))
  expect tab.count(css(".sheet .painted-out")) == hinged.size
  for piece in hinged {
    // The pencil has to come after the ink, or the ink would cover it.
    layer = if shared.has(piece) { ".ink" } else { ".ink ~ .pencil" }
    line = "[d='{open_path(hinge_line(laid_out(piece, stock)))}']"
    expect tab.count(css("{layer} .painted-out{line} + .crease{line}")) > 0
  }
}

test "in the tie between the trays, the base stays inked, and its slots aren't counted as panels" {
  tab = open_tab("/")
  for reply in ["A tray with no lid", "Can't tell", "Can't tell"] { tab.click(reply) }
  expect tab.texts(css(".tally")) == ["3 panels in ink, 16 in pencil"]
  expect tab.count(css(".sheet .ink .cut[d='M0 0L140 0L140 150L0 150Z']")) == 1
}

// Each set of several styles that some answers leave, with one such list of answers.
fn every_field() -> Map<List<Style>, Text> {
  var found = Map<List<Style>, Text>()
  found[Style.all] = ""
  for sign in Sign.all {
    for styles, answers in copy found {
      left = styles.filter(style => sign_of(sign.question, style) == sign)
      if left.size > 1 and not found.has(left) { found[left] = "{answers}.{sign.name}" }
    }
  }

  found
}

// Each hole or slot that's cut from the style's blank, as the start of its path, and a spot on it.
fn holes_of(style: Style) -> List<(Text, Point)> {
  blank_of(style, stock).holes.map(hole => (open_path(hole[..1]) + "L", hole[0]))
}

test "at every point in the key, each hole and slot shows, in ink just if all the styles have it" {
  set_time_limit(5m)
  holes = Set.of(Style.all.flat_map(style => holes_of(style).map(it => copy it.0))).keys()
  tab = open_tab("/")
  for left, answers in every_field() {
    tab.visit("/?answers={answers}")
    cut = left.flat_map(style => holes_of(style))
    shared = panels_of(left[0]).filter(piece => left.all(style => panels_of(style).has(piece)))
    for hole in holes {
      path = "[d*='{hole}']"
      owners = cut.filter(it => it.0 == hole)
      is_inked = owners.size == left.size
      expect (tab.count(css(".sheet .ink {path}")) > 0) == is_inked
      expect (tab.count(css(".sheet .pencil {path}")) > 0) == (not is_inked and owners != [])

      // An inked panel is filled in, so a hole there only shows if it's drawn with it or after it.
      (_, spot) = owners.first() else continue
      for shape in shared.map(piece => laid_out(piece, stock)) {
        if not is_inside(spot, shape.outline) { continue }
        panel = ".cut[d^='{closed_paths([shape.outline])}']"
        on_top = "{panel}{path}, {panel} ~ {path}, .ink:has({panel}) ~ .pencil {path}"
        expect tab.count(css(".sheet :is({on_top})")) == 1
      }
    }
  }
}
