import test_tabs { css, open_tab }
import ../address { write_answers }
import ../rules/key { Answer, next_question }
import ../rules/lookalikes { how_to_tell }
import ../rules/traits { sign_of }
import ../rules/questions { Question }
import ../testing/page { draw_at, figures, not_named }

with test_tabs

test "someone holding any style ends at its plate, with the whole pattern in ink" {
  set_time_limit(120s)
  sample = each(Style.all)
  tab = open_tab("/")
  var answers = List<Answer>()
  while next_question(answers) is some(question) {
    tab.click(sign_of(question, sample).label)
    answers.push(:saw(sign_of(question, sample)))
  }

  panels = [13, 13, 15, 14, 13, 13, 13, 13, 16, 5, 9, 15, 13, 17]
  expect tab.texts(css(".plate h2")) == [sample.title]
  expect tab.count(css(".pattern .ink .cut")) == panels[Int(sample)]
  expect tab.count(css(".pattern .pencil .cut")) == 0
}

test "the field marks tick only what was seen" {
  tab = open_tab("/?answers=cant_tell-shape.side_seam.no_flat_top.no_underside")
  expect tab.texts(css(".marks li > :first-child")) == [
    "Shape: A band, open at both ends",
    "Body: One seam joins the walls in a tube",
    "Header: No tab to hang it by",
    "Walls: No slanting creases",
    "Tucks: None at all",
    "Corners: Plain folds, but for one seam",
  ]
  expect tab.texts(css(".check"))
    == ["unchecked", "✓ seen", "unchecked", "unchecked", "unchecked", "unchecked"]
}

test "an answer can still be changed from the plate" {
  tab = open_tab("/?answers=tucked_under.no_peg_hole.opposite_walls")
  expect tab.is_visible("Plate I")
  tab.click("Change Hinges")
  tab.click("The same wall")
  expect tab.is_visible("Plate II") and tab.texts(css("h2")) == ["Straight tuck end"]
}

test "a crash lock is set beside a snap lock, with the flaps that differ tinted" {
  tab = open_tab("/?answers=creased_floor")
  expect tab.texts(css(".lookalike h3")) == ["Snap-lock bottom"]
  expect tab.texts(css(".pair figcaption > *")) == [
    "Crash-lock bottom",
    "Floor: Glued flaps with two slanting creases",
    "Snap-lock bottom",
    "Floor: Loose flaps, locked by a tongue",
  ]
  expect tab.count(css(".pair > :first-child .tinted")) == 4
  expect tab.count(css(".pair > :last-child .tinted")) == 5
}

test "a mailer's tuck is shown on a mailer, and not on the tube that the question uses" {
  tab = open_tab("/?plate=mailer")
  outline = tab.attribute(css(".model .carton"), "viewBox")
  expect outline is not none
    and tab.attribute(css(".pair > :first-child .carton"), "viewBox") == outline
}

test "going on to the lookalike's plate brings its own model and its own advice" {
  tab = open_tab("/?plate=four_corner")
  expect tab.count(css(".model .crease")) > 0
  expect tab.has_text(css(".tip"), "Here all four are a single cut edge")
  tab.click("Roll-end tray")
  expect tab.count(css(".model .crease")) == 0
  expect tab.has_text(css(".tip"), "Here two of them are thick and folded")
}

// The numeral, another name, the lookalike, the mark that differs, and some of the description.
table expected_plate(style: Style) -> (Str, Str, Style, Question, Str) {
  :reverse_tuck  => ("I", "RTE", :straight_tuck, :hinges, "on opposite faces")
  :straight_tuck => ("II", "STE", :reverse_tuck, :hinges, "both hinged on one face")
  :hang_tab      => ("III", "header carton", :reverse_tuck, :header, "pierced for a peg")
  :snap_lock     => ("IV", "1-2-3 bottom", :crash_lock, :floor, "lock by hand")
  :crash_lock    => ("V", "auto-lock", :snap_lock, :floor, "glued in two pairs")
  :tuck_and_seal => ("VI", "tuck top with", :straight_tuck, :underside, "A tuck at the top")
  :full_seal     => ("VII", "FOSE", :economy_seal, :end_edge, "reach right across")
  :economy_seal  => ("VIII", "economy overlap", :full_seal, :end_edge, "cut short")
  :gable         => ("IX", "gable box", :snap_lock, :shape, "as a roof")
  :sleeve        => ("X", "band", :full_seal, :shape, "no ends at all")
  :four_corner   => ("XI", "Beers tray", :roll_end_tray, :walls, "four single walls")
  :six_corner    => ("XII", "six-point", :mailer, :top, "three walls of its own")
  :roll_end_tray => ("XIII", "double-wall", :four_corner, :walls, "A tray with no glue")
  :mailer        => ("XIV", "RETT", :six_corner, :top, "whose wings drop inside")
}

test "every plate has its own text, and shows the mark that tells it from its lookalike" {
  set_time_limit(120s)
  style = each(Style.all)
  (numeral, alias, other, mark, words) = expected_plate(style)
  tab = open_tab("/?plate={style.name}")
  expect tab.texts(css(".plate > header .rubric")) == ["Plate {numeral}"]
  expect tab.has_text(css(".plate > header"), "Also called {alias}")
  expect tab.has_text(css(".description"), words)
  expect tab.texts(css(".lookalike h3")) == [other.title]
  expect tab.texts(css(".tip")) == [how_to_tell(style)]
  expect tab.texts(css(".pair figcaption > *")) == [
    "{style.title}",
    "{mark.topic}: {sign_of(mark, style).label}",
    "{other.title}",
    "{mark.topic}: {sign_of(mark, other).label}",
  ]
}

test "a style that's ruled out by a part it lacks, or by a tear, shows that mark" {
  tab = open_tab("/?answers=cant_tell-shape.side_seam.tucked_top&plate=gable")
  expect tab.texts(css(".marks li:has(.differs) > :first-child")) == ["Top: It has no flat top"]
  tab.visit("/?answers=box.locked_under.cant_tell-floor.stays_paired&plate=snap_lock")
  expect tab.texts(css(".marks li:has(.differs) > :first-child"))
    == ["Laid flat: Falls into four shaped flaps"]
}

test "a gable carrier that's named by its roof alone isn't given as certain" {
  tab = open_tab("/")
  tab.click("A peaked roof with a handle")
  expect tab.texts(css(".verdict")) == ["Named in 1 question, with no need to tear."]
  expect tab.texts(css(".plate h2 + .standing")) == ["Not yet confirmed: 7 field marks to check."]
}

test "a named style's plate counts the marks that she couldn't tell, whichever they are" (
  sample: Style,
  unclear: List<Question>,
) {
  set_time_limit(5m)
  answers = Question.all.map(question => {
    if unclear.has(question) { Answer.cant_tell(question) } else { :saw(sign_of(question, sample)) }
  })

  if key.candidates(answers) != [sample] { return }
  tab = open_tab("/?answers={write_answers(answers)}")
  left = Set.of(unclear).keys().count(it => it.stage != :torn and not sign_of(it, sample).is_moot)
  expected: Text = match left {
    0 => "Confirmed: every field mark matches."
    1 => "Not yet confirmed: 1 field mark to check."
    else => "Not yet confirmed: {left} field marks to check."
  }

  expect tab.texts(css(".standing")) == [expected]
}

test "on a plate that isn't named, the lookalikes and the ink-and-pencil pattern keep stock size" {
  set_time_limit(120s)
  stock_lid = "[d='M0 0L0 -60L140 -60L140 0Z']"
  tab = open_tab("/?answers=box.locked_under&plate=crash_lock")
  draw_at(tab, "120", "70", "180", "0.4")
  expect figures(tab) == ["119.6", "69.6", "179.6"]
  expect tab.count(css(".lookalike .ink {stock_lid}")) == 2
  tab.click("← Back to your sample")
  expect tab.count(css(".sheet .ink {stock_lid}")) == 1
}

test "on paper, a plate that isn't named is no longer at her size than at stock size" {
  set_time_limit(120s)
  plate = "/?answers=falls_apart.peaked&plate=reverse_tuck"
  tab = open_tab(plate)
  tab.resize(740, 1000)
  tab.set_printing(true)
  at_stock_size = tab.bounding_box(css(".plate")).height
  tab.visit("{plate}&size=120x60x180x0.4mm")
  expect tab.is_visible(not_named) and tab.bounding_box(css(".plate")).height <= at_stock_size
}
