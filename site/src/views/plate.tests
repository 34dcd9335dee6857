import test_tabs { css, open_tab }
import ../address { write_answers }
import ../rules/key { Answer, next_question }
import ../rules/lookalikes { how_to_tell }
import ../rules/traits { sign_of }
import ../rules/questions { Question }
import ../testing/page { draw_at, figures, not_named }

with test_tabs

table panel_count(style: Style) -> Int {
  :reverse_tuck  => 13
  :straight_tuck => 13
  :hang_tab      => 15
  :snap_lock     => 14
  :crash_lock    => 13
  :tuck_and_seal => 13
  :full_seal     => 13
  :economy_seal  => 13
  :gable         => 16
  :sleeve        => 5
  :four_corner   => 9
  :six_corner    => 15
  :roll_end_tray => 13
  :mailer        => 17
}

test "someone holding any style ends at its plate, with the whole pattern in ink" {
  set_time_limit(120s)
  sample = each(Style.all)
  tab = open_tab("/")
  var answers = List<Answer>()
  while next_question(answers) is some(question) {
    tab.click(sign_of(question, sample).label)
    answers.push(:saw(sign_of(question, sample)))
  }

  expect tab.texts(css(".plate h2")) == [sample.title]
  expect tab.count(css(".pattern .ink .cut")) == panel_count(sample)
  expect tab.count(css(".pattern .pencil .cut")) == 0
}

test "an answer can still be changed from the plate" {
  tab = open_tab("/?answers=tucked_under.no_peg_hole.opposite_walls")
  expect tab.is_visible("Plate I")
  tab.click("Change Hinges")
  tab.click("The same wall")
  expect tab.is_visible("Plate II") and tab.texts(css("h2")) == ["Straight tuck end"]
}

// The numeral, another name, the lookalike, the mark that differs, and some of the description.
table expected_plate(style: Style) -> (Str, Str, Style, Question, Str) {
  :reverse_tuck  => ("I", "RTE", :straight_tuck, :hinges, "on opposite faces")
  :straight_tuck => ("II", "STE", :reverse_tuck, :hinges, "both hinged on one face")
  :hang_tab      => ("III", "header carton", :reverse_tuck, :header, "pierced for a peg")
  :snap_lock     => ("IV", "1-2-3 bottom", :crash_lock, :floor, "lock by hand")
  :crash_lock    => ("V", "auto-lock", :snap_lock, :floor, "glued in two pairs")
  :tuck_and_seal => ("VI", "tuck top with", :straight_tuck, :underside, "A tuck at the top")
  :full_seal     => ("VII", "FOSE", :economy_seal, :end_edge, "reach right across")
  :economy_seal  => ("VIII", "economy overlap", :full_seal, :end_edge, "cut short")
  :gable         => ("IX", "gable box", :snap_lock, :shape, "as a roof")
  :sleeve        => ("X", "band", :full_seal, :shape, "no ends at all")
  :four_corner   => ("XI", "Beers tray", :roll_end_tray, :walls, "four single walls")
  :six_corner    => ("XII", "six-point", :mailer, :top, "three walls of its own")
  :roll_end_tray => ("XIII", "double-wall", :four_corner, :walls, "A tray with no glue")
  :mailer        => ("XIV", "RETT", :six_corner, :top, "whose wings drop inside")
}

test "every plate has its own text, and shows the mark that tells it from its lookalike" {
  set_time_limit(120s)
  style = each(Style.all)
  (numeral, alias, other, mark, words) = expected_plate(style)
  tab = open_tab("/?plate={style.name}")
  expect tab.texts(css(".plate > header .rubric")) == ["Plate {numeral}"]
  expect tab.has_text(css(".plate > header"), "Also called {alias}")
  expect tab.has_text(css(".description"), words)
  expect tab.texts(css(".lookalike h3")) == [other.title]
  expect tab.texts(css(".tip")) == [how_to_tell(style)]
  expect tab.texts(css(".pair figcaption > *")) == [
    "{style.title}",
    "{mark.topic}: {sign_of(mark, style).label}",
    "{other.title}",
    "{mark.topic}: {sign_of(mark, other).label}",
  ]
}

test "a gable carrier that's named by its roof alone isn't given as certain" {
  tab = open_tab("/")
  tab.click("A peaked roof with a handle")
  expect tab.texts(css(".verdict")) == ["Named in 1 question, with no need to tear."]
  expect tab.texts(css(".plate h2 + .standing")) == ["Not yet confirmed: 7 field marks to check."]
}

test "a named style's plate counts the marks that she couldn't tell, whichever they are" (
  sample: Style,
  unclear: List<Question>,
) {
  set_time_limit(5m)
  answers = Question.all.map(question => {
    if unclear.has(question) { Answer.cant_tell(question) } else { :saw(sign_of(question, sample)) }
  })

  if key.candidates(answers) != [sample] { return }
  tab = open_tab("/?answers={write_answers(answers)}")
  left = Set.of(unclear).keys().count(it => it.stage != :torn and not sign_of(it, sample).is_moot)
  expected: Text = match left {
    0 => "Confirmed: every field mark matches."
    1 => "Not yet confirmed: 1 field mark to check."
    else => "Not yet confirmed: {left} field marks to check."
  }

  expect tab.texts(css(".standing")) == [expected]
}

test "on a plate that isn't named, the lookalikes and the ink-and-pencil pattern keep stock size" {
  set_time_limit(120s)
  stock_lid = "[d='M0 0L0 -60L140 -60L140 0Z']"
  tab = open_tab("/?answers=box.locked_under&plate=crash_lock")
  draw_at(tab, "120", "70", "180", "0.4")
  expect figures(tab) == ["119.6", "69.6", "179.6"]
  expect tab.count(css(".lookalike .ink {stock_lid}")) == 2
  tab.click("← Back to your sample")
  expect tab.count(css(".sheet .ink {stock_lid}")) == 1
}

test "on paper, a plate that isn't named is no longer at her size than at stock size" {
  set_time_limit(120s)
  plate = "/?answers=falls_apart.peaked&plate=reverse_tuck"
  tab = open_tab(plate)
  tab.resize(740, 1000)
  tab.set_printing(true)
  at_stock_size = tab.bounding_box(css(".plate")).height
  tab.visit("{plate}&size=120x60x180x0.4mm")
  expect tab.is_visible(not_named) and tab.bounding_box(css(".plate")).height <= at_stock_size
}
