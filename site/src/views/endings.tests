import test_tabs { css, open_tab }
import ../pattern/panels { panels_of }
import ../rules/traits { sign_of }

with test_tabs

const at_last_resort = "/?answers=box.cant_tell-body.glued_top.cant_tell-end_edge"

test "someone who won't tear is shown what's left, and can settle it by a second look" {
  tab = open_tab(at_last_resort)
  tab.click("Can't tell")
  expect tab.texts(css("h2")) == ["2 styles still fit"]
  expect tab.texts(css(".suspects a")) == ["Full-overlap seal end", "Economy seal end"]
  expect tab.texts(css(".undecided li")) == [
    "Seen edge on, is the glued end double all the way?",
    "How far does the hidden flap reach? (damages the sample)",
  ]
  tab.click("Seen edge on, is the glued end double all the way?")
  tab.click("The inner flap stops short")
  expect tab.texts(css("h2")) == ["Economy seal end"]
  expect tab.texts(css(".verdict")) == ["Named in 5 questions, with no need to tear."]
}

test "the verdict owns up to a split seam" {
  tab = open_tab(at_last_resort)
  tab.click("Right across the end")
  expect tab.texts(css("h2")) == ["Full-overlap seal end"]
  expect tab.texts(css(".verdict")) == ["Named in 5 questions, at the cost of a seam."]
  tab.click("Name another")
  expect tab.texts(css("h2")) == ["1. What shape is the carton?"]
}

test "finding that there's nothing to peel costs no seam" {
  tab = open_tab("/?answers=no_floor")
  while not tab.is_visible("There's no glued panel to peel") { tab.click("Can't tell") }
  tab.click("There's no glued panel to peel")
  expect tab.texts(css("h2")) == ["Open sleeve"]
  expect tab.texts(css(".verdict")) == ["Named in 6 questions, with no need to tear."]
}

test "a tearing question only costs a seam if the style's pattern has that one to split" {
  set_time_limit(120s)
  (style, torn) = (each(Style.all), each(Question.inner_flap, :laid_flat))
  pattern = panels_of(style)
  is_tube = pattern.any(panel => panel is :flap(:seam_flap, _, _))
  has_bottom = pattern.any(panel => panel is :flap(_, _, :bottom))
  is_sealed = pattern.any(panel => panel is :flap(:seal_ear, _, :bottom))
  asked = Question.all.filter(question => question.stage != :torn or question == torn)
  tab = open_tab("/?answers={asked.map(question => copy sign_of(question, style).name).join(".")}")
  expect tab.has_text(css(".verdict"), "at the cost of a seam")
    == if torn == :inner_flap { is_sealed } else { is_tube and has_bottom }
}
