import ./rules/traits { sign_of }

expect read_answers("").answers == []

expect read_answers("box..hat.cant_tell-hat.band.cant_tell-top").answers
  == [:saw(:box), :cant_tell(:top)]

test "every answer reads back by itself" {
  signs = Sign.all.map(sign => Answer.saw(sign))
  for answer in signs + Question.all.map(question => Answer.cant_tell(question)) {
    expect read_answers(write_answers([answer])).answers == [answer]
  }
}

test "a notebook reads back as it was written" (answers: List<Answer>) {
  var written = Notebook()
  for answer in answers { written.add(answer) }
  expect read_answers(write_answers(written.answers)) == written
}

expect write_checks(
  read_sample("peaked", "no_tucks-matches.no_tucks-differs.no_tucks-matches", none)
) == "no_tucks-differs"

test "a sample reads back as it was written" (style: Style, made: List<(Question, Check?)>) {
  var named = Notebook()
  while key.next_question(named.answers) is some(asked) { named.add(:saw(sign_of(asked, style))) }
  var written = Sample(named)
  for (question, check) in made { written.set_check(sign_of(question, style), check) }
  expect read_sample(write_answers(named.answers), write_checks(written), none) == written
}

test "measurements read back whole, and not at all if they're cut short" {
  text = each("100x40x60x0.5mm", "120.25x60.5x180x0.35mm", "600x600x600x2.75mm")
  expect read_measurements(text).map(size => write_measurements(size)) == text
  for size in 0..text.size { expect read_measurements(text[..size]) is none }
}

test "one measurement that's nonsense or out of range spoils all four" {
  text = each("hatx40x60x0.5", "100x40x601x0.5", "100x29x60x3", "100x40x0.5", "100x40x60x1x1", "")
  expect read_measurements("{text}mm") is none
}

fn read_link(link: Str) -> Address {
  parts = Map.of(link[1..].split('&').list(), it => ("{it.cut('=').0}", "{it.cut('=').1 else ""}"))
  read_address(name => parts.get(name) else "")
}

test "a link that has every part is written just as it was read" {
  link = "?answers=cant_tell-shape.creased_floor&checks=one_tuck-differs&size=100x40x60x0.5mm"
    + "&change=floor&plate=gable&was=box.creased_floor&was_checks=one_tuck-differs"
  expect "{read_link(link).link()}" == link
}
