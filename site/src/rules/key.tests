// Goes through the key with a sample in hand, saying "can't tell" to the `unclear` questions.
fn examine(sample: Style, unclear: [Question]) -> List<Answer> {
  var answers = List<Answer>()
  while next_question(answers) is some(question) {
    answers.push(
      if unclear.has(question) { :cant_tell(question) } else { :saw(sign_of(question, sample)) }
    )
  }

  answers
}

test "clear answers name every style in six questions, without damage" {
  sample = each(Style.all)
  answers = examine(sample, [])
  expect candidates(answers) == [sample]
  expect answers.size <= 6
  expect answers.all(answer => answer.question().stage != :torn)
}

test "whatever can't be told, the sample stays a candidate and the stages come in order" (
  sample: Style,
  unclear: List<Question>,
) {
  answers = examine(sample, unclear)
  ranks = answers.map(answer => answer.question().stage.rank)
  expect candidates(answers).has(sample)
  expect ranks == ranks.sorted()
}

test "a seal end is only peeled once its edge has told nothing" {
  asked = examine(:economy_seal, [:end_edge]).map(answer => answer.question())
  expect asked == [:shape, :body, :top, :end_edge, :inner_flap]
}

test "someone who can tell nothing is asked everything, and keeps every style" {
  answers = examine(:sleeve, Question.all)
  expect answers.map(answer => answer.question()) == Question.all
  expect candidates(answers) == Style.all
}

test "only replies that leave a candidate are offered" {
  expect choices([:saw(:box), :saw(:side_seam)], :top) == [:tucked_top, :glued_top]
}
