test "every sign is seen on some style" {
  sign = each(Sign.all)
  expect Style.all.any(style => sign_of(sign.question, style) == sign)
}

test "any two styles can be told apart without damage" {
  (one, other) = (each(Style.all), each(Style.all))
  harmless = Question.all.filter(question => question.stage != :torn)
  expect one == other
    or harmless.any(question => sign_of(question, one) != sign_of(question, other))
}
