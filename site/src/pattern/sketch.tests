test "at the start, only the main face and the walls beside it are certain" {
  expect sketch_of(Style.all).inked == [:wall(:main_face), :wall(:left_side), :wall(:right_side)]
}

test "between the two tuck ends, only the bottom lid and its tuck are in doubt" {
  sketch = sketch_of([:reverse_tuck, :straight_tuck])
  expect sketch.inked.size == 11
  expect sketch.penciled == [
    :flap(:lid, :second_face, :bottom),
    :flap(:tuck, :second_face, :bottom),
    :flap(:lid, :main_face, :bottom),
    :flap(:tuck, :main_face, :bottom),
  ]
}

test "a style by itself is all in ink, and lists no panel twice" {
  style = each(Style.all)
  expect sketch_of([style]) == Sketch { inked: panels_of(style), penciled: [] }
}

test "no two styles have the same pattern" {
  (one, other) = (each(Style.all), each(Style.all))
  expect sketch_of([one, other]).penciled.is_empty() == (one == other)
}
