import ../testing/sizes { sized }

test "a sleeve loses a board from its Width and its Depth, and its back has no overhang" {
  size = sized(:sleeve, "100", "40", "60", "0.5")
  expect (size.face_width, size.side_width, size.height, size.board) == (99.5, 39.5, 60, 0.5)
  expect size.details.lid_overhang == 0
}
