import ../testing/sizes { sized }

test "a sleeve loses a board from its Width and its Depth, and its back has no overhang" {
  size = sized(:sleeve, "100", "40", "60", "0.5")
  expect (size.face_across, size.side_across, size.face_down, size.board) == (99.5, 39.5, 60, 0.5)
  expect size.details.lid_overhang == 0
}

test "a tube and a tray each give her Width, Depth and Height back under those names" {
  tube = sized(:reverse_tuck, "200", "150", "40", "1").as_tube()
  tray = sized(:mailer, "200", "150", "40", "1").as_tray()
  for carton in [tube, tray] {
    expect (carton.width, carton.depth, carton.height) == (199, 149, 39)
  }
}
