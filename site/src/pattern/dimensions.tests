import ../testing/sizes { sized }

expect sized(:sleeve, "100", "40", "60", "0.5")
  == Dimensions { face_width: 99.5, side_width: 39.5, height: 60, board: 0.5 }
