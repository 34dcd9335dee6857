import ../testing/sizes { measured }

test "a size is a number from 15 to 600, with up to two decimals" {
  bad = each("14.99", "600.01", "80.125", "abc", "", "-80", "1e3", "NaN", "99999999999999999999")
  expect measured(bad, "40", "60", "0.5") fails Refusal { problems: [:out_of_range(:width)] }
  expect measured("100", bad, bad, "0.5") fails Refusal {
    problems: [:out_of_range(:depth), :out_of_range(:height)],
  }

  good = each("15", "600", "80.12")
  expect measured(good, good, good, "0.5").entries()
    == Entries { width: good, depth: good, height: good, board: "0.5" }
}

test "a board is from 0.2 to 3, and each size is at least ten of them" {
  expect measured("100", "40", "60", each("0.19", "3.01", "0.255")) fails Refusal {
    problems: [:out_of_range(:board)],
  }

  expect measured("100", "29", "60", "3") fails Refusal { problems: [:under_ten_boards(:depth)] }
  expect measured("29.99", "30", "29.99", "3") fails Refusal {
    problems: [:under_ten_boards(:width), :under_ten_boards(:height)],
  }

  expect measured("15", "15", "600", "0.2").board == 0.2
  expect measured("600", "30", "30", "3").board == 3
}

fn refusing(size: Measurements) -> List<Style> {
  Style.all.filter(style => not size.problems_for(style).is_empty())
}

test "only locked floors, handles and collapsing walls have limits of their own" {
  expect refusing(measured("140", "100", "40", "0.5")) == []
  expect refusing(measured("600", "400", "150", "3")) == []
  expect refusing(measured("120", "120", "60", "1")) == []
  expect refusing(measured("120", "120.01", "60", "1")) == [:snap_lock, :crash_lock, :gable]
  expect refusing(measured("120", "120", "60.01", "1")) == [:four_corner, :six_corner]
  expect refusing(measured("119.99", "100", "40", "1")) == [:gable]
}

test "every length is written so that it reads back" {
  for units in 20..=60000 {
    expect Millimeters.read(written(Millimeters.units(units))) == Millimeters.units(units)
  }
}

test "typing is read with a decimal comma and spaces, and against the style's own limits" {
  typed = Entries { width: " 100 ", depth: "40,0", height: "60", board: "0,5" }
  expect typed.read_for(:sleeve) == measured("100", "40", "60", "0.5")
  expect typed.read_for(:gable) fails Refusal { problems: [:no_room_for_a_hand] }
}

test "another size or a bad entry holds back a download, and another way to write a number doesn't" {
  (board, is_held_back) = each(("0,50", false), ("0.51", true), ("9", true), ("", true))
  typed = Entries { width: "100.0", depth: "40", height: "60", board }
  expect typed.is_download_held_back(measured("100", "40", "60", "0.5")) == is_held_back
}
