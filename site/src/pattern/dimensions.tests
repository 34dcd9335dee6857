import random
import ../rules/measurements { Entries, measured }

pub fn sized(style: Style, width: Str, depth: Str, height: Str, board: Str) -> Dimensions {
  dimensions_for(style, measured(width, depth, height, board))
}

// Of every mix of the extreme sizes, and some hundreds between, those that the style accepts.
pub fn samples_of(style: Style) -> List<Measurements> {
  var tried = List<(F64, F64, F64, F64)>()
  for board in [0.2, 1.5, 3.0] {
    least = max(15, 10 * board)
    lengths = [least, 2 * least, 120.0, 300.0, 600.0]
    for width in lengths {
      for depth in lengths {
        for height in lengths { tried.push((width, depth, height, board)) }
      }
    }
  }

  var rng = random.new(14)
  for _ in 0..400 {
    [width, depth, height] = List.filled_by(3, _ => 15 * 40.0.pow(rng.float())) else continue
    tried.push((width, depth, height, 0.2 * 15.0.pow(rng.float())))
  }

  accepted = tried.filter_map(((width, depth, height, board)) => {
    size = measured(
      width.to_fixed(2),
      depth.to_fixed(2),
      height.to_fixed(2),
      board.to_fixed(2),
    ) catch _ {
      return none
    }

    if size.problems_for(style).is_empty() { some(size) } else { none }
  })

  expect accepted.size > 200
  accepted
}

pub fn sizes_of(style: Style) -> List<Dimensions> {
  samples_of(style).map(sample => dimensions_for(style, sample))
}

expect sized(:sleeve, "100", "40", "60", "0.5")
  == Dimensions { face_width: 99.5, side_width: 39.5, height: 60, board: 0.5 }
