// The sizes that the tests try the patterns at.
import random
import ../pattern/dimensions { Dimensions, dimensions_for }
import ../rules/measurements { Entries, Measurements }
import ../rules/styles { Style }

pub fn measured(width: Str, depth: Str, height: Str, board: Str) -> Measurements {
  Entries { width, depth, height, board }.read()
}

pub fn sized(style: Style, width: Str, depth: Str, height: Str, board: Str) -> Dimensions {
  dimensions_for(style, measured(width, depth, height, board))
}

// Of every mix of the extreme sizes, and some hundreds between, those that the style accepts.
pub fn samples_of(style: Style) -> List<Measurements> {
  var tried = List<(F64, F64, F64, F64)>()
  for board in [0.2, 1.5, 3.0] {
    least = max(15, 10 * board)
    lengths = [least, 2 * least, 120.0, 300.0, 600.0]
    for width in lengths {
      for depth in lengths {
        for height in lengths { tried.push((width, depth, height, board)) }
      }
    }
  }

  var rng = random.new(14)
  for _ in 0..400 {
    [width, depth, height] = List.filled_by(3, _ => 15 * 40.0.pow(rng.float())) else continue
    tried.push((width, depth, height, 0.2 * 15.0.pow(rng.float())))
  }

  accepted = tried.filter_map(((width, depth, height, board)) => {
    size = measured(
      width.to_fixed(2),
      depth.to_fixed(2),
      height.to_fixed(2),
      board.to_fixed(2),
    ) catch _ {
      return none
    }

    if size.problems_for(style).is_empty() { some(size) } else { none }
  })

  expect accepted.size > 200
  accepted
}

pub fn sizes_of(style: Style) -> List<Dimensions> {
  samples_of(style).map(sample => dimensions_for(style, sample))
}
