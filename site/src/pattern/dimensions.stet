// The size that a pattern is drawn at, in millimeters from crease to crease.
import ../rules/measurements { Measurements }
import ../rules/styles { Style }
import ../rules/traits { is_tray }
import ./outlines { Point, point }

// A size as it lies on the sheet, where tubes and trays have the same row of walls. It gives how
// far the main face goes across and down the sheet, and how far the wall beside it goes across.
pub data Dimensions {
  face_across: F64,
  face_down: F64,
  side_across: F64,
  board: F64,
  details: Details,
}

// The same size once it's made up, under the names of the fields that she fills in.
pub data CartonSize { width: F64, depth: F64, height: F64, board: F64, details: Details }

// The lesser sizes. Hers have to work in real board, while the stock ones only have to look right.
pub data Details {
  // How wide and high the hole in a gable's handle is.
  hand_hole: Point,
  // The rim lies between a rolled wall's two creases. The inner wall's height leaves out its tabs.
  rim_width: F64,
  inner_wall_height: F64,
  // How far a tray's lid stands out past each end wall. It's negative if the lid is set in.
  lid_overhang: F64,
  // These two are only for the folding model. They're how far apart it draws layers of board, so
  // that one hides another, and how far it moves a mailer's wings in, to clear the rolled walls.
  layer_spacing: F64,
  wing_inset: F64,
}

// All the styles share this size, so that one can be drawn over another. It allows for no board.
pub const stock = Dimensions {
  face_across: 140,
  face_down: 150,
  side_across: 60,
  board: 0,
  details: stock_details,
}

const stock_details = Details {
  // It's only a picture, so the hole needn't take a hand.
  hand_hole: point(48, 16),
  // A true rim wouldn't show in a small drawing.
  rim_width: 5,
  // Its tabs are as long as the rim is wide, so they end at 59, and don't show through the base.
  inner_wall_height: 54,
  // A lid is then the same panel as a tube's back, and the styles can share it.
  lid_overhang: 0,
  layer_spacing: 0.6,
  // The lid isn't set in, so its wings have to be moved past the rim, and a little farther.
  wing_inset: 6.6,
}

// The main face is a tube's front.
pub fn Dimensions.as_tube(self) -> CartonSize {
  CartonSize {
    width: @face_across,
    depth: @side_across,
    height: @face_down,
    board: @board,
    details: @details,
  }
}

// The main face is a tray's base, with its back to the left.
pub fn Dimensions.as_tray(self) -> CartonSize {
  CartonSize {
    width: @face_down,
    depth: @face_across,
    height: @side_across,
    board: @board,
    details: @details,
  }
}

pub fn dimensions_for(style: Style, measured: Measurements) -> Dimensions {
  require measured.problems_for(style).is_empty()

  creased = measured.between_creases(style)
  (width, depth, height) = (F64(creased.width), F64(creased.depth), F64(creased.height))
  board = F64(measured.board)
  details = details_for(style, width, height, board)
  if is_tray(style) {
    Dimensions { face_across: depth, face_down: width, side_across: height, board, details }
  } else {
    Dimensions { face_across: width, face_down: height, side_across: depth, board, details }
  }
}

fn details_for(style: Style, width: F64, height: F64, board: F64) -> Details {
  // Inside the roll there's room for a board, and at least a millimeter.
  rim_width = board + max(board, 1)
  Details {
    hand_hole: point(min(90, width - 66), 25),
    rim_width,
    inner_wall_height: height - board,
    lid_overhang: match style {
      :six_corner => board + 0.5
      :mailer => -rim_width - 1.25 * board
      else => 0
    },
    layer_spacing: board / 2,
    // Her lid is cut to clear the rolled walls.
    wing_inset: 0,
  }
}
