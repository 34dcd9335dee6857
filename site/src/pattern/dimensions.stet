// The size that a pattern is drawn at, in millimeters from crease to crease.
import ../rules/measurements { Measurements }
import ../rules/styles { Style }
import ../rules/traits { is_tray }

// The names are a tube's. A tray lies on its main face, so `side_width` is how high its walls are.
pub data Dimensions {
  face_width: F64,
  side_width: F64,
  height: F64,
  board: F64,
  // How far a tray's lid stands out past each end wall. It's negative if the lid is set in.
  lid_overhang: F64 = 0,
}

// All the styles share this size, so that one can be drawn over another. It allows for no board.
pub const stock = Dimensions { face_width: 140, side_width: 60, height: 150, board: 0 }

pub fn dimensions_for(style: Style, measured: Measurements) -> Dimensions {
  require measured.problems_for(style).is_empty()

  creased = measured.between_creases(style)
  (width, depth, high) = (F64(creased.width), F64(creased.depth), F64(creased.height))
  (face_width, side_width, height) = if is_tray(style) {
    (depth, high, width)
  } else {
    (width, depth, high)
  }

  size = Dimensions { face_width, side_width, height, board: F64(measured.board) }
  match style {
    :six_corner => Dimensions { ..size, lid_overhang: size.board + 0.5 }
    :mailer => Dimensions { ..size, lid_overhang: -rim_depth(size) - 1.25 * size.board }
    else => size
  }
}

// Between a rolled wall's two creases, there's room for a board, and at least a millimeter. The
// stock rim is wider, so that it shows in a small drawing.
pub fn rim_depth(size: Dimensions) -> F64 {
  if size == stock { 5 } else { size.board + max(size.board, 1) }
}
