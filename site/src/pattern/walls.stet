// The row of walls that every pattern is laid out round, and the shape of each.
import ./dimensions { Dimensions }
import ./flaps/trays { hood_height, lid_depth }
import ./outlines { Corner, at }
import ./panels { Wall }
import ./shapes { Shape, mirrored, plain }

// A wall's left edge, and how far it goes across the sheet.
pub fn span(wall: Wall, size: Dimensions) -> (F64, F64) {
  (face, side) = (size.face_across, size.side_across)
  match wall {
    :hood_front => {
      hood = hood_height(size.as_tray())
      (-side - second_face_across(size) - hood, hood)
    }
    :second_face => {
      back = second_face_across(size)
      (-side - back, back)
    }
    :left_side => (-side, side)
    :main_face => (0, face)
    :right_side => (face, side)
  }
}

// It's a tray's lid, or a tube's back, which is like a lid with no overhang.
fn second_face_across(size: Dimensions) -> F64 { lid_depth(size.as_tray()) }

pub fn wall_shape(wall: Wall, size: Dimensions) -> Shape {
  (_, across) = span(wall, size)
  end = -size.details.lid_overhang
  match wall {
    :hood_front => mirrored(size.face_down, [at(end, 0), at(end, across)])
    :second_face => {
      // A lid that overhangs is only hinged where it touches the wall beside it.
      half: List<Corner> = [at(end, 0), at(end, across)]
      mirrored(size.face_down, if end < 0 { [at(0, 0)] + half } else { half })
    }
    else => plain(size.face_down, across)
  }
}
