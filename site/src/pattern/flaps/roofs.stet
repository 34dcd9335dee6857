// A gable carrier's roof, handles and ears.
import ../dimensions { Dimensions }
import ../outlines { at, rectangle }
import ../shapes { Shape, clearance, mirrored, tapered }

pub fn roof_depth(size: Dimensions) -> F64 { size.side_width * 5 / 6 }

// How far the ridge stops short of each side. It leaves room for the hand hole and the hooks.
pub fn roof_taper(size: Dimensions) -> F64 {
  min(size.side_width * 13 / 60, (size.face_width - size.details.hand_hole.x) / 2 - 25)
}

pub fn roof(size: Dimensions) -> Shape {
  tapered(size.face_width, roof_depth(size), roof_taper(size))
}

pub fn handle(size: Dimensions) -> Shape {
  (end, hole) = (roof_taper(size), size.details.hand_hole)
  hole_left = (size.face_width - hole.x) / 2
  Shape {
    ..mirrored(size.face_width, [
      at(end, 0),
      at(max(0, end - 8), 15, radius: min(6, end)),
      at(end + 9, 15),
      at(end + 13, 9),
      at(min(end + 21, hole_left - 12), 26 + hole.y, radius: 12),
    ]),
    holes: [rectangle(hole_left, 12, hole_left + hole.x, 12 + hole.y, radius: hole.y / 2)],
  }
}

// It leans on the end of the roof, and its slot starts just below the ridge, to take both hooks.
pub fn gable_end(size: Dimensions) -> Shape {
  middle = size.side_width / 2
  rise = (roof_depth(size).powi(2) - (middle - size.board / 2).powi(2)).sqrt()
  ridge = rise.hypot(roof_taper(size)).round()
  half_slot = max(clearance(size), 1.25 * size.board)
  half_tip = min(max(8, 4 * half_slot), 0.7 * middle)
  Shape {
    ..mirrored(size.side_width, [at(0, 0), at(middle - half_tip, ridge + 30, radius: half_tip)]),
    holes: [rectangle(middle - half_slot, ridge - 2, middle + half_slot, ridge + 18)],
  }
}
