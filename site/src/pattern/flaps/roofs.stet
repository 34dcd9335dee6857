// A gable carrier's roof, handles and ears.
import ../dimensions { CartonSize }
import ../outlines { at, rectangle }
import ../shapes { Shape, clearance, mirrored, tapered }

pub fn roof_depth(tube: CartonSize) -> F64 { tube.depth * 5 / 6 }

// How far the ridge stops short of each side. It leaves room for the hand hole and the hooks.
pub fn roof_taper(tube: CartonSize) -> F64 {
  min(tube.depth * 13 / 60, (tube.width - tube.details.hand_hole.x) / 2 - 25)
}

pub fn roof(tube: CartonSize) -> Shape { tapered(tube.width, roof_depth(tube), roof_taper(tube)) }

pub fn handle(tube: CartonSize) -> Shape {
  (end, hole) = (roof_taper(tube), tube.details.hand_hole)
  hole_left = (tube.width - hole.x) / 2
  Shape {
    ..mirrored(tube.width, [
      at(end, 0),
      at(max(0, end - 8), 15, radius: min(6, end)),
      at(end + 9, 15),
      at(end + 13, 9),
      at(min(end + 21, hole_left - 12), 26 + hole.y, radius: 12),
    ]),
    holes: [rectangle(hole_left, 12, hole_left + hole.x, 12 + hole.y, radius: hole.y / 2)],
  }
}

// It leans on the end of the roof, and its slot starts just below the ridge, to take both hooks.
pub fn gable_end(tube: CartonSize) -> Shape {
  middle = tube.depth / 2
  rise = (roof_depth(tube).powi(2) - (middle - tube.board / 2).powi(2)).sqrt()
  ridge = rise.hypot(roof_taper(tube)).round()
  half_slot = max(clearance(tube), 1.25 * tube.board)
  half_tip = min(max(8, 4 * half_slot), 0.7 * middle)
  Shape {
    ..mirrored(tube.depth, [at(0, 0), at(middle - half_tip, ridge + 30, radius: half_tip)]),
    holes: [rectangle(middle - half_slot, ridge - 2, middle + half_slot, ridge + 18)],
  }
}
