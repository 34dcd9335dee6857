// A panel's shape, in millimeters, and what the walls and flaps build theirs from. Here x runs
// along the hinge, and y goes out from it.
import ./dimensions { CartonSize }
import ./outlines { Corner, Outline, at, symmetric, through }

pub data Shape {
  // The cut edge, from one end of the hinge round to the other.
  outline: Outline,
  holes: List<Outline> = [],
  // Holes that this panel needs in the one that it's hinged to.
  slots: List<Outline> = [],
  // Creases other than the hinge.
  creases: List<Outline> = [],
  glue: List<Outline> = [],
}

pub fn plain(width: F64, depth: F64) -> Shape { tapered(width, depth, 0) }

pub fn tapered(width: F64, depth: F64, taper: F64) -> Shape {
  Shape { outline: symmetric(width, [at(0, 0), at(taper, depth)]) }
}

pub fn cut(corners: [Corner]) -> Shape { Shape { outline: through(corners) } }

pub fn mirrored(width: F64, half: [Corner]) -> Shape { Shape { outline: symmetric(width, half) } }

pub fn glued(shape: Shape, patch: Outline) -> Shape { Shape { ..shape, glue: [patch] } }

// The gap that lets one panel pass another. It's never less than a board.
pub fn clearance(carton: CartonSize) -> F64 {
  shortest = min(carton.width, min(carton.depth, carton.height))
  max(carton.board, min(2, shortest / 30))
}

// A flap's usual depth, or ten boards if that's more, as far as there's room.
pub fn practical(usual: F64, room: F64, carton: CartonSize) -> F64 {
  min(max(usual, 10 * carton.board), room).floor()
}

// How far a flap can reach along a wall of this length, without meeting the one from its far end.
pub fn short_of_middle(length: F64, carton: CartonSize) -> F64 { (length - clearance(carton)) / 2 }
