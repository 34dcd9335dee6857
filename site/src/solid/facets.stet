// Flat pieces of board in space, and the order to paint them in. The eye is far off, at low z.
import ./folding { Spot }

pub type Line = (Spot, Spot)

pub data Facet {
  // The outline, and then any holes in it.
  loops: List<List<Spot>>,
  // This is square to the board, on the side that the eye sees.
  normal: Spot,
  edges: List<Line> = [],
  creases: List<Line> = [],
  glue: List<List<Spot>> = [],
  shows_inside: Bool = false,
  is_marked: Bool = false,
}

data Plane { origin: Spot, normal: Spot }

// A sliver isn't cut off, since the rest of its facet would then be painted over half its edge.
fn is_sliver(part: F64, rest: F64) -> Bool { part <= 0.001 + rest / 100.0 }

// No order of whole panels would do, since flaps interlock. So each facet's plane in turn divides
// the rest into those behind it and those in front, and cuts any that crosses it.
pub fn back_to_front(facets: [Facet]) -> List<Facet> {
  divider = facets.first() else return []
  near = Plane { origin: divider.loops[0][0], normal: divider.normal }
  far = Plane { ..near, normal: near.normal * -1.0 }
  var behind = List<Facet>(), in_front = List<Facet>()
  for facet in facets[1..] {
    (forward, backward) = (near.reach(facet), far.reach(facet))
    if is_sliver(backward, forward) {
      in_front.push(facet)
    } else if is_sliver(forward, backward) {
      behind.push(facet)
    } else {
      in_front.push(near.clip(facet))
      behind.push(far.clip(facet))
    }
  }

  back_to_front(behind) + [divider] + back_to_front(in_front)
}

fn Plane.height(self, spot: Spot) -> F64 { (spot - @origin).dot(@normal) }

// How far the facet stands out from the plane, on the side which the normal points to.
fn Plane.reach(self, facet: Facet) -> F64 {
  var farthest = 0.0
  for spot in facet.loops[0] { farthest = max(farthest, @height(spot)) }
  farthest
}

// The part of the facet that's on the side which the normal points to.
fn Plane.clip(self, facet: Facet) -> Facet {
  Facet {
    ..facet,
    loops: facet.loops.filter_map(corners => @clip_loop(corners)),
    edges: facet.edges.filter_map(line => @clip_line(line)),
    creases: facet.creases.filter_map(line => @clip_line(line)),
    glue: facet.glue.filter_map(corners => @clip_loop(corners)),
  }
}

fn Plane.clip_line(self, line: Line) -> Line? {
  (from, to) = line
  (start, end) = (@height(from), @height(to))
  if start >= 0.0 and end >= 0.0 { return line }
  if start < 0.0 and end < 0.0 { return none }
  crossing = from.mix(to, start / (start - end))
  if start >= 0.0 { (from, crossing) } else { (crossing, to) }
}

fn Plane.clip_loop(self, corners: [Spot]) -> List<Spot>? {
  var kept = List<Spot>()
  for (from, to) in sides_of(corners).filter_map(side => @clip_line(side)) {
    if kept.last() != from { kept.push(from) }
    kept.push(to)
  }

  if kept.is_empty() { none } else { kept }
}

pub fn sides_of(corners: [Spot]) -> List<Line> {
  List.filled_by(corners.size, index => (corners[index], corners[(index + 1) % corners.size]))
}
