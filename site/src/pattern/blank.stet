// A pattern as a cutting table needs it, with the panels joined into one piece.
import ../rules/styles { Style }
import ./dimensions { Dimensions }
import ./layout { hinge_line, laid_out, parent_of }
import ./outlines { Outline, Point, bounds, open_path, true_places }
import ./panels { Panel, panels_of }

pub data Blank {
  outline: Outline,
  holes: List<Outline>,
  // Cuts that go in from the outline, and have board on both sides.
  slits: List<Outline>,
  creases: List<Outline>,
  glue: List<Outline>,
}

// Two points that are closer than this differ only by rounding.
const tolerance = 0.000001

pub fn blank_of(style: Style, size: Dimensions) -> Blank {
  panels = panels_of(style)
  shapes = panels.map(panel => laid_out(panel, size))
  hinged = panels.filter(panel => parent_of(panel) is not none)
  (outline, slits) = without_slits(way_round(:wall(:main_face), panels, size))
  Blank {
    outline,
    holes: shapes.flat_map(shape => shape.holes + shape.slots).map(it => without_repeats(it)),
    slits,
    creases: hinged.map(panel => hinge_line(laid_out(panel, size)))
      + shapes.flat_map(shape => copy shape.creases),
    glue: shapes.flat_map(shape => copy shape.glue),
  }
}

// How wide and high it is, overall.
pub fn Blank.extent(self) -> Point {
  (low, high) = bounds(@outline)
  high - low
}

// At her size, the plate and the file both draw these paths, which are in millimeters.
pub fn Blank.cut_paths(self) -> List<Text> {
  loop_paths([@outline] + @holes) + @slits.map(slit => open_path(slit, places: true_places))
}

pub fn Blank.crease_paths(self) -> List<Text> {
  @creases.map(crease => open_path(crease, places: true_places))
}

pub fn Blank.glue_paths(self) -> List<Text> { loop_paths(@glue) }

fn loop_paths(loops: [Outline]) -> List<Text> {
  loops.map(points => open_path(points, places: true_places) + "Z")
}

// Follows a panel's outline, and at each hinge, goes round the panel that's joined on there.
fn way_round(panel: Panel, panels: [Panel], size: Dimensions) -> Outline {
  var corners = laid_out(panel, size).outline
  if parent_of(panel) is none { corners.push(corners[0]) }
  detours = panels.filter(it => parent_of(it) == panel).map(child => way_round(child, panels, size))
  var way: Outline = [corners[0]]
  for index in 1..corners.size {
    (from, to) = (corners[index - 1], corners[index])
    on_this_side = detours
      .filter(it => is_between(from, it[0], to) and is_between(from, it[it.size - 1], to))
      .map(it => if (it[it.size - 1] - it[0]).dot(to - from) > 0 { copy it } else { it.reversed() })
    for detour in on_this_side.sorted_by(it => (it[0] - from).length()) { way.extend(detour) }
    way.push(to)
  }

  without_repeats(way)
}

// The way round goes into each slit and back out of it, which would cut it twice.
fn without_slits(way: [Point]) -> (Outline, List<Outline>) {
  var outline: Outline = [way[0]], slits = List<Outline>()
  for index in 1..way.size - 1 {
    (before, here, after) = (way[index - 1], way[index], way[index + 1])
    if is_between(before, after, here) {
      slits.push([after, here])
    } else if is_between(after, before, here) {
      slits.push([before, here])
    } else {
      outline.push(here)
    }
  }

  (outline, slits)
}

fn without_repeats(points: [Point]) -> Outline {
  var kept = Outline()
  for next in points {
    if kept.last() is some(last) and (next - last).length() < tolerance { continue }
    kept.push(next)
  }

  kept
}

fn is_between(from: Point, middle: Point, to: Point) -> Bool {
  along = (to - from).normalize_or_zero()
  along.cross(middle - from).abs() < tolerance
    and -tolerance < along.dot(middle - from) < (to - from).length() + tolerance
}
