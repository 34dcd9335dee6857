// Turns a carton, in some pose and seen from some side, into patches to paint.
import vectors { vec3 }
import ../pattern/dimensions { Dimensions, stock }
import ../pattern/layout { laid_out, parent_of }
import ../pattern/outlines { Outline, Point, point }
import ../pattern/panels { Flap, Panel, panels_of }
import ../rules/styles { Style }
import ../rules/traits { is_tray }
import ./facets { Facet, Line, back_to_front, sides_of }
import ./folding { Pose, Spot, folded }

pub data Scene {
  style: Style,
  size: Dimensions = stock,
  pose: Pose = Pose {},
  // How many degrees the eye is to the right of the carton, and above it.
  turn: Int = 32,
  tilt: Int = 24,
  // The flaps to pick out in color.
  marked: List<Flap> = [],
}

pub type Surface = outside | inside | marked

pub data Patch {
  loops: List<Outline>,
  edges: List<Outline>,
  creases: List<Outline>,
  glue: List<Outline>,
  surface: Surface,
  // This is 0 for a patch that faces the lamp, and 1 for one that faces away.
  shade: F64,
}

// The patches from back to front, round the middle of the closed carton.
pub fn Scene.patches(self) -> List<Patch> {
  back_to_front(panels_of(@style).map(panel => @facet(panel))).map(facet => flattened(facet))
}

// Where a corner of the closed carton is drawn. Each of these is 1 or -1.
pub fn Scene.corner(self, right: F64, down: F64, back: F64) -> Point {
  half = stood_up(@style, @centered(vec3(0.0, 0.0, 0.0))).abs()
  @from_eye(half.times(vec3(right, down, back))).xy()
}

fn Scene.facet(self, panel: Panel) -> Facet {
  shape = laid_out(panel, @size)
  children = panels_of(@style).filter(other => parent_of(other) == panel)
  slots = children.flat_map(child => laid_out(child, @size).slots)
  loops = ([shape.outline] + shape.holes + slots).map(outline => @seen(panel, outline))
  axes = @seen(panel, [point(0, 0), point(1, 0), point(0, 1)])
  inward = (axes[1] - axes[0]).cross(axes[2] - axes[0]).normalize_or_zero()
  Facet {
    loops,
    normal: if inward.z < 0.0 { inward } else { inward * -1.0 },
    edges: loops.flat_map(corners => sides_of(corners)),
    creases: shape.creases.map(line => @seen(panel, line)).map(ends => (ends[0], ends[1])),
    glue: shape.glue.map(outline => @seen(panel, outline)),
    shows_inside: inward.z < 0.0,
    is_marked: panel is :flap(flap, _, _) and @marked.has(flap),
  }
}

fn Scene.seen(self, panel: Panel, points: Outline) -> List<Spot> {
  folded(@style, @size, @pose, panel, points)
    .map(spot => @from_eye(stood_up(@style, @centered(spot))))
}

// Every carton is drawn about as large as the stock one, which the hatching and the margins suit.
fn Scene.centered(self, spot: Spot) -> Spot {
  extent = vec3(@size.face_across, @size.face_down, @size.side_across)
  (spot - extent * 0.5) * (stock.face_down / extent.max_abs_component())
}

// A tube stands on its end, and a tray lies on its main face with any lid at the back.
fn stood_up(style: Style, spot: Spot) -> Spot {
  if is_tray(style) { vec3(spot.y, -spot.z, -spot.x) } else { spot }
}

fn Scene.from_eye(self, spot: Spot) -> Spot {
  (turn, tilt) = (F64(@turn).to_radians(), F64(@tilt).to_radians())
  across = spot.x * turn.cos() + spot.z * turn.sin()
  away = spot.z * turn.cos() - spot.x * turn.sin()
  vec3(across, spot.y * tilt.cos() - away * tilt.sin(), away * tilt.cos() + spot.y * tilt.sin())
}

fn flattened(facet: Facet) -> Patch {
  lamp = vec3(-0.45, -0.7, -0.55)
  Patch {
    loops: flat_loops(facet.loops),
    edges: flat_lines(facet.edges),
    creases: flat_lines(facet.creases),
    // Glue goes on the printed side, but a marked flap shows it through the board.
    glue: if facet.is_marked or not facet.shows_inside { flat_loops(facet.glue) } else { [] },
    surface: if facet.is_marked {
      :marked
    } else if facet.shows_inside {
      :inside
    } else {
      :outside
    },
    shade: (1.0 - facet.normal.dot(lamp)) / 2.0,
  }
}

fn flat_loops(loops: [List<Spot>]) -> List<Outline> {
  loops.map(corners => corners.map(spot => spot.xy()))
}

fn flat_lines(lines: [Line]) -> List<Outline> { lines.map(((from, to)) => [from.xy(), to.xy()]) }
