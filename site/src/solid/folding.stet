// Folds a flat pattern into a carton. The sheet lies printed side up at z = 0, and folds away
// from the reader, toward greater z.
import vectors { Vec3, vec3 }
import ../pattern/dimensions { CartonSize, Dimensions }
import ../pattern/flaps/roofs { roof_depth, roof_taper }
import ../pattern/layout { hinge_of, parent_of }
import ../pattern/outlines { Outline }
import ../pattern/panels { Flap, Panel, panels_of }
import ../rules/styles { Style }
import ../rules/traits { is_tray }

pub type Spot = Vec3<F64>

// A carton is made up in three phases, each of three moves.
type Phase = body | base | top

const moves_per_phase = 3

// How many moves of each phase have been made. A fraction is a move that's under way.
pub data Pose { body: F64 = 3.0, base: F64 = 3.0, top: F64 = 3.0 }

// `layer` is how many layers of board lie outside a panel once it's folded. It's negative for a
// panel that closes outside the walls.
data Fold { degrees: Int, layer: Int, move: Int }

fn fold(move: Int, degrees: Int = 90, layer: Int = 0) -> Fold { Fold { degrees, layer, move } }

table fold_of(panel: Panel) -> Fold {
  :wall(:main_face)   => fold(0, degrees: 0)
  :wall(:left_side)   => fold(0)
  :wall(:second_face) => fold(1)
  :wall(:right_side)  => fold(2)
  :wall(:hood_front)  => fold(0, layer: -1)
  :flap(flap, _, _)   => flap_fold(flap)
}

table flap_fold(flap: Flap) -> Fold {
  :seam_flap or :glued_tab                  => fold(0, layer: 1)
  :dust_flap or :seal_ear or :snap_socket   => fold(0, layer: 2)
  :full_inner or :short_inner or :snap_side => fold(1, layer: 1)
  :lid or :snap_cover or :inner_wall        => fold(2)
  // A tuck is bent past square, so that it clears the wall as its lid comes down.
  :tuck                                     => fold(1, degrees: 100, layer: 2)
  :front_tuck                               => fold(0, degrees: 100, layer: 2)
  :header                                   => fold(0, degrees: 0)
  :header_lining                            => fold(0, degrees: 180, layer: -1)
  :snap_tongue                              => fold(2, degrees: 8, layer: 3)
  // These two slope inward, so that each one's tip hooks behind the other.
  :crash_major                              => fold(0, degrees: 92, layer: 1)
  :crash_minor or :rim                      => fold(1)
  // These three get their angles from `angle_of`.
  :handle                                   => fold(0)
  :roof                                     => fold(1)
  :gable_end                                => fold(2)
  :creased_wall or :outer_wall              => fold(0)
  :hood_wall                                => fold(0, layer: -2)
  :hood_tab                                 => fold(0, layer: -1)
  :loose_tab                                => fold(0, layer: 3)
  // A wing gets its inset from `inset_of`.
  :lid_wing                                 => fold(0)
}

// In radians. A roof leans in until its two handles meet, and its ears until they rest on it.
fn angle_of(panel: Panel, size: Dimensions) -> F64 {
  match panel {
    :flap(:roof, _, _) => roof_lean(size.as_tube())
    :flap(:handle, _, _) => -roof_lean(size.as_tube())
    :flap(:gable_end, _, _) => {
      tube = size.as_tube()
      rise = roof_depth(tube) * roof_lean(tube).cos()
      (roof_taper(tube) - size.details.layer_spacing).atan2(rise)
    }
    else => F64(fold_of(panel).degrees).to_radians()
  }
}

fn roof_lean(tube: CartonSize) -> F64 {
  ((tube.depth / 2 - tube.details.layer_spacing) / roof_depth(tube)).asin()
}

fn phase_of(style: Style, panel: Panel) -> Phase {
  if is_tray(style) { tray_phase(panel) } else { tube_phase(panel) }
}

table tube_phase(panel: Panel) -> Phase {
  :flap(_, _, :top)    => :top
  :flap(_, _, :bottom) => :base
  else                 => :body
}

table tray_phase(panel: Panel) -> Phase {
  :wall(:second_face) or :flap(_, :second_face, _) => :top
  :wall(:hood_front) or :flap(_, :hood_front, _) => :top
  :flap(_, :main_face, _) => :base
  else                    => :body
}

// The pose when this share of the folding is done. Moves that the style doesn't need take no time.
pub fn pose_after(style: Style, share: F64) -> Pose {
  numbers = panels_of(style)
    .map(panel => Int(phase_of(style, panel)) * moves_per_phase + fold_of(panel).move)
  moves = Set.of(numbers).keys().sorted()
  done = share * F64(moves.size)
  current = moves.get(done.floor().to_int_clamped()) else return Pose {}
  made = F64(current) + done - done.floor()
  Pose { body: made, base: made - F64(moves_per_phase), top: made - F64(2 * moves_per_phase) }
}

fn Pose.progress(self, style: Style, panel: Panel) -> F64 {
  made = match phase_of(style, panel) {
    :body => @body
    :base => @base
    :top => @top
  }

  (made - F64(fold_of(panel).move)).clamp(0.0, 1.0)
}

// Where these points of a panel end up. They turn on its hinge, then on its parent's, and so on.
pub fn folded(
  style: Style,
  size: Dimensions,
  pose: Pose,
  panel: Panel,
  points: Outline,
) -> List<Spot> {
  var spots = points.map(it => vec3(it.x, it.y, 0.0))
  var turning = panel
  while parent_of(turning) is some(parent) {
    spots = turned(spots, turning, size, pose.progress(style, turning))
    turning = parent
  }

  spots
}

// How far a folded panel is drawn inside the place where its hinge would put it.
fn inset_of(panel: Panel, size: Dimensions) -> F64 {
  if panel is :flap(:lid_wing, _, _) { return size.details.wing_inset }
  F64(fold_of(panel).layer) * size.details.layer_spacing
}

fn turned(spots: [Spot], panel: Panel, size: Dimensions, progress: F64) -> List<Spot> {
  hinge = hinge_of(panel, size)
  angle = angle_of(panel, size) * progress
  inset = inset_of(panel, size) * progress
  (cosine, sine) = (angle.cos(), angle.sin())
  spots.map(spot => {
    out = (spot.xy() - hinge.origin).dot(hinge.outward)
    depth = spot.z + inset
    shift = out * cosine - depth * sine - out
    Vec3.of(spot.xy() + hinge.outward * shift, out * sine + depth * cosine)
  })
}
