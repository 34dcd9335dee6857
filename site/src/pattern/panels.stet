// The panels that each style is cut from.
//
// Every pattern is laid out round the same row of walls, so that one can be drawn over another.
// A tube's front is a tray's base, and its back is that tray's lid.
import ../rules/styles { Style }

// The row, from left to right.
pub type Wall = hood_front | second_face | left_side | main_face | right_side

pub type Edge = top | bottom | left

pub type Flap =
  | seam_flap
  | lid
  | tuck
  | dust_flap
  | header
  | header_lining
  | snap_socket
  | snap_side
  | snap_cover
  | snap_tongue
  | crash_major
  | crash_minor
  | seal_ear
  | full_inner
  | short_inner
  | roof
  | handle
  | gable_end
  | creased_wall
  | glued_tab
  | hood_wall
  | hood_tab
  | outer_wall
  | rim
  | inner_wall
  | loose_tab
  | lid_wing
  | front_tuck

// A flap is told by the edge of the wall that it grows from, even if other flaps come between.
pub type Panel = wall(Wall) | flap(Flap, Wall, Edge)

pub fn panels_of(style: Style) -> List<Panel> {
  match style {
    :reverse_tuck => tube() + tuck_end(:main_face, :top) + tuck_end(:second_face, :bottom)
    :straight_tuck => tube() + tuck_end(:main_face, :top) + tuck_end(:main_face, :bottom)
    :hang_tab => tube() + tuck_end(:main_face, :top) + tuck_end(:second_face, :bottom) + header()
    :snap_lock => tube() + tuck_end(:main_face, :top) + snap_lock_bottom()
    :crash_lock => tube() + tuck_end(:main_face, :top) + crash_lock_bottom()
    :tuck_and_seal => tube() + tuck_end(:main_face, :top) + seal_end(:full_inner, :bottom)
    :full_seal => tube() + seal_end(:full_inner, :top) + seal_end(:full_inner, :bottom)
    :economy_seal => tube() + seal_end(:short_inner, :top) + seal_end(:short_inner, :bottom)
    :gable => tube() + gable_top() + snap_lock_bottom()
    :sleeve => tube()
    :four_corner => glued_tray()
    :six_corner => glued_tray() + hood()
    :roll_end_tray => rolled_tray()
    :mailer => rolled_tray() + tuck_top()
  }
}

fn middle_walls() -> List<Panel> { [:wall(:main_face), :wall(:left_side), :wall(:right_side)] }

fn on_sides(flap: Flap, edge: Edge) -> List<Panel> {
  [:flap(flap, :left_side, edge), :flap(flap, :right_side, edge)]
}

fn on_faces(flap: Flap, edge: Edge) -> List<Panel> {
  [:flap(flap, :main_face, edge), :flap(flap, :second_face, edge)]
}

fn at_both_ends(flap: Flap, wall: Wall) -> List<Panel> {
  [:flap(flap, wall, :top), :flap(flap, wall, :bottom)]
}

fn tube() -> List<Panel> {
  middle_walls() + [:wall(:second_face), :flap(:seam_flap, :second_face, :left)]
}

fn tuck_end(face: Wall, edge: Edge) -> List<Panel> {
  on_sides(:dust_flap, edge) + [:flap(:lid, face, edge), :flap(:tuck, face, edge)]
}

fn seal_end(inner: Flap, edge: Edge) -> List<Panel> {
  on_sides(:seal_ear, edge) + [:flap(inner, :second_face, edge), :flap(:lid, :main_face, edge)]
}

fn header() -> List<Panel> {
  [:flap(:header, :second_face, :top), :flap(:header_lining, :second_face, :top)]
}

fn snap_lock_bottom() -> List<Panel> {
  on_sides(:snap_side, :bottom) + [
    :flap(:snap_socket, :second_face, :bottom),
    :flap(:snap_cover, :main_face, :bottom),
    :flap(:snap_tongue, :main_face, :bottom),
  ]
}

fn crash_lock_bottom() -> List<Panel> {
  on_faces(:crash_major, :bottom) + on_sides(:crash_minor, :bottom)
}

fn gable_top() -> List<Panel> {
  on_faces(:roof, :top) + on_faces(:handle, :top) + on_sides(:gable_end, :top)
}

fn tray(end_wall: Flap, tab: Flap) -> List<Panel> {
  middle_walls() + at_both_ends(end_wall, :main_face) + on_sides(tab, :top) + on_sides(tab, :bottom)
}

fn glued_tray() -> List<Panel> { tray(:creased_wall, :glued_tab) }

fn rolled_tray() -> List<Panel> {
  tray(:outer_wall, :loose_tab)
    + at_both_ends(:rim, :main_face)
    + at_both_ends(:inner_wall, :main_face)
}

fn hood() -> List<Panel> {
  walls: List<Panel> = [:wall(:second_face), :wall(:hood_front)]
  walls + at_both_ends(:hood_wall, :second_face) + at_both_ends(:hood_tab, :hood_front)
}

fn tuck_top() -> List<Panel> {
  lid: List<Panel> = [:wall(:second_face), :flap(:front_tuck, :second_face, :left)]
  lid + at_both_ends(:lid_wing, :second_face)
}
