// What each flap is hinged to, and which shape it has. The shapes themselves are in flaps/.
import ./dimensions { Dimensions }
import ./flaps/floors
import ./flaps/roofs
import ./flaps/trays
import ./flaps/tubes
import ./panels { Flap }
import ./shapes { Shape }

// For a flap that's hinged to another, that one.
pub table inner_neighbor(flap: Flap) -> Flap? {
  :tuck          => :lid
  :header_lining => :header
  :snap_tongue   => :snap_cover
  :handle        => :roof
  :rim           => :outer_wall
  :inner_wall    => :rim
  else           => none
}

// How far out from the wall a flap's hinge is.
pub fn hinge_distance(flap: Flap, size: Dimensions) -> F64 {
  match flap {
    :tuck | :rim => size.side_width
    :header_lining => tubes.header_depth
    :snap_tongue => size.side_width / 2
    :handle => roofs.roof_depth(size)
    :inner_wall => size.side_width + size.details.rim_width
    else => 0
  }
}

pub fn flap_shape(flap: Flap, size: Dimensions) -> Shape {
  match flap {
    :seam_flap => tubes.seam_flap(size)
    :lid => tubes.lid(size)
    :tuck => tubes.tuck(size)
    :dust_flap => tubes.dust_flap(size)
    :header => tubes.header(size)
    :header_lining => tubes.header_lining(size)
    :seal_ear => tubes.seal_ear(size)
    :full_inner => tubes.full_inner(size)
    :short_inner => tubes.short_inner(size)
    :snap_socket => floors.snap_socket(size)
    :snap_side => floors.snap_side(size)
    :snap_cover => floors.snap_cover(size)
    :snap_tongue => floors.snap_tongue(size)
    :crash_major => floors.crash_major(size)
    :crash_minor => floors.crash_minor(size)
    :roof => roofs.roof(size)
    :handle => roofs.handle(size)
    :gable_end => roofs.gable_end(size)
    :creased_wall => trays.creased_wall(size)
    :glued_tab => trays.glued_tab(size)
    :hood_wall => trays.hood_wall(size)
    :hood_tab => trays.hood_tab(size)
    :outer_wall => trays.outer_wall(size)
    :rim => trays.rim(size)
    :inner_wall => trays.inner_wall(size)
    :loose_tab => trays.loose_tab(size)
    :lid_wing => trays.lid_wing(size)
    :front_tuck => trays.front_tuck(size)
  }
}
