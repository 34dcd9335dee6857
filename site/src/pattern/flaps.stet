// What each flap is hinged to, and which shape it has. The shapes themselves are in flaps/.
import ./dimensions { Dimensions }
import ./flaps/floors
import ./flaps/roofs
import ./flaps/trays
import ./flaps/tubes
import ./panels { Flap }
import ./shapes { Shape }

// For a flap that's hinged to another, that one.
pub table inner_neighbor(flap: Flap) -> Flap? {
  :tuck          => :lid
  :header_lining => :header
  :snap_tongue   => :snap_cover
  :handle        => :roof
  :rim           => :outer_wall
  :inner_wall    => :rim
  else           => none
}

// How far out from the wall a flap's hinge is.
pub fn hinge_distance(flap: Flap, size: Dimensions) -> F64 {
  match flap {
    :tuck => size.as_tube().depth
    :header_lining => tubes.header_depth
    :snap_tongue => size.as_tube().depth / 2
    :handle => roofs.roof_depth(size.as_tube())
    :rim => size.as_tray().height
    :inner_wall => size.as_tray().height + size.details.rim_width
    else => 0
  }
}

pub fn flap_shape(flap: Flap, size: Dimensions) -> Shape {
  match flap {
    :seam_flap => tubes.seam_flap(size.as_tube())
    :lid => tubes.lid(size.as_tube())
    :tuck => tubes.tuck(size.as_tube())
    :dust_flap => tubes.dust_flap(size.as_tube())
    :header => tubes.header(size.as_tube())
    :header_lining => tubes.header_lining(size.as_tube())
    :seal_ear => tubes.seal_ear(size.as_tube())
    :full_inner => tubes.full_inner(size.as_tube())
    :short_inner => tubes.short_inner(size.as_tube())
    :snap_socket => floors.snap_socket(size.as_tube())
    :snap_side => floors.snap_side(size.as_tube())
    :snap_cover => floors.snap_cover(size.as_tube())
    :snap_tongue => floors.snap_tongue(size.as_tube())
    :crash_major => floors.crash_major(size.as_tube())
    :crash_minor => floors.crash_minor(size.as_tube())
    :roof => roofs.roof(size.as_tube())
    :handle => roofs.handle(size.as_tube())
    :gable_end => roofs.gable_end(size.as_tube())
    :creased_wall => trays.creased_wall(size.as_tray())
    :glued_tab => trays.glued_tab(size.as_tray())
    :hood_wall => trays.hood_wall(size.as_tray())
    :hood_tab => trays.hood_tab(size.as_tray())
    :outer_wall => trays.outer_wall(size.as_tray())
    :rim => trays.rim(size.as_tray())
    :inner_wall => trays.inner_wall(size.as_tray())
    :loose_tab => trays.loose_tab(size.as_tray())
    :lid_wing => trays.lid_wing(size.as_tray())
    :front_tuck => trays.front_tuck(size.as_tray())
  }
}
