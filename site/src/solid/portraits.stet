// Each style from its most telling side, with the flaps that make it what it is picked out.
import ../pattern/panels { Flap }
import ../rules/styles { Style }
import ./folding { Pose }
import ./scene { Scene }

pub fn portrait_of(style: Style) -> Scene {
  (turn, tilt) = viewpoint(style)
  Scene { style, pose: pose_for(style), turn, tilt, marked: telling_flaps(style) }
}

table viewpoint(style: Style) -> (Int, Int) {
  :reverse_tuck or :straight_tuck => (236, 12)
  :snap_lock or :crash_lock       => (28, -48)
  :tuck_and_seal                  => (216, -18)
  :full_seal or :economy_seal     => (212, 30)
  :four_corner or :roll_end_tray  => (56, 32)
  else                            => (32, 24)
}

table pose_for(style: Style) -> Pose {
  :reverse_tuck or :straight_tuck => Pose { base: 2.35, top: 2.35 }
  :snap_lock                      => Pose { base: 2.3, top: 2.1 }
  :crash_lock                     => Pose { top: 2.1 }
  :tuck_and_seal                  => Pose { base: 2.4, top: 2.1 }
  :full_seal or :economy_seal     => Pose { top: 2.2 }
  :six_corner or :mailer          => Pose { top: 1.35 }
  else                            => Pose {}
}

fn telling_flaps(style: Style) -> List<Flap> {
  match style {
    :reverse_tuck | :straight_tuck => [:lid, :tuck]
    :hang_tab => [:header, :header_lining]
    :snap_lock => [:snap_cover, :snap_tongue]
    :crash_lock => [:crash_major]
    :tuck_and_seal => [:tuck, :full_inner]
    :full_seal => [:full_inner]
    :economy_seal => [:short_inner]
    :gable => [:handle]
    :sleeve => [:seam_flap]
    :four_corner => [:glued_tab]
    :six_corner => [:glued_tab, :hood_tab, :hood_wall]
    :roll_end_tray => [:rim, :inner_wall]
    :mailer => [:lid_wing, :front_tuck]
  }
}
