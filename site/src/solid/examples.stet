// For each sign, a carton that has it, held so that it shows.
import ../pattern/panels { Flap }
import ../rules/questions { Sign }
import ../rules/styles { Style }
import ../rules/traits
import ./folding { Pose }
import ./scene { Scene }

// It's none for a sign that's moot, or that needs a diagram because a whole carton hardly shows it.
pub fn example_of(sign: Sign) -> Scene? {
  match sign {
    :box | :no_peg_hole => Scene { style: :reverse_tuck }
    :peaked => Scene { style: :gable }
    :band => Scene { style: :sleeve, tilt: 36 }
    :open_tray | :plain_walls => Scene { style: :roll_end_tray }

    :side_seam => Scene {
      style: :sleeve,
      pose: Pose { body: 2.7 },
      turn: 128,
      marked: [:seam_flap],
    }
    :raised_walls => Scene { style: :four_corner, pose: Pose { base: 0.55 }, tilt: 36 }

    :tucked_top => top_ajar(:reverse_tuck, 2.6, [:lid, :tuck])
    :glued_top => top_ajar(:full_seal, 2.6, [:lid])
    :hooded_top => Scene { style: :six_corner, pose: Pose { top: 1.7 }, marked: [:hood_wall] }

    :tucked_under => bottom_ajar(:straight_tuck)
    :glued_under => bottom_ajar(:full_seal)
    :locked_under => Scene { style: :snap_lock, tilt: -52, marked: [:snap_side, :snap_cover] }
    :solid_under => Scene { style: :four_corner, tilt: -40 }

    :peg_hole => Scene { style: :hang_tab, marked: [:header, :header_lining] }

    :creased_walls => Scene { style: :four_corner, turn: 62, marked: [:creased_wall] }

    :two_tucks => Scene {
      style: :straight_tuck,
      pose: Pose { base: 1.2, top: 1.2 },
      marked: [:tuck],
    }
    :one_tuck => Scene { style: :snap_lock, pose: Pose { top: 1.2 }, marked: [:tuck] }
    :no_tucks => Scene { style: :full_seal }

    :creased_floor => looking_in(:crash_lock, [:crash_major])
    :tongued_floor => looking_in(:snap_lock, [:snap_tongue, :snap_cover])
    :flapped_floor => looking_in(:tuck_and_seal, [:seal_ear])
    :bare_floor => Scene { style: :roll_end_tray, turn: 10, tilt: 70 }

    :glued_corners => Scene { style: :four_corner, turn: 62, tilt: 40, marked: [:glued_tab] }
    :rolled_corners => Scene {
      style: :roll_end_tray,
      pose: Pose { base: 1.3 },
      turn: 35,
      tilt: 42,
      marked: [:loose_tab],
    }
    :folded_corners => Scene { style: :sleeve, turn: -48, tilt: 60, marked: [:seam_flap] }

    :staggered_lids => both_ends_open(:reverse_tuck)
    :aligned_lids => both_ends_open(:straight_tuck)

    :full_flap => peeled(:full_seal, :full_inner)
    :short_flap => peeled(:economy_seal, :short_inner)

    :hangs_loose => spread_out(:straight_tuck, [:lid, :tuck, :dust_flap])
    :falls_apart => spread_out(:snap_lock, [:snap_socket, :snap_side, :snap_cover, :snap_tongue])
    :stays_paired => Scene {
      style: :crash_lock,
      pose: Pose { base: 1.75 },
      tilt: -52,
      marked: [:crash_minor],
    }
    :stays_shut => Scene {
      style: :full_seal,
      pose: Pose { body: 2.7 },
      turn: 128,
      tilt: -35,
      marked: [:lid],
    }

    else => none
  }
}

fn top_ajar(style: Style, top: F64, marked: List<Flap>) -> Scene {
  Scene { style, pose: Pose { top }, turn: 212, marked }
}

fn bottom_ajar(style: Style) -> Scene {
  Scene { style, pose: Pose { base: 2.5 }, turn: 212, tilt: -24, marked: [:lid, :tuck] }
}

fn both_ends_open(style: Style) -> Scene {
  Scene { style, pose: Pose { base: 1.3, top: 1.3 }, turn: 76, tilt: 6, marked: [:lid, :tuck] }
}

fn looking_in(style: Style, marked: List<Flap>) -> Scene {
  Scene { style, pose: Pose { top: 0.0 }, turn: 180, tilt: 88, marked }
}

fn peeled(style: Style, inner: Flap) -> Scene {
  Scene { style, pose: Pose { base: 2.0 }, turn: 205, tilt: -42, marked: [inner] }
}

fn spread_out(style: Style, marked: List<Flap>) -> Scene {
  Scene { style, pose: Pose { body: 0.0, base: 0.0, top: 0.0 }, turn: 0, tilt: 0, marked }
}

test "each drawing is of a style that has the sign" {
  sign = each(Sign.all)
  match example_of(sign) {
    some(scene) => expect traits.sign_of(sign.question, scene.style) == sign
    none => expect sign.is_moot or sign.question is :hinges | :end_edge
  }
}
