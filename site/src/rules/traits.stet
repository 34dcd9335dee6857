// How each style answers each question.
import ./questions { Question, Sign }
import ./styles { Style }

pub table sign_of(question: Question, style: Style) -> Sign {
  :shape      | :gable                                 => :peaked
  :shape      | :sleeve                                => :band
  :shape      | :four_corner or :roll_end_tray         => :open_tray
  :shape      | _                                      => :box

  :body       | :four_corner or :six_corner or :roll_end_tray or :mailer => :raised_walls
  :body       | _                                      => :side_seam

  :top        | :full_seal or :economy_seal            => :glued_top
  :top        | :six_corner                            => :hooded_top
  :top        | :gable or :sleeve or :four_corner or :roll_end_tray => :no_flat_top
  :top        | _                                      => :tucked_top

  :underside  | :reverse_tuck or :straight_tuck or :hang_tab => :tucked_under
  :underside  | :tuck_and_seal or :full_seal or :economy_seal => :glued_under
  :underside  | :snap_lock or :crash_lock or :gable    => :locked_under
  :underside  | :four_corner or :six_corner or :roll_end_tray or :mailer => :solid_under
  :underside  | :sleeve                                => :no_underside

  :hinges     | :reverse_tuck or :hang_tab             => :opposite_walls
  :hinges     | :straight_tuck                         => :same_wall
  :hinges     | _                                      => :no_hinges

  :header     | :hang_tab                              => :peg_hole
  :header     | _                                      => :no_peg_hole

  :walls      | :four_corner or :six_corner            => :creased_walls
  :walls      | _                                      => :plain_walls

  :end_edge   | :tuck_and_seal or :full_seal           => :double_edge
  :end_edge   | :economy_seal                          => :stepped_edge
  :end_edge   | _                                      => :no_glued_edge

  :tucks      | :reverse_tuck or :straight_tuck or :hang_tab => :two_tucks
  :tucks      | :snap_lock or :crash_lock or :tuck_and_seal or :mailer => :one_tuck
  :tucks      | _                                      => :no_tucks

  :floor      | :crash_lock                            => :creased_floor
  :floor      | :snap_lock or :gable                   => :tongued_floor
  :floor      | :reverse_tuck or :straight_tuck or :hang_tab or :tuck_and_seal => :flapped_floor
  :floor      | :four_corner or :six_corner or :roll_end_tray or :mailer => :bare_floor
  :floor      | :full_seal or :economy_seal or :sleeve => :no_floor

  :corners    | :four_corner or :six_corner            => :glued_corners
  :corners    | :roll_end_tray or :mailer              => :rolled_corners
  :corners    | _                                      => :folded_corners

  :profile    | :reverse_tuck or :hang_tab             => :staggered_lids
  :profile    | :straight_tuck                         => :aligned_lids
  :profile    | _                                      => :no_lids

  :inner_flap | :tuck_and_seal or :full_seal           => :full_flap
  :inner_flap | :economy_seal                          => :short_flap
  :inner_flap | _                                      => :no_inner_flap

  :laid_flat  | :reverse_tuck or :straight_tuck or :hang_tab => :hangs_loose
  :laid_flat  | :snap_lock or :gable                   => :falls_apart
  :laid_flat  | :crash_lock                            => :stays_paired
  :laid_flat  | :tuck_and_seal or :full_seal or :economy_seal => :stays_shut
  :laid_flat  | _                                      => :nothing_to_split
}

// No row answers one question with a sign that belongs to another.
claim every question: Question {
  every style: Style { sign_of(question, style).question == question }
}

// Styles that lack a part all answer its question in the same way.
claim every one: Sign {
  every other: Sign {
    if one.is_moot and other.is_moot and one.question == other.question { one == other }
  }
}

pub fn is_tray(style: Style) -> Bool { sign_of(:body, style) == :raised_walls }
