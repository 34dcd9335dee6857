// The answers and the patterns are written down separately, so these check one against the other.
import ../rules/questions { Sign }
import ../rules/traits { sign_of }

fn count(style: Style, wanted: Flap, edges: [Edge] = [:top, :bottom, :left]) -> Int {
  panels_of(style)
    .count(panel => panel is :flap(flap, _, edge) and flap == wanted and edges.has(edge))
}

fn has(style: Style, flap: Flap) -> Bool { count(style, flap) > 0 }

// Whether a carton that's made from the style's pattern would show the sign.
fn would_show(style: Style, sign: Sign) -> Bool? {
  tucks = count(style, :tuck) + count(style, :front_tuck)
  tucks_behind = panels_of(style).has(:flap(:tuck, :second_face, :bottom))
  is_sealed_below = count(style, :seal_ear, edges: [:bottom]) > 0
  match sign {
    :peaked => has(style, :roof)
    :band => panels_of(style) == tube()
    :open_tray => not panels_of(style).has(:wall(:second_face))
    :side_seam | :folded_corners => has(style, :seam_flap)
    :raised_walls | :solid_under | :bare_floor => not has(style, :seam_flap)
    :tucked_top => tucks > 0
    :glued_top => count(style, :seal_ear, edges: [:top]) > 0
    :hooded_top => has(style, :hood_wall)
    :tucked_under | :two_tucks | :hangs_loose => tucks == 2
    :one_tuck => tucks == 1
    :glued_under | :stays_shut => is_sealed_below
    :locked_under => has(style, :snap_tongue) or has(style, :crash_major)
    :peg_hole => has(style, :header)
    :opposite_walls | :staggered_lids => tucks_behind
    :same_wall | :aligned_lids => tucks == 2 and not tucks_behind
    :creased_walls => has(style, :creased_wall)
    :double_edge | :full_flap => has(style, :full_inner)
    :stepped_edge | :short_flap => has(style, :short_inner)
    :creased_floor | :stays_paired => has(style, :crash_major)
    :tongued_floor | :falls_apart => has(style, :snap_tongue)
    // A sealed floor can only be seen through a top that opens.
    :flapped_floor => tucks == 2 or (tucks == 1 and is_sealed_below)
    :glued_corners => has(style, :glued_tab)
    :rolled_corners => has(style, :loose_tab)
    // Each of the rest is what's left over for its question.
    else => none
  }
}

test "each style answers as its pattern would" {
  style = each(Style.all)
  for sign in Sign.all {
    expected = would_show(style, sign) else continue
    expect (sign, sign_of(sign.question, style) == sign) == (sign, expected)
  }
}
