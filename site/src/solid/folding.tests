import ../pattern/dimensions { dimensions_for, samples_of }
import ../pattern/layout { laid_out, redrawn }
import ../pattern/outlines { encloses }

fn outline_in(style: Style, pose: Pose, panel: Panel) -> List<Spot> {
  folded(style, stock, pose, panel, laid_out(panel, stock).outline)
}

// Where the panel is once the carton is shut.
fn made_up(style: Style, size: Dimensions, panel: Panel) -> List<Spot> {
  folded(style, size, Pose {}, panel, laid_out(panel, size).outline)
}

fn box_round(spots: [Spot]) -> (Spot, Spot) {
  var low = spots[0], high = spots[0]
  for spot in spots { (low, high) = (low.min(spot), high.max(spot)) }
  (low, high)
}

table is_measured(panel: Panel) -> Bool {
  :flap(:header, _, _) or :flap(:header_lining, _, _) => false
  else => true
}

test "at every size, the walls fold up to her measurements, and no flap stands outside them" {
  style = each(redrawn)

  // The model follows the middle of the board, so there's half a board more at each closed end.
  ends = match style {
    :sleeve => vec3(2.0, 0.0, 2.0)
    :four_corner | :roll_end_tray => vec3(2.0, 2.0, 1.0)
    else => vec3(2.0, 2.0, 2.0)
  }

  panels = panels_of(style).filter(panel => is_measured(panel))
  for sample in samples_of(style) {
    size = dimensions_for(style, sample)
    (low, high) =
      box_round(panels.filter(it => it is :wall(_)).flat_map(it => made_up(style, size, it)))
    (width, depth, height) = (F64(sample.width), F64(sample.depth), F64(sample.height))
    expected = if is_tray(style) { vec3(depth, width, height) } else { vec3(width, height, depth) }
    expect (high - low + ends * (size.board / 2) - expected).length() < 0.001

    (lowest, highest) = box_round(panels.flat_map(it => made_up(style, size, it)))
    expect (low - lowest).max(highest - high).max_abs_component() < size.board / 2
  }
}

test "every pattern folds up to 140 by 150 by 60, apart from a header or a roof" {
  style = each(Style.all)
  var low = vec3(0.0, 0.0, 0.0), high = vec3(0.0, 0.0, 0.0)
  for spot in panels_of(style).flat_map(panel => outline_in(style, Pose {}, panel)) {
    (low, high) = (low.min(spot), high.max(spot))
  }

  rise = match style {
    :hang_tab => 44.0
    :gable => 82.5
    else => 0.0
  }

  expect (low - vec3(0.0, -rise, 0.0)).length() < 2.0
  expect (high - vec3(140.0, 150.0, 60.0)).length() < 2.0
}

test "a reverse tuck's two tucks end up inside opposite walls" {
  top = outline_in(:reverse_tuck, Pose {}, :flap(:tuck, :main_face, :top))
  bottom = outline_in(:reverse_tuck, Pose {}, :flap(:tuck, :second_face, :bottom))
  expect top.all(spot => 54.0 < spot.z < 60.0 and spot.y < 22.0)
  expect bottom.all(spot => 0.0 < spot.z < 6.0 and spot.y > 128.0)
}

test "folding starts flat, ends closed, and never stands still" {
  style = each(Style.all)
  var shapes = List<List<Spot>>()
  for step in 0..=20 {
    pose = pose_after(style, F64(step) / 20.0)
    shapes.push(panels_of(style).flat_map(panel => outline_in(style, pose, panel)))
  }

  expect shapes[0].all(spot => spot.z == 0.0)
  expect pose_after(style, 1.0) == Pose {}
  for step in 1..=20 { expect shapes[step] != shapes[step - 1] }
}

test "a header's inner peg hole folds down behind the outer one, and is slightly larger" {
  for sample in samples_of(:hang_tab) {
    size = dimensions_for(:hang_tab, sample)
    holes = [Flap.header, :header_lining].map(flap => {
      panel = Panel.flap(flap, :second_face, :top)
      folded(:hang_tab, size, Pose {}, panel, laid_out(panel, size).holes[0]).map(it => it.xy())
    })

    expect encloses(holes[1], holes[0])
    expect holes[1].all(inner => holes[0].any(outer => (inner - outer).length() < 1.5))
  }
}
