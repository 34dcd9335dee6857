import ../pattern/layout { laid_out }

fn outline_in(style: Style, pose: Pose, panel: Panel) -> List<Spot> {
  folded(style, pose, panel, laid_out(panel).outline)
}

test "every pattern folds up to 140 by 150 by 60, apart from a header or a roof" {
  style = each(Style.all)
  var low = vec3(0.0, 0.0, 0.0), high = vec3(0.0, 0.0, 0.0)
  for spot in panels_of(style).flat_map(panel => outline_in(style, Pose {}, panel)) {
    (low, high) = (low.min(spot), high.max(spot))
  }

  rise = match style {
    :hang_tab => 44.0
    :gable => 82.5
    else => 0.0
  }

  expect (low - vec3(0.0, -rise, 0.0)).length() < 2.0
  expect (high - vec3(140.0, 150.0, 60.0)).length() < 2.0
}

test "a reverse tuck's two tucks end up inside opposite walls" {
  top = outline_in(:reverse_tuck, Pose {}, :flap(:tuck, :main_face, :top))
  bottom = outline_in(:reverse_tuck, Pose {}, :flap(:tuck, :second_face, :bottom))
  expect top.all(spot => 54.0 < spot.z < 60.0 and spot.y < 22.0)
  expect bottom.all(spot => 0.0 < spot.z < 6.0 and spot.y > 128.0)
}

test "folding starts flat, ends closed, and never stands still" {
  style = each(Style.all)
  var shapes = List<List<Spot>>()
  for step in 0..=20 {
    pose = pose_after(style, F64(step) / 20.0)
    shapes.push(panels_of(style).flat_map(panel => outline_in(style, pose, panel)))
  }

  expect shapes[0].all(spot => spot.z == 0.0)
  expect pose_after(style, 1.0) == Pose {}
  for step in 1..=20 { expect shapes[step] != shapes[step - 1] }
}
