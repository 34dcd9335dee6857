import ../pattern/dimensions { dimensions_for, stock }
import ../pattern/layout { laid_out }
import ../pattern/panels { Edge, Wall }
import ../pattern/outlines { point }
import ../testing/geometry { encloses, hair, is_inside }
import ../testing/sizes { samples_of, sized, sizes_of }
import ./facets { sides_of }

fn outline_in(style: Style, pose: Pose, panel: Panel) -> List<Spot> {
  folded(style, stock, pose, panel, laid_out(panel, stock).outline)
}

// Where the panel is once the carton is shut.
fn made_up(style: Style, size: Dimensions, panel: Panel) -> List<Spot> {
  folded(style, size, Pose {}, panel, laid_out(panel, size).outline)
}

fn box_round(spots: [Spot]) -> (Spot, Spot) {
  var low = spots[0], high = spots[0]
  for spot in spots { (low, high) = (low.min(spot), high.max(spot)) }
  (low, high)
}

// Height leaves out a header or a roof. A hood and the locking tabs have tests of their own.
fn is_measured(style: Style, panel: Panel) -> Bool {
  panel is not :flap(:header | :header_lining | :roof | :handle | :gable_end | :inner_wall, _, _)
    and not (style == :six_corner and tray_phase(panel) == :top)
}

test "at every size, the walls fold up to her measurements, and no flap stands outside them" {
  style = each(Style.all)

  // The model follows the middle of the board, so there's half a board more at each closed end.
  ends = match style {
    :sleeve => vec3(2.0, 0.0, 2.0)
    :four_corner | :roll_end_tray => vec3(2.0, 2.0, 1.0)
    else => vec3(2.0, 2.0, 2.0)
  }

  panels = panels_of(style).filter(panel => is_measured(style, panel))
  for sample in samples_of(style) {
    size = dimensions_for(style, sample)
    (low, high) =
      box_round(panels.filter(it => it is :wall(_)).flat_map(it => made_up(style, size, it)))
    (width, depth, height) = (F64(sample.width), F64(sample.depth), F64(sample.height))
    expected = if is_tray(style) { vec3(depth, width, height) } else { vec3(width, height, depth) }
    expect (high - low + ends * (size.board / 2) - expected).length() < 0.001

    (lowest, highest) = box_round(panels.flat_map(it => made_up(style, size, it)))
    expect (low - lowest).max(highest - high).max_abs_component() < size.board / 2
  }
}

test "every pattern folds up to 140 by 150 by 60, apart from a header or a roof" {
  style = each(Style.all)
  var low = vec3(0.0, 0.0, 0.0), high = vec3(0.0, 0.0, 0.0)
  for spot in panels_of(style).flat_map(panel => outline_in(style, Pose {}, panel)) {
    (low, high) = (low.min(spot), high.max(spot))
  }

  rise = match style {
    :hang_tab => 44.0
    :gable => 82.5
    else => 0.0
  }

  expect (low - vec3(0.0, -rise, 0.0)).length() < 2.0
  expect (high - vec3(140.0, 150.0, 60.0)).length() < 2.0
}

test "a reverse tuck's two tucks end up inside opposite walls" {
  top = outline_in(:reverse_tuck, Pose {}, :flap(:tuck, :main_face, :top))
  bottom = outline_in(:reverse_tuck, Pose {}, :flap(:tuck, :second_face, :bottom))
  expect top.all(spot => 54.0 < spot.z < 60.0 and spot.y < 22.0)
  expect bottom.all(spot => 0.0 < spot.z < 6.0 and spot.y > 128.0)
}

test "folding starts flat, ends closed, and never stands still" {
  style = each(Style.all)
  var shapes = List<List<Spot>>()
  for step in 0..=20 {
    pose = pose_after(style, F64(step) / 20.0)
    shapes.push(panels_of(style).flat_map(panel => outline_in(style, pose, panel)))
  }

  expect shapes[0].all(spot => spot.z == 0.0)
  expect pose_after(style, 1.0) == Pose {}
  for step in 1..=20 { expect shapes[step] != shapes[step - 1] }
}

test "a header's inner peg hole folds down behind the outer one, and is slightly larger" {
  for size in sizes_of(:hang_tab) {
    holes = [Flap.header, :header_lining].map(flap => {
      panel = Panel.flap(flap, :second_face, :top)
      folded(:hang_tab, size, Pose {}, panel, laid_out(panel, size).holes[0]).map(it => it.xy())
    })

    expect encloses(holes[1], holes[0])
    expect holes[1].all(inner => holes[0].any(outer => (inner - outer).length() < 1.5))
  }
}

// A bottom flap, as it's seen from under the shut carton.
fn on_floor(style: Style, size: Dimensions, flap: Flap, wall: Wall) -> Outline {
  made_up(style, size, :flap(flap, wall, :bottom)).map(spot => spot.xz())
}

fn has_corner(outline: Outline, x: F64, y: F64) -> Bool {
  outline.any(corner => (corner - point(x, y)).length() < hair)
}

test "a snap lock's tongue and both of its hooks meet the notch, at half the depth" {
  for size in sizes_of(:snap_lock) {
    middle = size.as_tube().depth / 2
    socket = on_floor(:snap_lock, size, :snap_socket, :second_face)
    [left, right] = socket.filter(it => it.y.is_near(middle, hair)).map(it => it.x).sorted()
      else panic("a notch has two corners")
    tongue = on_floor(:snap_lock, size, :snap_tongue, :main_face)
    expect tongue[0].y.is_near(middle, size.board / 2) and tongue[0].x - left < 2
    expect tongue.all(it => left < it.x < right)
    expect has_corner(on_floor(:snap_lock, size, :snap_cover, :main_face), tongue[0].x, middle)
    expect has_corner(on_floor(:snap_lock, size, :snap_side, :left_side), left, middle)
    expect has_corner(on_floor(:snap_lock, size, :snap_side, :right_side), right, middle)
  }
}

test "at 120 by 60 by 180, the notch and the root of the tongue are 29.8 from their walls" {
  size = sized(:snap_lock, "120", "60", "180", "0.4")
  expect laid_out(:flap(:snap_tongue, :main_face, :bottom), size).outline[0].y
    .is_near(179.6 + 29.8, hair)
  expect has_corner(on_floor(:snap_lock, size, :snap_socket, :second_face), 35.76, 29.8)
}

test "all of a crash lock's glue lands on the minor flap beside it" {
  (face, side) = each((Wall.main_face, Wall.right_side), (Wall.second_face, Wall.left_side))
  for size in sizes_of(:crash_lock) {
    major = Panel.flap(:crash_major, face, :bottom)
    glue = folded(:crash_lock, size, Pose {}, major, laid_out(major, size).glue[0])
    expect encloses(on_floor(:crash_lock, size, :crash_minor, side), glue.map(spot => spot.xz()))
  }
}

test "a gable's handles meet, and their hooks pass through the ears' slots" {
  (face, side) = (each(Wall.main_face, :second_face), each(Wall.left_side, :right_side))
  for size in sizes_of(:gable) {
    handle = made_up(:gable, size, :flap(:handle, face, :top))
    expect handle.all(spot => spot.z.is_near(size.as_tube().depth / 2, size.board))

    // These are the places on the sheet where the handle's edge goes through the ear's plane.
    ear = Panel.flap(:gable_end, side, :top)
    axes = folded(:gable, size, Pose {}, ear, [point(0, 0), point(1, 0), point(0, 1)])
    (across, down) = (axes[1] - axes[0], axes[2] - axes[0])
    crossings = sides_of(handle.map(spot => spot - axes[0])).filter_map(((from, to)) => {
      (start, end) = (from.dot(across.cross(down)), to.dot(across.cross(down)))
      if (start < 0) == (end < 0) { return none }
      spot = from.mix(to, start / (start - end))
      some(point(spot.dot(across), spot.dot(down)))
    })

    shape = laid_out(ear, size)
    expect crossings.count(spot => is_inside(spot, shape.outline)) == 2
    expect crossings.count(spot => is_inside(spot, shape.holes[0])) == 2
  }
}

test "a six-corner lid shuts at her Height, with its three walls outside the tray's" {
  for size in sizes_of(:six_corner) {
    expect made_up(:six_corner, size, :wall(:second_face))
      .all(it => it.z.is_near(size.as_tray().height, hair))
    expect made_up(:six_corner, size, :wall(:hood_front))
      .all(it => it.x > size.as_tray().depth + size.board and it.z > 0)
    expect made_up(:six_corner, size, :flap(:hood_wall, :second_face, :top))
      .all(it => it.y < -size.board)
    expect made_up(:six_corner, size, :flap(:hood_wall, :second_face, :bottom))
      .all(it => it.y > size.as_tray().width + size.board)
  }
}

test "a corner tab's glue lands only on the triangle above the slanting crease" {
  edge = each(Edge.top, :bottom)
  (style, tab, wall) = each(
    (
      Style.four_corner,
      Panel.flap(:glued_tab, :left_side, edge),
      Panel.flap(:creased_wall, :main_face, edge),
    ),
    (
      Style.six_corner,
      Panel.flap(:glued_tab, :right_side, edge),
      Panel.flap(:creased_wall, :main_face, edge),
    ),
    (
      Style.six_corner,
      Panel.flap(:hood_tab, :hood_front, edge),
      Panel.flap(:hood_wall, :second_face, edge),
    ),
  )
  for size in sizes_of(style) {
    glue = folded(style, size, Pose {}, tab, laid_out(tab, size).glue[0]).map(it => it.xz())
    expect laid_out(wall, size).creases.any(crease => {
      triangle = crease + [point(crease[0].x, crease[1].y)]
      encloses(folded(style, size, Pose {}, wall, triangle).map(it => it.xz()), glue)
    })
  }
}

test "each of a rolled wall's locking tabs ends up in its slot" {
  (style, edge) = (each(Style.roll_end_tray, :mailer), each(Edge.top, :bottom))
  for size in sizes_of(style) + [sized(style, "200", "150", "40", "2")] {
    wall = made_up(style, size, :flap(:inner_wall, :main_face, edge))
    tips = wall.filter(spot => spot.z < hair - size.board / 2).map(spot => spot.xy())
    slots = laid_out(:flap(:outer_wall, :main_face, edge), size).slots
    expect tips.size == 4 and slots.size == 2
    expect wall.all(it => 0 < it.x < size.as_tray().depth and it.z < size.as_tray().height + hair)

    // A tab is flush with the underside, unless the board is too thin for that to hold.
    proud = max(0, 1 - size.board)
    expect box_round(wall).0.z.is_near(-size.board / 2 - proud, hair)
    half = point(0, size.board / 2)
    for slot in slots {
      expect tips.count(tip => is_inside(tip - half, slot) and is_inside(tip + half, slot)) == 2
    }
  }
}

test "a corner tab is trapped in the roll, and a mailer's wings and tuck clear that" {
  for size in sizes_of(:mailer) {
    inner = made_up(:mailer, size, :flap(:inner_wall, :main_face, :top))[0].y
    expect inner > 2 * size.board - hair
    expect made_up(:mailer, size, :flap(:loose_tab, :left_side, :top)).all(it => 0 < it.y < inner)
    clear = inner + size.board
    for panel in panels_of(:mailer) {
      if panel is not :flap(_, :second_face, _) { continue }
      expect made_up(:mailer, size, panel).all(it => clear < it.y < size.as_tray().width - clear)
    }
  }
}
