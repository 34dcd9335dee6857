// Shows on the plate's own style where each size is taken.
import ../pattern/outlines { Point, open_paths, point }
import ../rules/styles { Style }
import ../solid/scene { Scene }
import ./carton { Carton }

pub view WhereToMeasure(style: Style) {
  scene = Scene { style, turn: 40 }
  (left, near) = (scene.corner(-1, 1, -1), scene.corner(1, 1, -1))

  <figure class="where">
    <Carton scene={scene} margin={40.0} label="Where to measure Width, Depth and Height">
      <Rule name="Width" from={left} to={near}/>
      <Rule name="Depth" from={near} to={scene.corner(1, 1, 1)}/>
      <Rule name="Height" from={scene.corner(1, 1, 1)} to={scene.corner(1, -1, 1)}/>
    </Carton>
    <p class="footnote">
      "Measure the closed sample from outside. Width is across the front, and Depth is front to back{remark(style)}. "
      "Board is the thickness, at any cut edge that you can reach. Don't tear or unglue anything."
    </p>
  </figure>
}

table remark(style: Style) -> Str {
  :hang_tab                 => ". Height leaves out the header"
  :gable                    => ". Height leaves out the roof"
  :four_corner              => ", along the walls that collapse"
  :six_corner               => ", along the walls that collapse. Both leave out the lid"
  :roll_end_tray or :mailer => ", along the walls that roll"
  else                      => ""
}

// A named line beside an edge. The name reads from `from` to `to`, and lies under it.
view Rule(name: Str, from: Point, to: Point) {
  along = (to - from).normalize_or_zero()
  out = point(-along.y, along.x)
  middle = from.mix(to, 0.5) + out * 30.0

  <path
    class="rule"
    d={open_paths([
      [from + out * 11.0, to + out * 11.0],
      [from + out * 5.0, from + out * 17.0],
      [to + out * 5.0, to + out * 17.0],
    ])}
  />
  <text transform="translate({middle.x} {middle.y}) rotate({along.y.atan2(along.x).to_degrees()})">
    {name}
  </text>
}
