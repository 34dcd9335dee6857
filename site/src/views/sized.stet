// The flat pattern at her sample's size, with its dimension lines.
import ../pattern/blank { Blank }
import ../pattern/dimensions { Dimensions }
import ../pattern/outlines { Point, bounds, closed_paths, open_paths, point, true_places, view_box }

// Every blank is scaled to fit this, so that the lettering and the hatching keep their size.
const frame = point(390, 280)

const line_offset = 11.0
const figure_offset = 14.0

pub fn scale_for(blank: Blank) -> F64 { 1 / blank.extent().over(frame).max_abs_component() }

// Any children are drawn over the pattern, at its scale.
pub view SizedPattern(blank: Blank, size: Dimensions, label: Str, children: view()) {
  scale = scale_for(blank)
  (low, high) = bounds(blank.outline.map(it => it * scale))
  (face, side, foot) = (size.face_across * scale, size.side_across * scale, size.face_down * scale)

  <svg
    class="flat sized"
    viewBox={view_box([low - point(0, 32), high + point(32, 32)], 6.0)}
    role="img"
    aria-label="{label}, {figure(size.face_across)} by {figure(size.side_across)} by {figure(size.face_down)} mm from crease to crease"
  >
    // Each has an edge of the blank to itself, so that they're apart however thin the walls are.
    <DimensionLine
      from={point(0, foot)}
      to={point(face, foot)}
      out={point(0, high.y - foot + line_offset)}
      length={size.face_across}
    />
    <DimensionLine
      from={point(-side, 0)}
      to={point(0, 0)}
      out={point(0, low.y - line_offset)}
      length={size.side_across}
    />
    <DimensionLine
      from={point(high.x, 0)}
      to={point(high.x, foot)}
      out={point(line_offset, 0)}
      length={size.face_down}
    />
    <g class="blank" transform="scale({scale})">
      <path class="cut" d={blank.cut_paths().join("")}/>
      <path class="crease" d={blank.crease_paths().join("")}/>
    </g>
    <path
      class="glue"
      fill="url(#glue)"
      d={closed_paths(blank.glue.map(patch => patch.map(it => it * scale)))}
    />
    children()
  </svg>
}

fn figure(length: F64) -> F64 { length.round_to(true_places) }

// It measures between two corners of a wall, and lies `out` from them, clear of the blank.
view DimensionLine(from: Point, to: Point, out: Point, length: F64) {
  away = out.normalize_or_zero()
  (start, end, tick) = (from + out, to + out, point(3, -3))
  middle = start.mix(end, 0.5) + away * figure_offset

  <g class="dimension">
    <path class="extension" d={open_paths([[from, start + away * 4.0], [to, end + away * 4.0]])}/>
    <path d={open_paths([[start, end], [start - tick, start + tick], [end - tick, end + tick]])}/>
    <text transform="translate({middle.x} {middle.y}) rotate({-90 * away.x})">
      "{figure(length)}"
    </text>
  </g>
}
