// Draws flat patterns at stock size, in ink and pencil. sized.stet draws one at her size.
import ../pattern/dimensions { stock }
import ../pattern/layout { hinge_line, laid_out, parent_of }
import ../pattern/outlines { closed_paths, open_path, open_paths, view_box }
import ../pattern/panels { Panel }
import ../pattern/sketch { Sketch }

// The textures that every flat pattern refers to. Draw this once.
pub view Textures() {
  <svg class="textures" aria-hidden="true">
    <pattern
      id="glue"
      width="4"
      height="4"
      patternUnits="userSpaceOnUse"
      patternTransform="rotate(45)"
    >
      <path d="M2 0V4" stroke="#29221a" stroke-width="0.8"/>
    </pattern>
    <filter id="graphite">
      <feTurbulence type="fractalNoise" baseFrequency="0.9"/>
      <feComponentTransfer><feFuncA type="linear" slope="1.8"/></feComponentTransfer>
      <feComposite in="SourceGraphic" operator="in"/>
    </filter>
  </svg>
}

// Any children are drawn over the pattern, in its coordinates.
pub view FlatPattern(sketch: Sketch, label: Str, tinted: [Panel] = [], children: view()) {
  live extent = (sketch.inked + sketch.penciled).flat_map(panel => laid_out(panel, stock).outline)

  <svg class="flat" viewBox={view_box(@extent, 6.0)} role="img" aria-label={label}>
    <g class="pencil" filter="url(#graphite)">
      for panel in sketch.penciled key panel { <Piece panel={panel}/> }
    </g>
    <g class="ink">
      for panel in sketch.inked key panel { <Piece panel={panel} is_tinted={tinted.has(panel)}/> }
      for panel in sketch.inked if parent_of(panel) is not none key panel { <Fold panel={panel}/> }
    </g>
    // An inked panel's edge isn't known to be a cut while a penciled one may be hinged there.
    // Nor is it known to be whole, while that one may need slots in it.
    <g class="pencil">
      for panel in sketch.penciled key panel {
        if parent_of(panel) is some(parent) and sketch.inked.has(parent) {
          <Fold panel={panel}/>
          <Slots panel={panel}/>
        }
      }
    </g>
    children()
  </svg>
}

pub view Tracing(pieces: [Panel]) {
  <g class="traced">
    for panel in pieces key panel { <Piece panel={panel}/> }
  </g>
}

view Piece(panel: Panel, is_tinted: Bool = false) {
  live shape = laid_out(panel, stock)

  <path
    class="cut"
    class.tinted={is_tinted}
    pathLength="1"
    d={closed_paths([@shape.outline] + @shape.holes + @shape.slots)}
  />
  if not @shape.creases.is_empty() { <path class="crease" d={open_paths(@shape.creases)}/> }
  if not @shape.glue.is_empty() {
    <path class="glue" fill="url(#glue)" d={closed_paths(@shape.glue)}/>
  }
}

// Two panels each have a solid edge where they meet, so that's painted out under the crease.
view Fold(panel: Panel) {
  live line = open_path(hinge_line(laid_out(panel, stock)))

  <path class="painted-out" d={@line}/>
  <path class="crease" d={@line}/>
}

view Slots(panel: Panel) {
  live slots = laid_out(panel, stock).slots

  if not @slots.is_empty() { <path fill="none" d={closed_paths(@slots)}/> }
}

pub view Legend(has_pencil: Bool = false) {
  <ul class="legend">
    <li><svg class="ink" viewBox="0 0 26 10" aria-hidden="true"><path d="M0 5H26"/></svg>"cut"</li>
    <li>
      <svg class="ink" viewBox="0 0 26 10" aria-hidden="true">
        <path class="crease" d="M0 5H26"/>
      </svg>
      "crease"
    </li>
    <li>
      <svg viewBox="0 0 26 10" aria-hidden="true">
        <path class="glue" fill="url(#glue)" d="M0 0H26V10H0Z"/>
      </svg>
      "glue"
    </li>
    if has_pencil {
      <li>
        <svg class="pencil" viewBox="0 0 26 10" aria-hidden="true"><path d="M0 5H26"/></svg>
        "pencil: still in doubt"
      </li>
    }
  </ul>
}
