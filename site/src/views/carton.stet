// Draws a carton in the round, like a tinted engraving.
import ../pattern/outlines { closed_paths, open_paths, view_box }
import ../solid/scene { Patch, Scene, Surface }

// Without a `label`, the drawing only repeats the words beside it, so a screen reader skips it.
// Any children are drawn over it, in its coordinates.
pub view Carton(scene: Scene, label: Str? = none, margin: F64 = 4.0, children: view()) {
  live patches = scene.patches()

  <svg
    class="carton"
    viewBox={view_box(@patches.flat_map(patch => patch.loops[0]), margin)}
    role="img"
    aria-label={label}
    aria-hidden={label is none}
  >
    for index, patch in @patches key index { <Board patch={patch}/> }
    children()
  </svg>
}

// The hue, saturation and lightness of each surface in full light.
table tint(surface: Surface) -> (Int, Int, F64) {
  :outside => (42, 52, 96.0)
  :inside  => (36, 42, 78.0)
  :marked  => (14, 58, 82.0)
}

view Board(patch: Patch) {
  (hue, saturation, brightest) = tint(patch.surface)
  lightness = (brightest - 30.0 * patch.shade).round()

  <g class={patch.surface.name} style.color="hsl({hue} {saturation}% {lightness}%)">
    <path class="board" d={closed_paths(patch.loops)}/>
    if not patch.glue.is_empty() {
      <path class="glue" fill="url(#glue)" d={closed_paths(patch.glue)}/>
    }
    if not patch.creases.is_empty() { <path class="crease" d={open_paths(patch.creases)}/> }
    <path class="edge" d={open_paths(patch.edges)}/>
  </g>
}
