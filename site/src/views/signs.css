svg { display: block; width: 100%; height: var(--drawing-height); stroke: var(--ink); stroke-width: 0.9; stroke-linejoin: round }

.missing { fill: none; stroke: var(--pencil) }
.missing circle { stroke-dasharray: 3 3 }
.wall { fill: #f6edd9 }
.inner { fill: #e6a08b }
.outer { fill: #dcc597 }

.board { fill: none; stroke: var(--red); stroke-width: 6; stroke-linecap: round }
.opposite { stroke: var(--blue) }
.fold { fill: var(--leaf); stroke-width: 2.5 }
