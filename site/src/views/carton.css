.carton { display: block; width: 100%; height: var(--drawing-height); stroke-linecap: round; stroke-linejoin: round }

path { vector-effect: non-scaling-stroke }

/* The hairline hides the join where a panel has been cut in two for painting. */
.board { fill: currentColor; fill-rule: evenodd; stroke: currentColor; stroke-width: 0.6 }
.edge, .crease { fill: none; stroke: var(--ink); stroke-width: var(--line-width, 1.1) }
.crease { stroke-dasharray: 3 3 }
