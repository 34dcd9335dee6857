.sized { display: block; width: 100%; height: var(--drawing-height); overflow: visible; stroke-linejoin: round }

.blank path { stroke: var(--ink); vector-effect: non-scaling-stroke }
.cut { fill: var(--board); fill-rule: evenodd; stroke-width: 1.2 }
.crease { fill: none; stroke-width: 0.8; stroke-dasharray: 5 3 }
.glue { opacity: 0.6 }

.dimension path { fill: none; stroke: var(--blue); vector-effect: non-scaling-stroke }
.dimension .extension { stroke-width: 0.5 }
.dimension text { fill: var(--blue); font-size: 17px; text-anchor: middle; dominant-baseline: central }

@media screen and (max-width: 30rem) {
  .dimension text { font-size: 23px }
}
