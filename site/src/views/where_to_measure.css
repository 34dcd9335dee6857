.where { --drawing-height: 10.5rem; --line-width: 0.8; display: flex; flex-wrap: wrap; align-items: center; justify-content: center; gap: 0 0.7rem }
.where > :global(svg) { flex: 0 0 10.5rem }
p { flex: 1 1 12rem }

.rule { fill: none; stroke: var(--blue); stroke-width: 2 }
text { fill: var(--blue); font-size: 25px; text-anchor: middle; dominant-baseline: central }
