figure { display: grid; align-content: start; gap: 0.6rem }

.caution {
  display: grid;
  place-content: center;
  height: 2.6rem;
  border: 1px dashed;
  background: #96341c10;
  color: var(--red);
  font-weight: 700;
  line-height: 1.1;
  text-align: center;
}

/* The pattern makes room for the warning, so that the choices below don't move under her finger. */
.caution + :global(svg.flat) { height: calc(var(--drawing-height) - 3.2rem) }

text {
  fill: var(--red);
  stroke: var(--board);
  stroke-width: 3;
  paint-order: stroke;
  font-size: 14px;
  font-style: italic;
  text-anchor: middle;
  dominant-baseline: middle;
}

.sizes, .glue-note { color: var(--ink) }
.not-named { color: var(--red) }

.parts { display: flex; flex-wrap: wrap; justify-content: center; gap: 0 0.9rem; margin: 0; padding: 0; list-style: none }
.parts li { margin: 0 }
.parts i { color: var(--red) }

@media screen and (max-width: 30rem) {
  text { font-size: 19px }
}
