figure { display: grid; align-content: start; gap: 0.6rem }

.caution { padding: 0.3rem 0.9rem; border: 1px dashed; background: #96341c10; color: var(--red); font-weight: 700; text-align: center }

text {
  fill: var(--red);
  stroke: var(--board);
  stroke-width: 3;
  paint-order: stroke;
  font-size: 14px;
  font-style: italic;
  text-anchor: middle;
  dominant-baseline: middle;
}

.parts { display: flex; flex-wrap: wrap; justify-content: center; gap: 0 0.9rem; margin: 0; padding: 0; list-style: none }
.parts li { margin: 0 }
.parts i { color: var(--red) }

@media screen and (max-width: 30rem) {
  text { font-size: 19px }
}
