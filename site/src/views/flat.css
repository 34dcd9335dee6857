.textures { position: absolute; width: 0; height: 0 }

.flat { display: block; width: 100%; height: var(--drawing-height, auto); stroke-linejoin: round }

.ink { stroke: var(--ink); stroke-width: 1.4 }
.ink .cut { fill: var(--board) }
.ink .tinted { fill: #e6a896 }
.pencil { stroke: var(--pencil); stroke-width: 0.9 }
.pencil .cut { fill: #77746f09 }
.pencil .glue { display: none }
.traced { stroke: var(--blue); stroke-width: 1.5 }
.traced .cut { fill: #2c659126 }
.cut { fill-rule: evenodd }

.crease { fill: none; stroke-width: 0.8; stroke-dasharray: 5 3 }
.painted-out { stroke: var(--board); stroke-width: 2.4; stroke-dasharray: 0 0.7 999 }
.glue { stroke: none; opacity: 0.6 }

.legend { display: flex; flex-wrap: wrap; justify-content: center; gap: 0 1.2rem; margin: 0; padding: 0 }
.legend li { display: flex; align-items: center; gap: 0.4rem; margin: 0; font-size: 0.85rem; font-style: italic; color: var(--faded) }
.legend svg { width: 26px; height: 10px }

@media (prefers-reduced-motion: no-preference) {
  .ink .cut { animation: inking 0.8s ease-out }
}

@keyframes inking {
  from { stroke-dasharray: 0 1; fill-opacity: 0 }
  to { stroke-dasharray: 1 0 }
}
