.model { --line-width: 1.4; display: grid; grid-template-columns: minmax(0, 1fr); align-content: start; gap: 0.6rem }

/* A finger that moves up or down still scrolls the page. */
.turntable { cursor: grab; touch-action: pan-y pinch-zoom; user-select: none }
.turntable:active { cursor: grabbing }

.folder { display: flex; align-items: center; gap: 0.5rem; font-size: 0.85rem }
.folder input { flex: 1; min-width: 0 }
.folder button { margin-inline-start: 0.4rem; white-space: nowrap }

@media print {
  .folder, .hint { display: none }
}
