.measuring, form { display: grid; grid-template-columns: minmax(0, 1fr); align-content: start; gap: 0.7rem }
form { max-width: none; margin: 0 }

.fields { display: grid; grid-template-columns: repeat(4, minmax(0, 1fr)); gap: 0.5rem 0.7rem }
.fields input { width: 100%; min-width: 0 }

.problems { padding: 0.5rem 0.9rem; border: 1px dashed; background: #96341c10; color: var(--red) }

@media (min-width: 56rem) {
  .measuring { grid-template-columns: minmax(0, 5fr) minmax(0, 6fr); align-items: start; column-gap: 2rem }
  .ruled { grid-column: 1 / -1 }
}

@media (max-width: 30rem) {
  .fields { grid-template-columns: repeat(2, minmax(0, 1fr)) }
}
