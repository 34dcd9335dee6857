/* In one column, the pattern comes straight after the question, and the notes go last. */
@media screen and (max-width: 56rem) {
  .spread.bench > div { display: contents }
  .bench :global(.notes) { order: 1 }
}
