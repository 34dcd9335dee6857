.standing { justify-self: center; margin-block: 0.3rem; padding: 0.2rem 0.9rem; border: 1px dashed; text-wrap: balance }
.closest { border-style: solid; color: var(--red); font-weight: 700 }
.confirmed { border-style: solid; color: var(--green) }

.figures {
  --drawing-height: min(21rem, 72vw);
  display: grid;
  grid-template-columns: minmax(0, 2fr) minmax(0, 3fr);
  gap: 1.5rem 2.5rem;
}

.plate .spread > .account { gap: 0.7rem }
.description::first-letter { float: left; padding: 0.05em 0.08em 0 0; font-size: 3.1em; line-height: 0.8; color: var(--red) }
b { font-variant: small-caps; letter-spacing: 0.03em }

@media screen and (max-width: 44rem) {
  .figures { grid-template-columns: minmax(0, 1fr) }
}

@media print {
  .plate { zoom: 0.62 }
  .plate .figures { --room: 21rem; --drawing-height: var(--room) }

  /* The drawings make room for the longer caption, so that the plate still fits one sheet. */
  .plate .figures.measured { --room: 17rem }

  /* One that isn't named has another line there, and may list marks that a tear ruled out. */
  .plate .figures.measured.unnamed { --room: 14rem }

  /* A note on the glue takes one more line. */
  .plate .figures:has(:global(.glue-note)) { --drawing-height: calc(var(--room) - 1.3rem) }
}
