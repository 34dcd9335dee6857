ol { margin: 0; padding: 0; list-style: none }

li {
  display: grid;
  grid-template-columns: min(9.5rem, 32%) minmax(0, 1fr) auto;
  align-items: baseline;
  gap: 0.75rem;
  margin: 0;
  padding: 0.35rem 0;
  border-bottom: 1px dotted var(--rule);
}

.changing { background: var(--board) }
.topic { color: var(--faded) }
.notes a { font-size: 0.95rem }

.report {
  display: flex;
  flex-wrap: wrap;
  gap: 0.1rem 1rem;
  margin-bottom: 1.25rem;
  padding: 0.5rem 0.9rem;
  border: 1px solid var(--rule);
  background: var(--leaf);
}

.dropped-checks { display: flex; flex-wrap: wrap; gap: inherit }
.report del { background: none; color: var(--faded); text-decoration: line-through var(--red) }
.report a { margin-inline-start: auto }
