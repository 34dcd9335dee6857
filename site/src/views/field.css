ul {
  --drawing-height: 3.5rem;
  --line-width: 0.7;
  display: grid;
  grid-template-columns: repeat(auto-fill, minmax(max(3.6rem, 12.5%), 1fr));
  gap: 0.6rem 0.35rem;
  margin: 0.7rem 0 0;
  padding: 0;
  list-style: none;
}

li { margin: 0 }
a { display: grid; gap: 0.2rem; font-size: 0.76rem; line-height: 1.1; color: var(--ink); text-align: center; text-decoration: none }
a:hover { color: var(--blue) }

.out :global(svg) { opacity: 0.22; filter: grayscale(1) }
.out span { color: var(--faded); text-decoration: line-through }

.hint { font-size: 0.85rem }

@media (hover: none), (max-width: 70rem) {
  .hint { display: none }
}
