ul { margin: 0 0 0.4rem; padding: 0 }
li { display: grid; grid-template-columns: minmax(0, 1fr) auto; gap: 0 1rem; margin: 0; padding: 0.12rem 0; border-bottom: 1px dotted var(--rule); font-size: 0.95rem }
.check { white-space: nowrap }
.seen { color: var(--green) }
.differs { color: var(--red) }

.checker { grid-column: 1 / -1; display: flex; flex-wrap: wrap; gap: 0.3rem; margin-block: 0.15rem 0.3rem }
.checker > :global(button) { font-size: 0.88rem }
.checker button[aria-pressed] { padding-inline: 0.45rem }
.checker button[aria-pressed="true"] { background: var(--ink); color: var(--leaf) }
.checker button.clear, .checker :global(button.how) { padding-inline: 0.1rem; border: none; box-shadow: none; color: var(--red); text-decoration: underline }
.checker :global(button.how) { margin-inline-start: auto }

.help { --drawing-height: 8.25rem; display: grid; gap: 0.5rem }
