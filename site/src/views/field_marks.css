ul { margin: 0 0 0.4rem; padding: 0 }
li { display: grid; grid-template-columns: minmax(0, 1fr) auto; gap: 0 1rem; margin: 0; padding: 0.12rem 0; border-bottom: 1px dotted var(--rule); font-size: 0.95rem }
.check { white-space: nowrap }
.seen { color: var(--green) }
.differs { color: var(--red) }

.checker { grid-column: 1 / -1; display: flex; gap: 0.35rem; margin-block: 0.15rem 0.3rem }
.checker button.small { padding-inline: 0.6rem }
.checker button.small[aria-pressed="true"] { background: var(--ink); color: var(--leaf) }
.checker button.clear { border-color: transparent; color: var(--red); text-decoration: underline }
