.question { display: grid; gap: 0.8rem }

h2 { margin-top: 0.3rem; font-size: 1.75rem; line-height: 1.15; scroll-margin-top: 14rem }
.numeral { color: var(--red) }

.stages { display: grid; grid-template-columns: repeat(3, 1fr); gap: 0.4rem; margin: 0; padding: 0; list-style: none }
.stages li { margin: 0; padding-bottom: 0.3rem; border-bottom: 1px solid var(--rule) }
.stages .torn { border-bottom-style: dashed }
.stages [aria-current] { border-bottom-width: 3px; border-color: currentColor; color: var(--green); font-weight: 700 }
.stages .torn[aria-current] { color: var(--red) }

.damage { padding: 0.6rem 0.9rem; border: 1px dashed var(--red); background: #96341c10 }
.damage strong { color: var(--red) }
.damage ul { margin: 0.3rem 0 0 }

.choices { display: grid; grid-template-columns: repeat(2, minmax(0, 1fr)); gap: 0.7rem }

.choice {
  --drawing-height: 8.25rem;
  display: grid;
  grid-template-columns: minmax(0, 1fr);
  align-content: start;
  gap: 0.4rem;
  padding: 0.7rem;
  border: 1px solid var(--rule);
  background: var(--leaf);
  line-height: 1.2;
  text-align: center;
  text-wrap: balance;
  transition: border-color 0.15s, box-shadow 0.15s;
}

.choice :global(.hinges) { --drawing-height: 10rem }

.question button[aria-current] { border-color: var(--red); box-shadow: 0 0 0 1px var(--red) }

@media (hover: hover) {
  .choice:hover { border-color: var(--ink); box-shadow: 2px 3px 0 var(--rule) }
}

@media (min-width: 34rem) {
  .choices:has(> :nth-child(odd):last-child) { grid-template-columns: repeat(3, minmax(0, 1fr)) }
}
