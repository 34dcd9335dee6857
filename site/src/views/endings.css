.undecided { display: grid; gap: 0.8rem }

h2 { font-size: 1.75rem; line-height: 1.15; scroll-margin-top: 14rem }
ul { margin: 0 }

.suspects { --drawing-height: 8rem; display: grid; grid-template-columns: repeat(auto-fit, minmax(7.5rem, 1fr)); gap: 0.7rem }
.suspects:has(> :nth-child(5)) { --drawing-height: 4.5rem }

.suspects a {
  display: grid;
  align-content: start;
  gap: 0.4rem;
  padding: 0.7rem;
  border: 1px solid var(--rule);
  background: var(--leaf);
  line-height: 1.2;
  text-align: center;
}
