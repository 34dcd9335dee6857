.sheet {
  --drawing-height: min(27rem, 70vw, max(18rem, 100dvh - 28rem));
  display: grid;
  gap: 0.5rem;
  margin: 0;
  padding: 0.8rem 1.1rem;
  border: 1px solid var(--rule);
  background:
    linear-gradient(#2c65910d 1px, transparent 0) center / 1rem 1rem,
    linear-gradient(90deg, #2c65910d 1px, transparent 0) center / 1rem 1rem,
    var(--leaf);
  box-shadow: 0 2px 8px #5b431a1c;
}

figcaption { display: flex; flex-wrap: wrap; align-items: baseline; justify-content: space-between; gap: 0 1rem; margin: 0 }
