.plan {
  width: min(62rem, 100vw - 1.5rem);
  max-width: none;
}

h2 { margin-block: 1.5rem 0.75rem }

ol {
  display: grid;
  grid-template-columns: repeat(auto-fill, minmax(clamp(7.5rem, 30%, 13rem), 1fr));
  gap: 0.9rem;
  margin: 0;
  padding: 0;
  list-style: none;
}

li { margin: 0 }

li button {
  display: flex;
  flex-wrap: wrap;
  align-items: center;
  justify-content: space-between;
  gap: 0.3rem 0.5rem;
  width: 100%;
  font-size: 0.9rem;
  font-weight: 600;
}

canvas {
  width: 100%;
  aspect-ratio: 1004 / 644;
  border-radius: 8px;
}

button:hover canvas { filter: brightness(1.15) }
[aria-current=true] canvas { box-shadow: 0 0 0 3px var(--gold) }

.score {
  display: flex;
  color: var(--dim);
}

.won {
  color: var(--gold);
  fill: currentColor;
}
