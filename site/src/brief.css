.brief h2 {
  margin-block: 0.1rem 0.3rem;
}

.brief p:last-child {
  color: var(--dim);
}

.goals {
  display: grid;
  gap: 0.3rem;
  margin: 0;
  padding: 0;
  list-style: none;
}

.goals li {
  display: flex;
  align-items: center;
  gap: 0.5rem;
  margin: 0;
  font-weight: 600;
}

[data-standing=met] { color: var(--good) }
[data-standing=missed] { color: var(--bad) }

.stars {
  display: grid;
  grid-template-columns: repeat(3, 1fr);
  margin: 0;
  padding: 0.7rem 0 0;
  border-top: 1px solid var(--raised);
  list-style: none;
}

.stars li {
  display: grid;
  align-content: start;
  justify-items: center;
  gap: 0.2rem;
  margin: 0;
  color: var(--dim);
  font-size: 0.75rem;
  line-height: 1.2;
  text-align: center;
}

.stars :global(svg) { font-size: 1.35rem }
.stars .won { color: var(--gold) }

.stars .won :global(svg) {
  fill: currentColor;
  animation: pop 0.5s ease-out;
}

@keyframes pop {
  from { transform: scale(2.2) rotate(-70deg) }
}

@media (prefers-reduced-motion: reduce) {
  .stars .won :global(svg) { animation: none }
}

/* layout.css says how tall it is. */
.outcome {
  --next-width: 6.4rem;
  margin-top: auto;
  padding: 0.6rem 0.85rem;
  border-radius: var(--radius);
  color: var(--dim);
  background: var(--night);
  line-height: 1.3;
}

.said {
  display: flex;
  align-items: center;
  gap: 0.5rem;
}

/* A spare verdict is set as the real one is, so that it wraps at the same words. */
.beside-next { margin-inline-end: calc(var(--next-width) + 0.5rem) }

.outcome p {
  flex: 1;
  margin: 0;
}

.outcome strong, [data-headline]::before {
  display: block;
  color: var(--bad);
  font-size: 1.15rem;
  font-weight: 700;
}

[data-headline]::before { content: attr(data-headline) }

.outcome[data-verdict=delivered] strong { color: var(--good) }

/* Its words take two lines if one won't fit. */
.outcome .next {
  flex: none;
  width: var(--next-width);
  height: auto;
  padding: 0.35rem 0.3rem;
  color: var(--night);
  background: var(--good);
  font-weight: 700;
  line-height: 1.15;
  white-space: normal;
}

@media (max-width: 52rem) and (orientation: portrait) {
  .brief h2 {
    margin: 0;
    font-size: 1.3rem;
  }

  .brief p:last-child { font-size: 0.87rem }

  .goals {
    display: flex;
    flex-wrap: wrap;
    gap: 0 0.8rem;
    font-size: 0.75rem;
  }

  .goals li { gap: 0.25rem }

  .outcome {
    padding-block: 0.2rem;
    background: var(--panel);
    font-size: 0.87rem;
  }
}
