.brief h2 {
  margin-block: 0.1rem 0.3rem;
  font-family: var(--font-heading);
  font-size: 1.7rem;
}

.brief p:last-child {
  color: var(--dim);
}

.goals {
  display: grid;
  gap: 0.3rem;
  margin: 0;
  padding: 0;
  list-style: none;
}

.goals li {
  display: flex;
  align-items: center;
  gap: 0.5rem;
  margin: 0;
  font-weight: 600;
}

[data-standing=met] { color: var(--good) }
[data-standing=missed] { color: var(--bad) }

/* This keeps its height when it's empty, so that the controls never move under the pointer. */
.outcome {
  display: grid;
  align-content: center;
  gap: 0.5rem;
  min-height: 5.5rem;
  margin-top: auto;
  padding: 0.6rem 0.85rem;
  border-radius: var(--radius);
  color: var(--dim);
  background: var(--night);
}

.outcome p { margin: 0 }

.outcome strong {
  display: block;
  color: var(--bad);
  font-size: 1.15rem;
}

.outcome[data-verdict=delivered] strong { color: var(--good) }
