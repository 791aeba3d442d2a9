.controls {
  display: grid;
  gap: 0.5rem;
}

.dial {
  display: grid;
  grid-template-columns: auto minmax(0, 1fr) auto;
  align-items: center;
  gap: 0.1rem 0.5rem;
}

.dial p {
  display: flex;
  grid-column: 1 / -1;
  justify-content: space-between;
  margin: 0;
  color: var(--dim);
}

.dial b {
  color: var(--cream);
  font-variant-numeric: tabular-nums;
}

.dial input { width: 100% }

.buttons {
  display: flex;
  gap: 0.5rem;
  margin-top: 0.35rem;
}

.buttons > :global(button) { min-height: 2.75rem }

.buttons .primary {
  flex: 1;
  font-size: 1.1rem;
  font-weight: 700;
}
