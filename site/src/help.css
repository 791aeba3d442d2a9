.help {
  width: min(38rem, 100vw - 1.5rem);
  max-width: none;
}

li {
  margin-block: 0.5rem;
  color: var(--dim);
}

b { color: var(--cream) }
.plus { color: var(--plus) }
.minus { color: var(--minus) }
