.basket {
  display: flex;
  flex-wrap: wrap;
  align-items: center;
  gap: 0.3rem 0.4rem;
}

.wicker {
  display: flex;
  flex: none;
  gap: 3px;
  margin-inline-end: auto;
  padding: 4px 5px 6px;
  border-top: 3px solid #d9a867;
  border-radius: 4px 4px 14px 14px;
  background: repeating-conic-gradient(#a9773f 0 25%, #855a2c 0 50%) 0 0 / 14px 8px;
}

.wicker button {
  position: relative;
  width: 2.6rem;
  height: 2.6rem;
  padding: 0;
  border-radius: 8px;
  background: rgb(25 21 40 / 0.8);
}

.wicker [aria-current=true] { box-shadow: inset 0 0 0 2px var(--gold) }

canvas {
  display: block;
  width: 100%;
}

.out canvas { opacity: 0.22 }

.pin {
  position: absolute;
  inset: 1px 1px auto auto;
  display: flex;
  color: var(--good);
  font-size: 0.95rem;
  rotate: 40deg;
}

.pin :global(svg) { fill: currentColor }

.note {
  flex: 1 1 100%;
  order: 1;
  min-height: 2.4em;
  color: var(--dim);
  font-size: 0.8rem;
  line-height: 1.2;
}

p { margin: 0 }
.refused { color: var(--bad) }

.basket > [aria-pressed=true] { color: var(--good) }
.basket > [aria-pressed=true] :global(svg) { fill: currentColor }

/* On an upright phone the rest is beside the pieces, to stay in view with the room. */
@media (max-width: 52rem) and (orientation: portrait) {
  .basket {
    display: grid;
    grid-template-columns: auto minmax(0, 1fr) repeat(3, auto);
    align-items: start;
    row-gap: 0.15rem;
  }

  .wicker { grid-area: 1 / 1 / 3 }

  .wicker button {
    width: 2.4rem;
    height: 2.4rem;
  }

  .note {
    grid-area: 2 / 2 / 3 / -1;
    font-size: 0.72rem;
    line-height: 1.1;
    text-align: end;
  }

  .basket > button:first-of-type { grid-column: 3 }
}
