@import "stet/look";

@palette { color: #ffd166 }

/* It's always night in the toy house. Plus and minus match paint/brush.stet. */
:root, .dark {
  --night: #191528;
  --panel: #252039;
  --raised: #352e50;
  --cream: #fff4dc;
  --dim: #bdb3d4;
  --gold: #ffd166;
  --plus: #ff8a6b;
  --minus: #6cc5ff;
  --good: #9be3b5;
  --bad: #ff9db0;
  --radius: 12px;
  --font-size: 15px;
  --font-sans: ui-rounded, system-ui, sans-serif;
  --font-heading: "Iowan Old Style", Palatino, Georgia, serif;
}

/* A scrollbar that comes or goes mustn't resize the room. */
html {
  background: var(--night);
  scrollbar-gutter: stable;
}

body { background: radial-gradient(120% 90% at 35% 30%, #2a2345, var(--night)) }

/* The board is as wide as the window allows, while leaving height for what's above and below it. */
.house {
  --side: 19.5rem;
  --board: max(30rem, calc((100dvh - 10.5rem) * 1004 / 644));
  display: grid;
  grid-template-columns: minmax(0, 1fr);
  align-content: center;
  gap: 0.75rem;
  max-width: calc(var(--board) + var(--side) + 3.75rem);
  min-height: 100dvh;
  margin: auto;
  padding: 0.75rem 1.25rem;
  color: var(--cream);
  background: none;
}

.house > header {
  display: flex;
  align-items: center;
  gap: 0.4rem;
}

h1 {
  display: flex;
  align-items: center;
  gap: 0.5rem;
  margin: 0 auto 0 0;
  font-size: 1.7rem;
  white-space: nowrap;
}

h1 svg {
  color: var(--gold);
  fill: var(--gold);
}

main {
  display: grid;
  grid-template-columns: minmax(0, 1fr) var(--side);
  gap: 1.25rem;
}

.board {
  display: grid;
  align-content: start;
  gap: 0.75rem;
}

aside {
  display: flex;
  flex-direction: column;
  gap: 0.85rem;
  padding: 1.1rem;
  border-radius: 16px;
  background: var(--panel);
}

button:not(.primary, .ghost, .plain) {
  background: var(--raised);
}

/* The notice of a failed save is outside the house, and the look draws its button as a link. */
#notices button {
  padding: 0.3rem 0.75rem;
  color: var(--cream);
  text-decoration: none;
}

/* A box for words that come and go, which would move the room if they changed its size. Its first
   child shows them, and has no say in that. The others, unseen, hold the longest that may come. */
.steady {
  display: grid;
  grid-template-columns: minmax(0, 1fr);
}

.steady > * { grid-area: 1 / 1 }
.steady > :first-child { contain: size }
.steady > [data-spare] { visibility: hidden }
.steady > [data-spare]::after { content: attr(data-spare) }

.eyebrow {
  color: var(--gold);
  font-size: 0.75rem;
  font-weight: 700;
  letter-spacing: 0.08em;
  text-transform: uppercase;
}

dialog {
  color: var(--cream);
  background: var(--panel);
}

dialog header {
  display: flex;
  align-items: center;
  justify-content: space-between;
}

h2, dialog h2 {
  font-family: var(--font-heading);
  font-size: 1.7rem;
}

/* The notice of a refused hint would cover Hint and Shove in its usual corner. */
.house:has(.basket) .toasts { --toasts-inset: auto auto 1rem 1rem }

/* A notice needs only its ×, and not the blank button that notice.stet has to give it. */
.toast button:empty { display: none }

.tally {
  color: var(--gold);
  font-variant-numeric: tabular-nums;
}

/* On a laptop with little height, a wider and tighter panel keeps Shove in view. */
@media (min-width: 64rem) and (max-height: 46rem) {
  .house { --side: 24rem }

  aside {
    gap: 0.45rem;
    padding-block: 0.75rem;
  }

  .house .outcome { min-height: 4.25rem }
}

/* A basket takes more of the panel, which then needs that sooner. */
@media (min-width: 64rem) and (max-height: 54rem) {
  aside:has(.basket) {
    gap: 0.45rem;
    padding-block: 0.75rem;
  }
}

/* On an upright tablet or phone, or in any window that's too narrow for two, there's one column. */
@media (max-width: 52rem) and (orientation: portrait),
  (max-width: 40rem) and (height > 32rem),
  (max-width: 34rem) {
  .house {
    align-content: start;
    gap: 0.5rem;
    padding: 0.5rem 0.75rem 1rem;
  }

  h1 { font-size: clamp(0.9rem, 4.3vw, 1.7rem) }
  h1 svg { display: none }

  main {
    grid-template-columns: minmax(0, 1fr);
    gap: 0.6rem;
  }

  .board, aside { display: contents }
  .brief, .goals { order: -2 }
  .stage, .basket, .outcome { order: -1 }
  .readout { order: 1 }
  .stars { order: 2 }
}

/* On a phone that's held sideways, the room and the answer to a hint or a shove stay in view while
   the panel scrolls. The board has to fit the window, or the page's end would push it off the top. */
@media (max-height: 32rem) and (width > 34rem) {
  .house {
    --side: 16rem;
    --board: calc((100dvh - 4.75rem) * 1004 / 644);
    gap: 0.4rem;
    padding-block: 0.4rem;
  }

  h1 { font-size: 1.2rem }
  .basket, .outcome { order: -1 }
  aside:has(.basket) { padding-inline: 0.6rem }

  .board {
    position: sticky;
    top: 0.4rem;
    align-self: start;
  }

  .outcome {
    position: sticky;
    inset-block: 0.4rem;
    z-index: 1;
    box-shadow: 0 0 0 0.4rem var(--panel);
  }

  /* A control that's reached with Tab comes out from under it. */
  :is(.tray, .controls) :is(button, input) { scroll-margin-top: 7rem }
}

/* On a narrow one, the meter and Replay take a row each. */
@media (max-height: 32rem) and (34rem < width <= 44rem) {
  .house { --board: calc((100dvh - 7.25rem) * 1004 / 644) }
  main { gap: 0.75rem }
}
