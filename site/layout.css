/* Where the parts of the page go, in each shape of window. A view's own sheet comes after this
   one, so a rule here that has to override one there begins with `.house`. */

/* A scrollbar that comes or goes mustn't resize the room. */
html { scrollbar-gutter: stable }

/* The board is the room with the meter under it, and the panel is beside them. The board is as
   wide as the window allows, while leaving height for what has to be in view with the room. */
.house {
  /* What that may be. Each includes its gaps and the page's padding. */
  --header-and-meter: 10.5rem;
  --meter-in-one-row: 4.75rem;
  --meter-in-two-rows: 7.25rem;

  --in-view-with-room: var(--header-and-meter);
  --board-that-fits: calc((100dvh - var(--in-view-with-room)) * 1004 / 644);
  --board: max(30rem, var(--board-that-fits));
  --panel-width: 19.5rem;
  --gutter: 1.25rem;
  display: grid;
  grid-template-columns: minmax(0, 1fr);
  align-content: center;
  gap: 0.75rem;
  max-width: calc(var(--board) + var(--panel-width) + 3 * var(--gutter));
  min-height: 100dvh;
  margin: auto;
  padding: 0.75rem var(--gutter);
}

.house > header {
  display: flex;
  align-items: center;
  gap: 0.4rem;
}

h1 {
  display: flex;
  align-items: center;
  gap: 0.5rem;
  margin: 0 auto 0 0;
  font-size: 1.7rem;
  white-space: nowrap;
}

main {
  display: grid;
  grid-template-columns: minmax(0, 1fr) var(--panel-width);
  gap: var(--gutter);
}

.board {
  display: grid;
  align-content: start;
  gap: 0.75rem;
}

aside {
  display: flex;
  flex-direction: column;
  gap: 0.85rem;
  padding: 1.1rem;
}

/* A box for words that come and go, which would move the room if they changed its size. Its first
   child shows them, and has no say in that. The others are spares: unseen copies of the longest
   words that may come, which make it tall enough in any font and at any width. A spare's words are
   in an attribute, so that they aren't part of the page's text. */
.steady {
  display: grid;
  grid-template-columns: minmax(0, 1fr);
}

.steady > * { grid-area: 1 / 1 }
.steady > :first-child { contain: size }
.steady > [data-spare] { visibility: hidden }
.steady > [data-spare]::after { content: attr(data-spare) }

/* The outcome is such a box, so it's as tall as its spares, or as this if that's more. Only this
   sheet gives it a least height, which is lower where height is scarce. */
.outcome { min-height: 5.5rem }

@media (max-width: 52rem) and (orientation: portrait) {
  .outcome { min-height: 4.4rem }
}

/* On a laptop with little height, a wider and tighter panel keeps Shove in view. */
@media (min-width: 64rem) and (max-height: 46rem) {
  .house { --panel-width: 24rem }

  aside {
    gap: 0.45rem;
    padding-block: 0.75rem;
  }

  .outcome { min-height: 4.25rem }
}

/* A basket takes more of the panel, which then needs that sooner. */
@media (min-width: 64rem) and (max-height: 54rem) {
  aside:has(.basket) {
    gap: 0.45rem;
    padding-block: 0.75rem;
  }
}

/* On an upright tablet or phone, or in any window that's too narrow for two, there's one column.
   A short window keeps two columns down to a smaller width, as below. */
@media (max-width: 52rem) and (orientation: portrait),
  (max-width: 40rem) and (height > 32rem),
  (max-width: 34rem) {
  .house {
    align-content: start;
    gap: 0.5rem;
    padding: 0.5rem 0.75rem 1rem;
  }

  h1 { font-size: clamp(0.9rem, 4.3vw, 1.7rem) }
  h1 svg { display: none }

  main {
    grid-template-columns: minmax(0, 1fr);
    gap: 0.6rem;
  }

  .board, aside { display: contents }
  .brief, .goals { order: -2 }
  .stage, .basket, .outcome { order: -1 }
  .readout { order: 1 }
  .stars { order: 2 }
}

/* A short window, which is `short_window` in app.stet. */
@media (max-height: 32rem) {
  /* One that has two columns is a phone that's held sideways, and all of its rules are here. */
  @media (width > 34rem) {
    /* The room and the answer to a hint or a shove stay in view while the header and the panel
       scroll. The board has to fit the window, or the page's end would push it off the top. */
    .house {
      --board: var(--board-that-fits);
      --panel-width: 16rem;
      gap: 0.4rem;
      padding-block: 0.4rem;
    }

    h1 { font-size: 1.2rem }
    .basket, .outcome { order: -1 }

    .board {
      position: sticky;
      top: 0.4rem;
      align-self: start;
    }

    .house .outcome {
      --next-width: 3.75rem;
      position: sticky;
      inset-block: 0.4rem;
      z-index: 1;
      padding-block: 0.35rem;
      box-shadow: 0 0 0 0.4rem var(--panel);
      font-size: 0.87rem;
    }

    /* A control that's reached with Tab comes out from under the outcome, which is less tall. */
    :is(.tray, .controls) :is(button, input) { scroll-margin-top: 7rem }

    /* The basket's pieces and its buttons still share a row. */
    aside:has(.basket) { padding-inline: 0.6rem }
    .house .basket { column-gap: 0.25rem }

    .house .wicker button {
      width: 2.2rem;
      height: 2.2rem;
    }

    /* Where they fit, the meter and Replay share a row, which leaves more height for the room. */
    @media (width > 44rem) {
      .house { --in-view-with-room: var(--meter-in-one-row) }

      .house .readout {
        grid-template-columns: minmax(0, 3fr) minmax(0, 2fr);
        column-gap: 1rem;
      }
    }

    @media (width <= 44rem) {
      .house { --in-view-with-room: var(--meter-in-two-rows) }
      main { gap: 0.75rem }
    }
  }
}
