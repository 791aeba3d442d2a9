.stage {
  position: relative;
  aspect-ratio: 1004 / 644;
  overflow: hidden;
  border-radius: 14px;
  box-shadow: 0 14px 40px rgb(0 0 0 / 0.45);
}

canvas {
  position: absolute;
  inset: 0;
  width: 100%;
  height: 100%;
}

#room {
  cursor: crosshair;
  touch-action: none;
  user-select: none;
  outline-offset: -3px;
}

/* On a phone, the room is drawn on its side (paint/camera.stet), and leaves room to scroll by. */
@media (max-width: 36rem) and (orientation: portrait) {
  .stage {
    /* The height that's left for the header, the brief and the goals, and for the outcome below. */
    --in-view-with-room: 16.5rem;
    --least-width: 16rem;
    justify-self: center;
    width: min(100%, max(var(--least-width), (100svh - var(--in-view-with-room)) * 644 / 1004));
    aspect-ratio: 644 / 1004;
  }

  /* A basket has to be in view below it, in place of the outcome, so the room may be smaller. */
  :global(main:has(.basket)) .stage {
    --in-view-with-room: 18.5rem;
    --least-width: 11rem;
  }
}
