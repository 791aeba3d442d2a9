.stage {
  position: relative;
  aspect-ratio: 1004 / 644;
  overflow: hidden;
  border-radius: 14px;
  box-shadow: 0 14px 40px rgb(0 0 0 / 0.45);
}

canvas {
  position: absolute;
  inset: 0;
  width: 100%;
  height: 100%;
}

#room {
  cursor: crosshair;
  touch-action: none;
  user-select: none;
  outline-offset: -3px;
}
