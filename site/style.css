@import "stet/look";

@palette { color: #ffd166 }

.stage {
  position: relative;
  aspect-ratio: 1004 / 644;
}

.stage canvas {
  position: absolute;
  inset: 0;
  width: 100%;
  height: 100%;
}
