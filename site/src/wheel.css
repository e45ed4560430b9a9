canvas {
  position: absolute;
  inset: 0;
  width: 100%;
  height: 100%;
  object-fit: contain;
  object-position: bottom;
  cursor: grab;
  touch-action: pan-y pinch-zoom;
}

canvas:active { cursor: grabbing }
