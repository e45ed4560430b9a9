canvas {
  position: absolute;
  inset: 0;
  width: 100%;
  height: 100%;
  object-fit: contain;
  object-position: bottom;
  cursor: grab;
  touch-action: pan-y pinch-zoom;
}

canvas:active { cursor: grabbing }

/* The room would clip an outline that lay outside it. */
canvas:focus-visible { border-radius: 18px; outline: 2px solid var(--cream); outline-offset: -2px }
