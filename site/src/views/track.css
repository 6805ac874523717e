.track {
  container-type: inline-size;
  position: relative;
  touch-action: pan-y;
  user-select: none;
  cursor: crosshair;
}

.zoomed { cursor: grab }
.zoomed:active { cursor: grabbing }

.hairline {
  position: absolute;
  inset-block: 0;
  border-left: 1px solid var(--foreground);
  opacity: 0.25;
  pointer-events: none;
}
