.track { position: relative; touch-action: pan-y; user-select: none; cursor: crosshair }
.zoomed { cursor: grab }
.zoomed:active { cursor: grabbing }
