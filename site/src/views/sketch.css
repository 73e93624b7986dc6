.pad {
  position: absolute;
  inset: 0;
  width: 100%;
  height: 100%;
  cursor: crosshair;
  touch-action: pan-y pinch-zoom;
}

.pad rect {
  fill: transparent;
}

@media (hover: hover) {
  .pad:not(:active) rect:hover { fill: #f3c14f47 }
}

/* The inner edges of the thumbs point at the minutes, so the thumbs overhang the chart. */
.handles {
  margin: 4px -16px -6px;
  transition: opacity 0.2s;
}

.handles.idle:not(:hover, :focus-within) {
  opacity: 0.45;
}
