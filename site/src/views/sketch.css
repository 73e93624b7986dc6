.pad {
  position: absolute;
  inset: 0;
  width: 100%;
  height: 100%;
  cursor: crosshair;
  touch-action: pan-y pinch-zoom;
}

.pad rect {
  fill: transparent;
}

@media (hover: hover) {
  .pad:not(:active) rect:hover { fill: #f3c14f47 }
}

.handles, .handle-labels {
  --rail-height: 22px;
  height: calc(2 * var(--rail-height));
  margin: 4px 0 -6px;
}

.handle-labels {
  display: grid;
  justify-content: end;
  padding-right: 9px;
  font-size: 0.75rem;
  line-height: var(--rail-height);
  text-align: end;
  color: var(--soft-ink);
}

.handles {
  position: relative;
  background: linear-gradient(transparent 10px, #a98452 0 12px, transparent 0) 0 0 / 100% var(--rail-height);
  transition: opacity 0.2s;
}

.between {
  inset-block: 10px;
  background: #b8283a40;
}

/* The slider points at a minute with a thumb's inner edge. Each thumb is moved by half its width to
   sit on its minute, and has a rail to itself so that neither can cover the other. The line that
   it would draw for itself is its border image. */
.handles :global(.range-slider) { margin-inline: -16px }
.handles :global(input) { height: var(--rail-height); min-height: 0 }
.handles :global(input:first-child) { translate: 8px 0 }
.handles :global(input:last-child) { translate: -8px var(--rail-height) }
.handles :global(input::-webkit-slider-thumb) { border-image: none }
.handles :global(input::-moz-range-thumb) { border-image: none }

.handles.idle:not(:hover, :focus-within) {
  opacity: 0.45;
}
