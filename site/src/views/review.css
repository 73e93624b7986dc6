/* It passes behind the bars, since it's wide enough to hide a short one's label or peak. */
.playhead {
  z-index: -1;
  top: var(--gate-height);
  bottom: 0;
  border: 2px solid #d99a12;
  border-radius: 6px;
  background: #f3c14f38;
  transition: left 0.09s linear;
}

.lens {
  position: absolute;
  inset: var(--gate-height) 0 0;
  width: 100%;
  height: calc(100% - var(--gate-height));
  touch-action: pan-y pinch-zoom;
}

.controls {
  position: absolute;
  inset: 0 0 auto;
  height: var(--gate-height);
  display: flex;
  align-items: center;
  justify-content: center;
  gap: 10px;
}

.segmented {
  background: #e6d0a0;
}

/* The margins put the thumb under the middle of its minute. */
.scrubber {
  display: block;
  width: calc(100% * 35 / 36 + 16px);
  margin: 4px 0 -6px calc(100% / 72 - 8px);
}
