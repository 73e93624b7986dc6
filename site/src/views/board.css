.board {
  --axis-height: 18px;
  --row-height: clamp(32px, 4.5vh, 44px);
  --gate-height: calc(var(--row-height) + 6px);
  --crowd-height: 25px;
  --rows-top: calc(var(--gate-height) + var(--crowd-height));
  display: grid;
  grid-template-columns: 9.5rem 1fr;
  column-gap: 12px;
  padding: 0 26px 14px 18px;
  user-select: none;
}

.board :global(.row-gate) { --top: 3px }
.board :global(.row-dapple) { --top: var(--rows-top) }
.board :global(.row-leopard) { --top: calc(var(--rows-top) + var(--row-height)) }
.board :global(.row-stars) { --top: calc(var(--rows-top) + 2 * var(--row-height)) }
.board :global(.row-hearts) { --top: calc(var(--rows-top) + 3 * var(--row-height)) }
.board :global(.row-harlequin) { --top: calc(var(--rows-top) + 4 * var(--row-height)) }
.board :global(.row-daisies) { --top: calc(var(--rows-top) + 5 * var(--row-height)) }
.board :global(.row-moons) { --top: calc(var(--rows-top) + 6 * var(--row-height)) }

.legend p {
  display: flex;
  align-items: center;
  justify-content: flex-end;
  margin: 0;
  font-size: 0.75rem;
  color: var(--soft-ink);
}

.minutes { height: var(--axis-height) }
.gate-label { height: var(--gate-height) }
.crowd-label { height: var(--crowd-height) }

.track {
  position: relative;
  isolation: isolate;
  height: calc(var(--rows-top) + 7 * var(--row-height));
  background:
    linear-gradient(90deg, var(--rule) 1px, transparent 0) 0 0 / calc(100% / 12) 100%,
    linear-gradient(90deg, #e6d5b459 1px, transparent 0) 0 0 / calc(100% / 36) 100%,
    linear-gradient(0deg, var(--rule) 1px, transparent 0) 0 100% / 100% var(--row-height);
  box-shadow: 1px 0 var(--rule);
}

.gate {
  height: var(--gate-height);
  border-radius: 8px;
  background: #f6e7c5;
}

.band {
  top: 0;
  bottom: 0;
  border-inline: 1px dashed #33202f73;
  background: #f3c14f2b;
  pointer-events: none;
}

.sketch {
  top: 7px;
  height: calc(var(--row-height) - 8px);
  border: 2px dashed var(--ink);
  border-radius: 8px;
  background: #fffdf8;
}

.sketch.crowded {
  border-color: var(--red);
  background: repeating-linear-gradient(135deg, #b8283a59 0 5px, #fffdf8 0 10px);
}

.better {
  border: 2px dashed var(--green);
  border-radius: 8px;
  pointer-events: none;
}

.better-stay {
  inset-block: var(--gate-height) 0;
  display: flex;
  align-items: flex-start;
  justify-content: center;
  background: #0d6b4f14;
}

.better-stay b {
  margin-top: 2px;
  padding: 0 5px;
  border-radius: 5px;
  background: var(--green);
  font-size: 0.7rem;
  white-space: nowrap;
  color: var(--paper);
}

.better-coat {
  top: calc(var(--top) + 2px);
  height: calc(var(--row-height) - 4px);
}

.better-coat :global(.swatch) { opacity: 0.35 }

/* The bars are stacked among themselves, and under whatever takes the pointer. */
.bars {
  position: absolute;
  inset: 0;
  isolation: isolate;
}

@media (width < 900px) {
  .board {
    --row-height: 36px;
    grid-template-columns: 3.4rem minmax(0, 1fr);
    column-gap: 2px;
    padding: 0 16px 14px 2px;
  }

  .legend p { visibility: hidden }
}

/* Forced colors drop backgrounds and shadows, so the chart's marks opt out and use the person's ink
   and paper. The page speaks of red and green, so those stay, in shades that suit white or black. */
@media (forced-colors: active) {
  .board { --ink: CanvasText; --paper: Canvas; --red: #e8192f; --green: #0b8560 }
  .band, .sketch, .better { forced-color-adjust: none }
  .band, .sketch { border-color: var(--ink); background: none }
  .sketch.crowded { background: repeating-linear-gradient(135deg, var(--red) 0 2px, Canvas 0 10px) }
}
