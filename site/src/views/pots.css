.pot {
  display: flex;
  align-items: center;
  justify-content: flex-start;
  gap: 9px;
  width: 100%;
  height: var(--row-height);
  padding: 0 6px;
  font-size: 0.9rem;
  font-weight: 600;
  cursor: default;
}

.paint {
  position: relative;
  flex: none;
  width: 28px;
  height: 28px;
  border: 1.5px solid var(--ink);
  border-radius: 50%;
  transition: opacity 0.3s, scale 0.3s;
}

.sealed { font-weight: 400; color: var(--soft-ink) }
.sealed .paint { opacity: 0.4; scale: 0.8 }

.offered { cursor: pointer }
.offered:hover { background: #f3c14f47 }

kbd {
  margin-left: auto;
}

.offer {
  position: absolute;
  inset: var(--top) 0 auto;
  height: var(--row-height);
  cursor: pointer;
}

.offer.blocked { cursor: not-allowed }
.offer:not(.blocked):hover { background: #f3c14f2e }

.preview {
  top: 4px;
  bottom: 4px;
  display: grid;
  place-content: center;
  border: 1.5px dashed var(--ink);
  border-radius: 8px;
  background: var(--paper);
}

.preview :global(.swatch) { opacity: 0.3; transition: opacity 0.15s }
.offer:hover :global(.swatch) { opacity: 0.9 }

.preview b {
  position: relative;
  font-size: 0.75rem;
}

.pot.advised { box-shadow: inset 0 0 0 2px var(--green) }
.advised .preview { box-shadow: 0 0 0 1.5px var(--paper), 0 0 0 4px var(--green) }

@media (width < 900px) {
  .pot { flex-direction: column; justify-content: center; gap: 1px; padding: 0 }
  .paint { width: 21px; height: 21px; border-width: 1px }
  .name { font-size: 0.66rem; line-height: 1.1 }
  kbd { display: none }
  .preview { border-radius: 4px }
  .preview b { font-size: 0.6rem }
}

/* Forced colors drop the shadows that point out a suggestion. */
@media (forced-colors: active) {
  .pot.advised, .advised .preview { forced-color-adjust: none; color: var(--ink) }
  kbd { forced-color-adjust: auto }
}
