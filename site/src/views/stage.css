.stage {
  position: relative;
}

.corner {
  position: absolute;
  inset: 28px auto 8px 16px;
  width: 23%;
  display: flex;
  align-items: flex-start;
  gap: 8px;
}

.corner.painter {
  inset-inline: auto 16px;
  flex-direction: row-reverse;
}

.person {
  flex: none;
  align-self: flex-end;
  display: flex;
  flex-direction: column;
  align-items: center;
  width: 46%;
}

.person :global(.figure) { width: 92% }
.person :global(.portrait) { display: none }
.active { --flourish: running }

.person b {
  padding: 3px 9px;
  border-radius: 11px;
  font: 700 0.8rem / 1.15 var(--font-heading);
  text-align: center;
  color: var(--paper);
  transition: background 0.2s, color 0.2s;
}

.active b {
  background: var(--gold);
  color: var(--ink);
}

.speech {
  margin: 14px 0 0;
  padding: 8px 11px;
  border-radius: 14px 14px 14px 2px;
  background: var(--paper);
  font: italic 0.85rem / 1.3 var(--font-heading);
  animation: speak 0.25s ease-out;
}

.painter .speech {
  border-radius: 14px 14px 2px 14px;
}

@keyframes speak {
  from { opacity: 0; scale: 0.85 }
}

/* There's no room beside the ring, so the two corners become a strip below it. */
@media (width < 900px) {
  .stage {
    display: grid;
    grid-template-columns: 1fr 1fr;
    background: #38193a;
  }

  .scene { grid-column: 1 / -1 }

  .corner {
    position: static;
    width: auto;
    min-width: 0;
    min-height: 72px;
    align-items: center;
    gap: 4px;
    padding: 3px 6px;
  }

  .person { align-self: center; width: 58px; gap: 2px }
  .person :global(.figure) { display: none }
  .person :global(.portrait) { display: block; width: 36px; height: 36px }
  .person b { padding: 1px 5px; border-radius: 7px; font: 700 0.62rem / 1.1 var(--font-sans) }
  .speech { margin: 0; padding: 5px 8px; font-size: 0.72rem }
}
