.stage {
  position: relative;
}

.corner {
  position: absolute;
  inset: 28px auto 8px 16px;
  width: 23%;
  display: flex;
  align-items: flex-start;
  gap: 8px;
}

.corner.painter {
  inset-inline: auto 16px;
  flex-direction: row-reverse;
}

.person {
  flex: none;
  align-self: flex-end;
  display: grid;
  justify-items: center;
  width: 46%;
}

.person :global(.figure) { width: 92% }
.person :global(.portrait) { display: none }
.active { --flourish: running }

.person b {
  padding: 2px 9px;
  border-radius: 99px;
  font: 700 0.8rem / 1.3 var(--font-heading);
  white-space: nowrap;
  color: var(--paper);
  transition: background 0.2s, color 0.2s;
}

.active b {
  background: var(--gold);
  color: var(--ink);
}

.speech {
  margin: 14px 0 0;
  padding: 8px 11px;
  border-radius: 14px 14px 14px 2px;
  background: var(--paper);
  font: italic 0.85rem / 1.3 var(--font-heading);
  animation: speak 0.25s ease-out;
}

.painter .speech {
  border-radius: 14px 14px 2px 14px;
}

@keyframes speak {
  from { opacity: 0; scale: 0.85 }
}
