.goal {
  position: sticky;
  top: 0;
  z-index: 2;
  display: flex;
  align-items: center;
  justify-content: center;
  gap: 14px;
  height: 34px;
  padding: 0 12px;
  background: var(--gold);
  white-space: nowrap;
}

h2 {
  margin: 0;
  overflow: hidden;
  font: italic 1rem / 1.4 var(--font-heading);
  text-overflow: ellipsis;
}

b {
  padding: 1px 10px;
  border-radius: 12px;
  background: var(--ink);
  color: var(--paper);
}

@media (width < 640px) {
  .goal { gap: 8px; height: 30px; font-size: 0.82rem }
  h2 { margin-right: auto; font-size: 0.85rem }
}
