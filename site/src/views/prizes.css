.goals {
  --rosette-height: 24px;
  display: grid;
  gap: 2px;
  margin: 10px 0 0;
  padding: 0;
  list-style: none;
  font-size: 0.82rem;
  white-space: nowrap;
  color: #f6e2c9;
}

.goals li {
  display: flex;
  align-items: center;
  gap: 6px;
  margin: 0;
  padding: 2px 10px 2px 6px;
  border-radius: 8px;
  background: #24132f73;
  transition: background 0.3s, color 0.3s;
}

.goals .held {
  background: var(--paper);
  color: var(--ink);
  font-weight: 700;
}

.award {
  --rosette-height: 84px;
  display: grid;
  justify-items: center;
  gap: 2px;
  margin: 6px 0 0;
  font: 700 0.95rem var(--font-heading);
  white-space: nowrap;
  color: var(--paper);
  animation: pin-on 0.7s cubic-bezier(0.3, 1.6, 0.5, 1);
}

@keyframes pin-on {
  from { scale: 0; rotate: -40deg }
}

@media (width < 900px) {
  .goals { --rosette-height: 18px; margin: 0; font-size: 0.72rem }
  .goals li { padding-block: 1px }
  .award { --rosette-height: 46px; margin: 0; font-size: 0.72rem }
}
