.prompt {
  display: flex;
  align-items: center;
  gap: 8px 22px;
  min-height: 74px;
  margin-bottom: 10px;
  padding: 8px 26px 8px 24px;
  border-bottom: 1px solid var(--rule);
}

.words {
  flex: 1;
}

h2 {
  margin: 0;
  font: 700 1.15rem / 1.3 var(--font-heading);
}

h2.waiting {
  font-weight: 400;
  font-style: italic;
  color: var(--soft-ink);
}

p {
  margin: 2px 0 0;
  font-size: 0.92rem;
  color: var(--soft-ink);
}

p.trouble {
  color: var(--red);
  font-weight: 600;
}

p.advice {
  color: var(--green);
  font-weight: 600;
}

.tally {
  display: flex;
  gap: 20px;
  margin: 0;
  text-align: center;
  white-space: nowrap;
}

dt {
  font-size: 0.68rem;
  letter-spacing: 0.06em;
  text-transform: uppercase;
  color: var(--soft-ink);
}

dd {
  margin: 0;
  font: 700 1.55rem / 1.15 var(--font-heading);
}

.hindsight dd {
  color: var(--red);
}

dd small {
  font: 0.8rem var(--font-sans);
}

.buttons {
  display: flex;
  gap: 8px;
}

.buttons .idle {
  opacity: 0.4;
  cursor: not-allowed;
}

@media (width < 900px) {
  .prompt {
    flex-wrap: wrap;
    justify-content: space-between;
    gap: 4px 8px;
    margin-bottom: 6px;
    padding: 8px 12px;
  }

  /* This holds two lines of detail, so that the chart doesn't jump under a finger. */
  .words { flex-basis: 100%; min-height: 3.6rem }
  h2 { font-size: 0.95rem }
  p { font-size: 0.82rem; line-height: 1.35 }
  .buttons { gap: 4px }
  .buttons button { padding-inline: 8px; font-size: 0.82rem }
  .tally { gap: 10px; margin-left: auto }
  dt { font-size: 0.58rem; letter-spacing: 0.02em }
  dd { font-size: 1.15rem }
  dd small { font-size: 0.68rem }
}
