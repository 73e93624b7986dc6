.prompt {
  display: flex;
  align-items: center;
  gap: 8px 22px;
  min-height: 74px;
  margin-bottom: 10px;
  padding: 8px 26px 8px 24px;
  border-bottom: 1px solid var(--rule);
}

.words {
  flex: 1;
}

h2 {
  margin: 0;
  font: 700 1.15rem / 1.3 var(--font-heading);
}

h2.waiting {
  font-weight: 400;
  font-style: italic;
  color: var(--soft-ink);
}

p {
  margin: 2px 0 0;
  font-size: 0.92rem;
  color: var(--soft-ink);
}

p.trouble {
  color: var(--red);
  font-weight: 600;
}

.tally {
  display: flex;
  gap: 20px;
  margin: 0;
  text-align: center;
  white-space: nowrap;
}

dt {
  font-size: 0.68rem;
  letter-spacing: 0.06em;
  text-transform: uppercase;
  color: var(--soft-ink);
}

dd {
  margin: 0;
  font: 700 1.55rem / 1.15 var(--font-heading);
}

.hindsight dd {
  color: var(--red);
}

dd small {
  font: 0.8rem var(--font-sans);
}

.buttons {
  display: flex;
  gap: 8px;
}

.buttons .idle {
  opacity: 0.4;
  cursor: not-allowed;
}
