.help {
  width: min(42rem, 100vw - 20px);
  max-width: none;
  color: var(--ink);
}

h2, h3 {
  font-family: var(--font-heading);
  outline: none;
}

h2 { font-size: 1.4rem }

p {
  color: inherit;
  line-height: 1.5;
}

.traps {
  display: grid;
  grid-template-columns: 1fr 1fr;
  gap: 12px;
}

figure {
  margin: 0;
  padding: 10px 12px 8px;
  border-radius: 10px;
  background: #f6e7c5;
}

rect { stroke: var(--ink); stroke-width: 1.5 }
circle { fill: #fffdf8 }
text { font: 700 14px var(--font-sans); text-anchor: middle; fill: var(--ink) }

figcaption {
  font-size: 0.82rem;
  text-align: center;
}

/* The rules are taller than most windows, so the way out stays in view. */
footer {
  position: sticky;
  bottom: 0;
  padding-top: 8px;
  background: var(--paper);
  box-shadow: 0 2rem var(--paper);
}
