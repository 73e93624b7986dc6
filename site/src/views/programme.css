.poster {
  position: relative;
}

.hosts {
  --flourish: running;
  position: absolute;
  inset: 24% 8% 4%;
  display: flex;
  justify-content: space-between;
}

.programme {
  display: grid;
  grid-template-columns: 1fr 1fr;
  gap: 18px 32px;
  padding: 22px 28px 24px;
}

.pitch, .to-puzzles, footer {
  grid-column: 1 / -1;
}

.to-puzzles {
  justify-self: center;
  margin-top: -6px;
}

.pitch {
  margin: 0;
  font: 1.15rem / 1.5 var(--font-heading);
  text-align: center;
}

.pitch em {
  display: block;
  color: var(--red);
  font-weight: 700;
}

footer {
  display: flex;
  flex-wrap: wrap;
  justify-content: center;
  gap: 10px;
}

section {
  display: grid;
  align-content: start;
  gap: 8px;
}

h2 {
  margin: 0;
  font: 700 1.3rem / 1.1 var(--font-heading);
}

section > p {
  margin: -2px 0 2px;
  font-size: 0.92rem;
  color: var(--soft-ink);
}

.opponent {
  display: flex;
  align-items: center;
  gap: 12px;
  min-height: 62px;
  padding: 4px 14px 4px 10px;
  border: 1.5px solid var(--rule);
  border-radius: 12px;
  background: #fffdf8;
  text-align: start;
  transition: border-color 0.15s, translate 0.15s;
}

.opponent:hover {
  border-color: var(--red);
  translate: 0 -1px;
}

.puzzle {
  min-height: 72px;
  padding-left: 16px;
}

.billing {
  flex: 1;
  display: grid;
}

.billing b { font: 700 1.02rem var(--font-heading) }
.billing small { font-size: 0.85rem; color: var(--soft-ink) }
.billing .lesson { font-size: 0.8rem; color: var(--green) }
.billing i { font-weight: 400; color: var(--soft-ink) }

@media (width < 900px) {
  .hosts { display: none }
}

@media (width < 640px) {
  .programme { grid-template-columns: 1fr; padding: 16px 14px }
  .pitch { font-size: 1rem }
}
