.span {
  position: absolute;
}

.axis {
  position: relative;
  height: var(--axis-height);
  font-size: 0.72rem;
  font-variant-numeric: tabular-nums;
  color: var(--soft-ink);
}

.axis span {
  position: absolute;
  translate: -50% 0;
}

.crowds {
  position: absolute;
  inset: var(--gate-height) 0 0;
  display: flex;
}

.crowd {
  flex: 1;
  display: flex;
  flex-direction: column-reverse;
  justify-content: flex-end;
  gap: 1px;
  padding: 4px 1.5px;
}

.crowd i {
  height: 5px;
  border-radius: 2px;
  background: #efe2c6;
}

.crowd .taken { background: #a98452 }
.crowd.full .taken { background: var(--red) }
.crowd.full { background: #b8283a17 }

.bar, .trace {
  top: calc(var(--top) + 4px);
  height: calc(var(--row-height) - 8px);
  border: 1.5px solid var(--ink);
  border-radius: min(8px, 25%) / 8px;
}

.trace {
  border-style: dashed;
  opacity: 0.14;
}

.bar {
  container-type: inline-size;
  z-index: 1;
  display: grid;
  place-content: center;
  transition: top 0.45s cubic-bezier(0.3, 1.25, 0.6, 1), opacity 0.3s, box-shadow 0.2s;
}

.bar b {
  position: relative;
  padding: 0 4px;
  border-radius: 5px;
  background: #fffdf8ed;
  font-size: 0.7rem;
  line-height: 1.35;
}

.bar .name + .initial { display: none }

.bar.marked {
  box-shadow: 0 0 0 1.5px var(--paper), 0 0 0 4px var(--red);
}

/* The peak stands in the gap above its bar, and is never wider than the bar. So no other bar
   covers it, and it leaves the pattern and the label clear. */
.peak {
  position: absolute;
  top: -8px;
  left: 50%;
  translate: -50% 0;
  width: min(20px, 100% + 2px);
  height: 10px;
  fill: var(--ink);
}

.bar.washed {
  z-index: 0;
  opacity: 0.55;
}

@container (width < 62px) {
  .bar .name { padding: 0 1px; font-size: 0.62rem }
}

@container (width < 47px) {
  .bar .name { display: none }
  .bar .name + .initial { display: block }
}

/* On a short bar the initial shrinks to fit, and sits below the first row of the pattern. */
@container (width < 32px) {
  .bar.short .initial {
    position: absolute;
    bottom: 1px;
    left: 50%;
    translate: -50% 0;
    padding: 0 3cqw;
    border-radius: 3px;
    font-size: min(0.7rem, 70cqw);
    line-height: 1.1;
  }
}

@media (width < 640px) {
  .crowd { padding-inline: 0.5px }
  .bar, .trace { border-width: 1px; border-radius: 4px }
  .bar b { padding: 0 2px; font-size: 0.62rem }
  .bar.marked { box-shadow: 0 0 0 1px var(--paper), 0 0 0 3px var(--red) }
  .bar.short .initial { display: none }
}

@media (forced-colors: active) {
  .crowd, .bar { forced-color-adjust: none }
  .crowd i { background: color-mix(in srgb, var(--ink) 12%, var(--paper)) }
  .crowd .taken { background: var(--ink) }
  .crowd.full { background: color-mix(in srgb, var(--red) 25%, transparent) }
  .bar b { background: var(--paper); color: var(--ink) }
}
