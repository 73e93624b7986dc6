@import "stet/look";

@palette { color: #b8283a; gray: warm }

:root {
  --night: #24132f;
  --ink: #33202f;
  --soft-ink: #6e5860;
  --paper: #fff8e9;
  --rule: #e6d5b4;
  --red: #b8283a;
  --green: #0d6b4f;
  --gold: #f3c14f;
  --radius: 10px;
  --font-heading: "Iowan Old Style", "Palatino Linotype", Palatino, Georgia, "DejaVu Serif", serif;
}

body {
  background: var(--night) radial-gradient(120% 60% at 50% 0, #4a2247, transparent) no-repeat;
  color: var(--ink);
  min-height: 100dvh;
}

.page {
  max-width: 1240px;
  margin: 0 auto;
  padding: 0 20px 20px;
  background: none;
}

.paper button:not(.plain, .ghost, .primary, [aria-pressed]) {
  background: #f3e4c2;
}

.paper button:not(.plain, .primary, [aria-pressed], :disabled):hover {
  background: #ecd6a5;
}

.tent {
  padding: 0;
  border-radius: 16px;
  overflow: clip;
  box-shadow: 0 0 0 2px #f3c14f73, 0 20px 50px #0008;
}

.scene {
  height: min(clamp(215px, 30vh, 270px), 20.5vw);
}

.paper {
  background: var(--paper);
}

@media (width < 900px) {
  .page { padding: 0 6px 10px }
  .scene { height: min(210px, 41vw) }
}

@media (prefers-reduced-motion: reduce) {
  *, *::before, *::after {
    animation: none !important;
    transition: none !important;
  }
}

.coat-blank { fill: #fffdf8 }
.coat-dapple { fill: url(#coat-dapple) }
.coat-leopard { fill: url(#coat-leopard) }
.coat-stars { fill: url(#coat-stars) }
.coat-hearts { fill: url(#coat-hearts) }
.coat-harlequin { fill: url(#coat-harlequin) }
.coat-daisies { fill: url(#coat-daisies) }
.coat-moons { fill: url(#coat-moons) }
