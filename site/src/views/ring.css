.ring {
  display: block;
  width: 100%;
  height: 100%;
}

.performer {
  transition: translate 0.55s ease-out, opacity 0.35s, visibility 0.35s;
  animation: enter 0.55s ease-out;
}

.performer.away {
  --trot: paused;
  opacity: 0;
  visibility: hidden;
}

text {
  font: italic 700 17px var(--font-heading);
  text-anchor: middle;
  fill: #6b3a1c;
}

@keyframes enter {
  from { translate: -470px 0; opacity: 0 }
}
