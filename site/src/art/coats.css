/* Some browsers won't paint with a pattern that's inside `display: none`. */
.tiles {
  position: absolute;
  width: 0;
  height: 0;
}

.swatch {
  position: absolute;
  inset: 0;
  width: 100%;
  height: 100%;
  border-radius: inherit;
}
