.masthead {
  display: flex;
  align-items: center;
  gap: 8px;
  height: 56px;
}

h1 {
  margin: 0 auto 0 0;
  font: 700 1.6rem / 1 var(--font-heading);
  color: var(--gold);
}

h1 i {
  font-size: 0.72em;
  font-weight: 400;
  color: var(--paper);
}

button {
  background: none;
  color: var(--paper);
}

button:hover {
  background: #ffffff1f;
}

@media (width < 640px) {
  .masthead { height: 46px; gap: 0; padding-left: 6px }
  h1 { font-size: 1.15rem }
}
