.programme {
  display: grid;
  gap: 20px;
  padding: 22px 28px 24px;
}

.pitch {
  margin: 0;
  font: 1.15rem / 1.5 var(--font-heading);
  text-align: center;
}

.pitch em {
  display: block;
  color: var(--red);
  font-weight: 700;
}

footer {
  display: flex;
  flex-wrap: wrap;
  justify-content: center;
  gap: 10px;
}
