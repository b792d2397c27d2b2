figure {
  margin: 0.35rem 0 0;
}

figcaption {
  color: var(--muted-foreground);
  font-size: 0.8rem;
  font-style: italic;
}

.dials {
  display: flex;
  gap: 1.2rem;
}

.dials div {
  display: flex;
  gap: 0.4rem;
  align-items: center;
  font: 0.75rem/1.2 var(--font-sans);
}

.dials b {
  display: block;
}

.dials svg {
  width: 1.7rem;
}

.sweep {
  fill: none;
  stroke: var(--yellow);
  stroke-width: 10;
}

.outline {
  fill: none;
  stroke: currentColor;
  stroke-width: 1.5;
}

.stream {
  fill: none;
  stroke: light-dark(var(--yellow), #6b5712);
  stroke-width: 4;
}

.liquid {
  fill: light-dark(var(--yellow), #6b5712);
}

text {
  fill: currentColor;
  font: 10px var(--font-sans);
  text-anchor: middle;
}

.tank-title {
  font-size: 11px;
  font-weight: 700;
}
