.line {
  position: relative;
  display: flex;
  gap: 0.6rem;
  align-items: center;
  min-height: 2.2rem;
  padding: 0 1rem;
  font-weight: 400;
}

.title {
  margin-inline-end: auto;
}

.amount {
  font-size: 1rem;
}

:is(.line-gross, .line-taxable, .line-take_home) {
  box-shadow: inset 0 1px var(--rule);
  font-weight: 700;
}

.line-take_home {
  min-height: 2.6rem;
  box-shadow: inset 0 2px var(--foreground);
}

/* The line numbers are valves on one pipe, down which a correction flows. */
.line::before {
  content: "";
  position: absolute;
  inset: 0 auto 0 calc(1.75rem - 2px);
  width: 4px;
  background: var(--rule);
}

.line-basic::before {
  top: 50%;
}

.line-take_home::before {
  bottom: 50%;
}

.valve {
  z-index: 1;
  display: grid;
  flex: none;
  place-items: center;
  width: 1.5rem;
  height: 1.5rem;
  border: 2px solid var(--input);
  border-radius: 50%;
  background: var(--paper);
  font: 700 0.8rem/1 var(--font-heading);
}
