.payslip {
  --margin: 1rem;
  --pipe: calc(var(--margin) + 0.75rem - 2px);
  --sigma-width: 2.5rem;

  scroll-margin: 1rem;
}

.payslip-row {
  position: relative;
  scroll-margin: 0.5rem;
}

.line {
  position: relative;
  display: flex;
  gap: 0.6rem;
  align-items: center;
  min-height: 2.2rem;
  padding: 0 var(--sigma-width) 0 var(--margin);
  font-weight: 400;
}

.title {
  margin-inline-end: auto;
}

.amount {
  font-size: 1rem;
}

:is(.line-gross, .line-taxable, .line-take_home) {
  box-shadow: inset 0 1px var(--rule);
  font-weight: 700;
}

.line-take_home {
  min-height: 2.6rem;
  box-shadow: inset 0 2px var(--foreground);
}

/* The line numbers are valves on one pipe, down which a correction flows. */
.line::before,
.payslip-row > :global(.working)::before {
  content: "";
  position: absolute;
  inset: 0 auto 0 var(--pipe);
  width: 4px;
  background: var(--rule);
}

.line-basic::before {
  top: 50%;
}

.line-take_home::before {
  bottom: 50%;
}

.valve {
  z-index: 2;
  display: grid;
  flex: none;
  place-items: center;
  width: 1.5rem;
  height: 1.5rem;
  border: 2px solid var(--input);
  border-radius: 50%;
  background: var(--paper);
  font: 700 0.8rem/1 var(--font-heading);
}

button.line {
  width: 100%;
  border-radius: 0;
  cursor: pointer;
}

button.line:hover {
  background: color-mix(in srgb, var(--marker) 45%, transparent);
}

button.line[aria-pressed="true"] {
  background: var(--marker);
}

[aria-pressed="true"] .valve {
  border-color: #111;
  background: var(--yellow);
  color: #111;
}

/* The picked line swaps the two colors that the others have. */
@media (forced-colors: active) {
  button.line[aria-pressed="true"] {
    forced-color-adjust: none;
    background: ButtonText;
    color: ButtonFace;
  }
}

.line-take_home ~ :global(.working)::before {
  content: none;
}

.downstream ~ :global(.working)::before {
  z-index: 1;
  bottom: -1.1rem;
  background: var(--flow);
}

/* Each rule below gives a line's final look, and its animation starts once the flow has reached it. */
.downstream {
  --ink: var(--flow);
}

.source {
  --ink: var(--fault);
}

.downstream:not(.line-take_home)::after {
  content: "";
  position: absolute;
  z-index: 1;
  inset: 50% auto -50% var(--pipe);
  width: 4px;
  background: var(--flow);
  transform-origin: top;
  animation: pour 260ms linear var(--reached) backwards;
}

.changed {
  background: color-mix(in srgb, var(--ink) 8%, transparent);
  animation: flash 0.9s var(--reached) backwards;
}

.changed .valve {
  border-color: var(--ink);
  background: var(--ink);
  color: var(--paper);
  animation: open-valve 0.3s var(--reached) backwards;
}

.change {
  display: grid;
  color: var(--ink);
  font-size: 0.78rem;
  line-height: 1.1;
  text-align: end;
  animation: appear 0.4s var(--reached) backwards;
}

.change small {
  color: inherit;
  font: 700 0.68rem/1.1 var(--font-heading);
  letter-spacing: 0.05em;
  text-transform: uppercase;
  white-space: nowrap;
}

del {
  min-width: 7ch;
  color: var(--muted-foreground);
  font-size: 0.85rem;
  font-weight: 400;
  text-align: end;
  animation: step-aside 0.4s var(--reached) backwards;
}

.changed .amount {
  min-width: 7ch;
  color: var(--ink);
  font-weight: 700;
  text-align: end;
  animation: appear 0.4s calc(var(--reached) + 0.15s) backwards;
}

:is(del, .amount) {
  flex: none;
}

/* If a title has to wrap, its two rows still fit in the line. */
.changed .title {
  line-height: 1.1;
}

@media (width < 28rem) {
  .payslip {
    --margin: 0.25rem;
    --sigma-width: 1.75rem;
  }

  .changed {
    column-gap: 0.35rem;
  }

  .changed .title {
    padding-inline-start: 0.25rem;
  }
}

@keyframes pour {
  from { scale: 1 0 }
}

@keyframes flash {
  from { background: transparent }
  25% { background: color-mix(in srgb, var(--ink) 28%, transparent) }
}

@keyframes open-valve {
  from { border-color: var(--input); background: var(--paper); color: var(--foreground) }
  60% { scale: 1.25 }
}

@keyframes step-aside {
  from { translate: 4.8rem; color: var(--foreground); text-decoration-color: transparent }
}

@keyframes appear {
  from { opacity: 0; translate: 0 -0.5rem }
}
