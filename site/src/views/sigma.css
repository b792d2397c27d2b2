/* This lies over the end of its line, so it adds nothing to the payslip's height. */
.sigma {
  position: absolute;
  inset: 0 0 auto auto;
  display: grid;
  place-items: center;
  width: var(--sigma-width);
  height: 2.2rem;
  min-height: 0;
  padding: 0;
  border-radius: 0;
  color: var(--muted-foreground);
  cursor: pointer;
}

:global(.line-take_home) + .sigma {
  height: 2.6rem;
}

.sigma:is(:hover, [aria-expanded="true"]) {
  color: var(--success);
}

/* A picked line swaps its two colors, and its Σ keeps them as they are. */
@media (forced-colors: active) {
  .sigma {
    background: ButtonFace;
  }
}

.sigma-key {
  display: flex;
  gap: 0.6rem;
  align-items: center;
  padding-inline: 0.9rem;
  font-size: 0.82rem;
  line-height: 1.35;
}

/* The answers keep to the left, so that neither is ever where a second tap on Σ would land. */
.question {
  display: grid;
  gap: 0.4rem;
  width: min(18rem, 100vw - 2rem);
  padding: 0.6rem 0.75rem 0.75rem;
  border: 2px solid var(--foreground);
  outline: none;
  background: var(--paper);
  line-height: 1.35;
}

.row {
  margin-top: 0.2rem;
}

/* payslip.css sets --margin, and runs its pipe down the side of this. */
.working {
  position: relative;
  padding: 0.2rem var(--margin) 0.6rem calc(var(--margin) + 2.1rem);
}

@media (width < 28rem) {
  /* The longest sums need the whole width, so the working covers the pipe. */
  .working {
    padding-inline-start: var(--margin);
  }

  .working > :global(section) {
    position: relative;
    z-index: 2;
    background: var(--paper);
  }
}
