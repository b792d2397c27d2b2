.terms {
  display: flex;
  flex-wrap: wrap;
  gap: 0.5rem 0.75rem;
  justify-content: space-between;
  margin: 0;
  padding: 0.65rem 1rem;
}

.terms div {
  display: block;
}

dt {
  color: var(--muted-foreground);
  font-size: 0.78rem;
}

dd {
  margin: 0;
  font: 700 1rem var(--font-figures);
}

.memo {
  margin: 0 1rem 0.6rem;
  padding: 0.4rem 0.7rem;
  background: var(--marker);
  box-shadow: 0 1px 2px #0003;
  rotate: -0.6deg;
}

.place {
  font-weight: 700;
}

.ground {
  color: var(--muted-foreground);
  font-weight: 400;
}

.aloft {
  color: var(--flow);
}

.holiday {
  color: light-dark(#226b34, #86d99a);
}

.sick {
  color: light-dark(#7a3fa0, #d3a6f2);
}

.timesheet :global(:is(th, td)) {
  height: 2.05rem;
  padding-block: 0;
  padding-inline: 1rem 0;
}

.timesheet :global(:is(th, td):not(:first-child)) {
  padding-inline-start: 0.5rem;
}
