.comparison {
  display: grid;
  grid-template-columns: repeat(auto-fit, minmax(min(17rem, 100%), 1fr));
  gap: 0.9rem;
}

.wrong {
  --ink: var(--fault);
}

.proper {
  --ink: var(--success);
}

section {
  display: flex;
  flex-direction: column;
  max-width: 36rem;
  border: 1px solid var(--ink);
}

h3 {
  padding: 0.25rem 0.75rem;
  background: var(--ink);
  color: var(--paper);
  font-size: 0.95rem;
}

ul {
  flex: 1;
  margin: 0;
  padding: 0;
}

:is(li, .total) {
  display: flex;
  gap: 0.75rem;
  align-items: end;
  justify-content: space-between;
  margin: 0;
  padding: 0.25rem 0.75rem;
  line-height: 1.3;
}

li {
  font-size: 0.82rem;
}

li .figure {
  font-size: 0.9rem;
}

.formula {
  display: block;
}

.differs {
  background: color-mix(in srgb, var(--ink) 11%, transparent);
}

.differs .figure {
  color: var(--ink);
  font-weight: 700;
}

.total {
  padding-block: 0.4rem;
  border-top: 3px double var(--ink);
  font-weight: 700;
}

.lesson {
  display: flex;
  gap: 0.6rem;
  align-items: center;
  padding: 0.45rem 0.75rem;
  background: var(--marker);
  font: 1.1rem/1.3 var(--font-book);
}
