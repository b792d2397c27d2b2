.manual {
  min-height: 100%;
  background: var(--paper);
  font: 0.95rem/1.3 var(--font-book);
}

header {
  padding: 0.6rem 1rem 0.95rem;
  background:
    repeating-linear-gradient(-45deg, #111 0 8px, #0000 8px 16px) bottom / 100% 7px no-repeat,
    var(--yellow);
  color: #111;
}

header p {
  font: 700 0.75rem var(--font-heading);
  letter-spacing: 0.1em;
  text-transform: uppercase;
}

h2 {
  font-size: 1.45rem;
  letter-spacing: 0.01em;
  line-height: 1.1;
}

h3 {
  margin: 0.7rem 1rem 0.2rem;
  border-bottom: 2px solid;
  font-size: 0.9rem;
}

.rule {
  display: grid;
  grid-template-columns: 1.35rem minmax(0, 1fr);
  gap: 0.6rem;
  padding: 0.28rem 1rem;
  scroll-margin-block: 1rem 3.75rem;  /* This clears the drawer's Close bar. */
  transition: background 0.2s;
}

.rule[aria-current] {
  background: var(--marker);
}

.rule-number {
  height: 1.2rem;
  background: var(--foreground);
  color: var(--paper);
  font: 700 0.8rem/1.2rem var(--font-heading);
  text-align: center;
}

.codes {
  display: flex;
  gap: 0;
  margin: 0.4rem 0;
  border: 1px solid;
  font-size: 0.85rem;
  text-align: center;
}

.codes div {
  display: block;
  flex: 1;
  padding: 0.15rem;
}

.codes div + div {
  border-inline-start: 1px solid;
}

.codes dt {
  color: inherit;
}

.codes dd {
  margin: 0;
  font-weight: 700;
}

footer {
  display: flex;
  gap: 0.6rem;
  align-items: center;
  margin-top: 0.7rem;
  padding: 0.7rem 1rem;
  border-top: 2px solid;
  background: var(--marker);
  font-size: 0.88rem;
}
