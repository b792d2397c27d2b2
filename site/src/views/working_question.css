/* The answers keep to the left, so that neither is ever where a second tap on Σ would land. */
.question {
  display: grid;
  gap: 0.4rem;
  width: min(18rem, 100vw - 2rem);
  padding: 0.6rem 0.75rem 0.75rem;
  border: 2px solid var(--foreground);
  outline: none;
  background: var(--paper);
  line-height: 1.35;
}

.row {
  margin-top: 0.2rem;
}
