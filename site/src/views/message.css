.message {
  display: flex;
  gap: 1rem;
  align-items: center;
  outline: none;
  animation: arrive 0.4s ease-out;
}

.portrait {
  flex: none;
  width: 3.5rem;
  height: 3.5rem;
  border: 2px solid currentColor;
  font-size: 1.2rem;
}

.sender {
  display: flex;
  flex-wrap: wrap;
  gap: 0.15rem 0.6rem;
  align-items: center;
}

.case-number {
  padding: 0 0.45rem;
  background: var(--foreground);
  color: var(--paper);
  font: 700 0.85rem/1.5 var(--font-heading);
  letter-spacing: 0.06em;
  text-transform: uppercase;
}

blockquote {
  margin: 0.2rem 0 0;
  padding: 0;
  border: 0;
  color: var(--foreground);
  font: italic clamp(1.3rem, 2.1vw, 1.75rem) / 1.2 var(--font-book);
  text-wrap: pretty;
}
