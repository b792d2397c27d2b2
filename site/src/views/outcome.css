.outcome {
  display: grid;
  gap: 0.7rem;
  padding: 0.85rem 1rem 0.9rem;
  border-top: 2px dashed var(--rule);
  outline: none;
}

:is(.settled, .onward) {
  display: grid;
  grid-template-columns: minmax(0, 1fr) auto;
  gap: 1rem;
  align-items: center;
}

.settled {
  min-height: 4rem;
}

.settlement {
  font-weight: 700;
}

.reply {
  font: italic 1.05rem/1.25 var(--font-book);
}

.credit {
  color: var(--muted-foreground);
  font-size: 0.85rem;
  line-height: 1.35;
}

.stamp {
  padding: 0.05rem 0.55rem;
  border: 4px double;
  border-radius: 0.3rem;
  color: var(--success);
  font: 700 1.3rem var(--font-heading);
  letter-spacing: 0.08em;
  text-transform: uppercase;
  rotate: -7deg;
  animation: thump 0.25s ease-in 0.2s backwards;
}

@keyframes thump {
  from { opacity: 0; scale: 1.3 }
}
