.answer {
  display: grid;
  gap: 0.7rem;
  padding: 0.75rem 1rem 0.9rem;
  border-top: 2px dashed var(--rule);
}

:is(.prompt, form) {
  min-height: 4.25rem;
}

.prompt {
  display: flex;
  gap: 0.85rem;
  align-items: center;
  padding-inline-start: 0.25rem;
  line-height: 1.35;
}

.prompt strong {
  display: block;
}

form {
  display: grid;
  grid-template-columns: minmax(0, 1fr) auto;
  gap: 0.25rem 0.5rem;
  align-items: center;
}

form button {
  place-self: center stretch;
}

label {
  font-weight: 700;
}

output {
  min-width: 6rem;
  min-height: 1lh;
  text-align: end;
}

.problem {
  grid-column: 1 / -1;
  color: var(--fault);
  font-size: 0.85rem;
}

.other-moves {
  display: flex;
  flex-wrap: wrap;
  gap: 0.5rem;
  justify-content: space-between;
}
