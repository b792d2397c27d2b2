.machine {
  display: grid;
  grid-template-columns: minmax(0, 1fr);
}

/* The mask tears the top of the tape into teeth. */
.tape {
  max-height: 9.5rem;
  margin-inline: 0.9rem;
  padding: 0.9rem 0.75rem 0.4rem;
  overflow-y: auto;
  background: var(--paper);
  font-size: 0.82rem;
  white-space: normal;
  mask: conic-gradient(from 135deg at top, #000 90deg, #0000 0) 50% / 12px 100%;
}

.tape p {
  display: flex;
  gap: 0.75rem;
  justify-content: space-between;
}

.tape span {
  overflow-wrap: anywhere;
}

form {
  display: flex;
  flex-direction: row;
  gap: 0.5rem;
  padding: 0.55rem;
  border-radius: 0.5rem;
  background: light-dark(var(--navy), #2b405c);
  box-shadow: 0 6px 12px -6px #0008;
}

input {
  flex: 1;
  min-width: 0;
  background: var(--paper);
}

button {
  width: 2.75rem;
  border: 0;
  background: var(--yellow);
  color: #111;
  font-size: 1.2rem;
  font-weight: 700;
}

.jam {
  margin-top: 0.4rem;
  color: var(--fault);
  font-size: 0.85rem;
}
