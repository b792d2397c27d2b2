aside {
  position: sticky;
  top: 0;
  flex: none;
  width: clamp(22rem, 30vw, 32rem);
  height: 100dvh;
  overflow-y: auto;
  box-shadow: -6px 0 14px -8px #0007;
}

.pull {
  position: fixed;
  z-index: 5;
  inset: auto 0.75rem 0.75rem auto;
  border: 2px solid #111;
  background: var(--yellow);
  box-shadow: 0 3px 8px #0005;
  color: #111;
  font-weight: 700;
}

.drawer {
  display: block;
  padding: 0 0 3.5rem;
  background: var(--paper);
}
