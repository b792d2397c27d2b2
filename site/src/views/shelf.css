aside {
  position: sticky;
  top: 0;
  flex: none;
  width: clamp(22rem, 30vw, 32rem);
  height: 100dvh;
  overflow-y: auto;
  box-shadow: -6px 0 14px -8px #0007;
}

/* A bar along the bottom can't hide part of a row, as a floating button would. */
.pull {
  position: fixed;
  z-index: 5;
  inset: auto 0 0;
  width: 100%;
  height: 2.75rem;
  border: 0;
  border-top: 2px solid #111;
  border-radius: 0;
  background: var(--yellow);
  color: #111;
  font: 700 1.05rem var(--font-heading);
  letter-spacing: 0.05em;
  text-transform: uppercase;
}

.drawer {
  display: block;
  padding: 0;
  background: var(--paper);
}

/* This has the focus when the drawer opens, and keys don't scroll what is round a fixed element. */
.drawer .pull {
  position: sticky;
  display: flex;
  margin: 0;
}
