@import "stet/look";

@palette { color: #1f5c99; gray: warm; buttons: ink }

/* This sheet has what the views share. Each view's own rules are in the .css file beside it. */
:root {
  --radius: 3px;
  --font-size: 0.9375rem;
  --font-sans: "Helvetica Neue", "Segoe UI", Roboto, Arial, sans-serif;
  --font-heading: "Avenir Next Condensed", Bahnschrift, "Arial Narrow", "Liberation Sans Narrow",
    sans-serif-condensed, sans-serif;
  --font-book: Charter, Georgia, "Liberation Serif", serif;
  --font-figures: ui-monospace, Menlo, Consolas, "Liberation Mono", monospace;
  --gutter: clamp(0.75rem, 2vw, 1.75rem);

  --navy: #16283f;
  --yellow: #f6c832;
  --desk: light-dark(#e9e3d4, #12161c);
  --paper: light-dark(#fffdf8, #1e242d);
  --rule: light-dark(#d9d2c0, #39424f);
  --marker: light-dark(#fdf0b4, #4a4015);
  --fault: light-dark(#b82a1c, #ff8f80);
  --flow: light-dark(#1f5c99, #86bcf5);

  --background: var(--paper);
  --card: var(--paper);
  --popover: var(--paper);
  --secondary: light-dark(#f0ebdd, #272f3a);
}

html,
body {
  background: var(--desk);
}

/* On a narrow screen, the manual's bar covers the bottom of the window. */
html:has(.pull) {
  scroll-padding-bottom: 2.75rem;
}

h1,
h2,
h3 {
  margin: 0;
  font-family: var(--font-heading);
  font-weight: 700;
  letter-spacing: 0.04em;
  text-transform: uppercase;
}

p {
  margin: 0;
}

.figure {
  font-family: var(--font-figures);
  white-space: nowrap;
}

.pile {
  display: grid;
  grid-template-columns: minmax(0, 1fr);
  gap: 1.1rem;
}

.paper {
  background: var(--paper);
  box-shadow: 0 0 0 1px var(--rule), 0 6px 14px -8px #0005;
}

.paper > header {
  display: flex;
  flex-wrap: wrap;
  gap: 0 1rem;
  align-items: baseline;
  justify-content: space-between;
  padding: 0.55rem 1rem 0.4rem;
  border-bottom: 2px solid var(--foreground);
}

.paper > header h2 {
  font-size: 1.1rem;
}

.note {
  display: grid;
  gap: 0.6rem;
  padding: 0.85rem 1rem 1rem;
  outline: none;
  scroll-margin: 1rem;
  animation: arrive 0.35s ease-out;
}

.note h2 {
  font-size: 1.2rem;
  line-height: 1.1;
}

.note ol {
  margin: 0;
}

@keyframes arrive {
  from {
    opacity: 0;
    translate: 0 0.4rem;
  }
}

@media (prefers-reduced-motion: reduce) {
  *,
  ::before,
  ::after {
    animation: none !important;
    transition: none !important;
  }
}
