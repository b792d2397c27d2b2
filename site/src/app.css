.office {
  display: flex;
}

.room {
  flex: 1;
  min-width: 0;
}

.masthead {
  display: flex;
  flex-wrap: wrap;
  gap: 0.5rem 1.5rem;
  align-items: center;
  justify-content: space-between;
  padding: 0.6rem var(--gutter);
  background: var(--navy);
  color: #fff;
}

hgroup {
  gap: 0;
  margin-inline-end: auto;
}

h1 {
  color: var(--yellow);
  font-size: 1.45rem;
  line-height: 1.1;
}

hgroup p {
  margin: 0;
  color: #c3cfdf;
  font-size: 0.8rem;
}

.tally {
  display: flex;
  gap: 0.5rem;
  align-items: center;
  font-size: 0.8rem;
  line-height: 1.15;
}

.tally b {
  display: block;
  font-size: 1rem;
}

.model {
  width: 5rem;
}

.rooms {
  gap: 0;
  padding: 2px;
  border: 1px solid #5b7395;
  border-radius: 4px;
  background: none;
  box-shadow: none;
}

.rooms :global([role="tab"]) {
  min-height: 2rem;
  margin: 0;
  padding: 0 0.9rem;
  border: 0;
  border-radius: 2px;
  box-shadow: none;
  color: #fff;
  font: 700 1rem var(--font-heading);
  letter-spacing: 0.05em;
  text-transform: uppercase;
}

.rooms :global([aria-selected="true"]) {
  background: var(--yellow);
  color: #111;
}

main {
  max-width: 72rem;
  margin-inline: auto;
  padding: 1.1rem var(--gutter) 4rem;
}

.notice {
  display: flex;
  flex-wrap: wrap;
  gap: 0.5rem;
  align-items: center;
  justify-content: space-between;
  padding: 0.5rem 1rem;
  border: 2px solid var(--yellow);
  background: var(--marker);
}

.papers {
  display: grid;
  grid-template-columns: minmax(0, 9fr) minmax(0, 11fr);
  gap: 1.1rem;
  align-items: start;
}

@media (width < 50rem) {
  .papers {
    grid-template-columns: minmax(0, 1fr);
  }
}
