.office {
  display: flex;
}

.desk {
  flex: 1;
  min-width: 0;
}

.masthead {
  display: flex;
  flex-wrap: wrap;
  gap: 0.5rem 1.5rem;
  align-items: center;
  justify-content: space-between;
  padding: 0.6rem var(--gutter);
  background: var(--navy);
  color: #fff;
}

hgroup {
  gap: 0;
}

h1 {
  color: var(--yellow);
  font-size: 1.45rem;
  line-height: 1.1;
}

hgroup p {
  margin: 0;
  color: #c3cfdf;
  font-size: 0.8rem;
}

main {
  max-width: 72rem;
  margin-inline: auto;
  padding: 1.1rem var(--gutter) 3rem;
}

.pile {
  display: grid;
  grid-template-columns: minmax(0, 1fr);
  gap: 1.1rem;
}

.papers {
  display: grid;
  grid-template-columns: minmax(0, 9fr) minmax(0, 11fr);
  gap: 1.1rem;
  align-items: start;
}

@media (width < 50rem) {
  .papers {
    grid-template-columns: minmax(0, 1fr);
  }
}
