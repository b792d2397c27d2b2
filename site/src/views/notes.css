.note {
  display: grid;
  gap: 0.6rem;
  padding: 0.85rem 1rem 1rem;
  scroll-margin: 1rem;
  animation: arrive 0.35s ease-out;
}

h2 {
  font-size: 1.2rem;
  line-height: 1.1;
}
