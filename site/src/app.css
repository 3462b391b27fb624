main {
  display: grid;
  gap: 1rem;
  align-items: start;
  max-width: 90rem;
  margin: 0 auto;
  padding: 1rem 1.25rem 3rem;
}

.results { display: grid; grid-template-columns: minmax(0, 1fr); gap: 1rem }

@media (min-width: 1000px) {
  main { grid-template-columns: 15.5rem minmax(0, 1fr) }
}

@media (max-width: 600px) {
  main { padding-inline: 0.5rem }
}
