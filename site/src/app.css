main {
  display: grid;
  gap: 1rem;
  align-items: start;
  max-width: 90rem;
  margin: 0 auto;
  padding: 1rem 1.25rem 3rem;
}

.results { display: grid; grid-template-columns: minmax(0, 1fr); gap: 1rem }
