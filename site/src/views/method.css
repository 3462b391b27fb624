footer { display: grid; grid-template-columns: repeat(auto-fit, minmax(15rem, 1fr)); gap: 1rem 2rem; padding: 0.5rem 1.25rem }
h2 { margin: 0 0 0.2rem; font-size: 0.9rem }
