.situations { display: flex; gap: 0.5rem; margin: 0; padding: 0; border: 0; box-shadow: none; overflow-x: auto }

.situations :global([role=tab]) {
  flex: 1 0 auto;
  height: auto;
  margin: 0;
  padding: 0.55rem 0.8rem;
  justify-content: start;
  border: 1px solid var(--border);
  border-radius: 12px;
  background: var(--card);
  box-shadow: none;
  color: var(--foreground);
}

.situations :global([role=tab][aria-selected=true]) {
  border-color: light-dark(var(--deep-water), #4aaee8);
  background: var(--deep-water);
  color: white;
}

.situation { display: grid; padding-left: 0.65rem; border-left: 4px solid var(--play); line-height: 1.25; text-align: start }
.situation strong { font-size: 0.98rem }
.situation small { color: inherit; font-weight: 400; opacity: 0.8 }
.panels { display: grid; grid-template-columns: minmax(0, 1fr); gap: 1rem; margin: 0; padding: 0 }
