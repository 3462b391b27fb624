/* The tabs stay in view, since every figure below them depends on which is chosen. */
.situations {
  position: sticky;
  top: 0;
  z-index: 5;
  display: flex;
  flex-wrap: wrap;
  gap: 0.5rem;
  margin: -0.6rem 0;
  padding: 0.6rem 0;
  border: 0;
  background: var(--page);
  box-shadow: none;
}

.situations :global([role=tab]) {
  flex: 1 0 auto;
  height: auto;
  margin: 0;
  padding: 0.55rem 0.8rem;
  justify-content: start;
  border: 1px solid var(--border);
  border-radius: 12px;
  background: var(--card);
  box-shadow: none;
  color: var(--foreground);
}

.situations :global([role=tab][aria-selected=true]) {
  border-color: light-dark(var(--deep-water), #4aaee8);
  background: var(--deep-water);
  color: white;
}

.situation { display: grid; padding-left: 0.65rem; border-left: 4px solid var(--play); line-height: 1.25; text-align: start }
.situation strong { font-size: 0.98rem }
.situation small { color: inherit; font-weight: 400; opacity: 0.8 }
.panels { display: grid; grid-template-columns: minmax(0, 1fr); gap: 1rem; margin: 0; padding: 0 }

/* Six tabs fit on one line of a small laptop, and on two of a phone. */
@media (max-width: 1200px) {
  .situations { gap: 0.3rem }
  .situations :global([role=tab]) { padding-inline: 0.45rem }
  .situation { padding-left: 0.35rem }
}

@media (max-width: 600px) {
  .situations :global([role=tab]) { flex-basis: 30%; padding-block: 0.45rem }
  .situation strong { font-size: 0.85rem }
  .situation small { font-size: 0.72rem }
}
