.panel > header { align-items: center; margin-bottom: 0.4rem }
.charts { display: grid; gap: 1rem }
.beside { display: flex; flex-direction: column; gap: 0.8rem; min-width: 0 }
figure { margin: 0 }
figcaption { margin: 0 0 0.35rem; color: var(--muted-foreground); font-size: 0.85rem }

/* There's always room for two lines of scorers, so that the page doesn't jump when a shot is shown. */
.detail { position: relative; flex: 1; min-height: 12.6rem; padding: 0.8rem; border-radius: 10px; background: var(--page) }
.detail :global(.lineup) { margin-top: 0.7rem }

/* The buttons that step through the shots are to the right of the first line. */
.detail :global(p:first-child) { min-height: 1.6rem; margin-right: 5.8rem }
.steps { position: absolute; top: 0.6rem; right: 0.6rem; display: flex; gap: 0.25rem }

@media (min-width: 800px) {
  .charts { grid-template-columns: minmax(0, 6fr) minmax(0, 5fr) }
}
