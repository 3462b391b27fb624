.panel > header { align-items: center; margin-bottom: 0.4rem }
.charts { display: grid; gap: 1rem }
.beside { display: flex; flex-direction: column; gap: 0.8rem; min-width: 0 }
figure { margin: 0 }
figcaption { margin: 0 0 0.35rem; color: var(--muted-foreground); font-size: 0.85rem }

.legend { display: flex; flex-wrap: wrap; gap: 0.4rem 0.9rem; margin: 0; padding: 0; font-size: 0.85rem; list-style: none }
.legend li { display: flex; gap: 0.3rem; align-items: center; margin: 0 }
.legend svg { width: 1.25rem; border-radius: 5px; background: #0d679f; pointer-events: none }

.detail { position: relative; flex: 1; min-height: 8rem; padding: 0.8rem; border-radius: 10px; background: var(--page) }
.detail p { margin: 0 4rem 0 0 }
.detail :global(.lineup) { margin-top: 0.7rem }
.steps { position: absolute; top: 0.6rem; right: 0.6rem; display: flex; gap: 0.25rem }

@media (min-width: 800px) {
  .charts { grid-template-columns: minmax(0, 6fr) minmax(0, 5fr) }
}
