.halves { display: grid; grid-template-columns: minmax(0, 1fr); gap: 1.5rem }
.comparison { display: flex; flex-direction: column; gap: 0.6rem }
.pickers { display: flex; gap: 0.6rem; align-items: center }
.pickers select { flex: 1; width: 0; font-weight: 600 }

@media (min-width: 1250px) {
  .halves { grid-template-columns: minmax(0, 5fr) minmax(0, 6fr) }
}
