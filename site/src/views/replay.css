.panel:focus { outline: none }
.panel > header { column-gap: 0.5rem }
select { flex: 1 1 12rem; width: 10rem; max-width: 17rem }
button { min-width: 6rem }

.moment { display: flex; flex-wrap: wrap; gap: 0.6rem 1.5rem; margin-bottom: 0.8rem }
.board {
  display: grid;
  grid-template-columns: 6rem 7.5rem;
  align-content: center;
  padding: 0.5rem 0.9rem;
  border-left: 6px solid var(--play);
  border-radius: 10px;
  background: var(--deep-water);
  color: white;
  font-variant-numeric: tabular-nums;
}

.board b { grid-row: span 2; align-self: center; color: var(--ball); font-size: 1.8rem }
h3 { margin: 0 0 0.25rem; font-size: 0.8rem }
#in-water { width: 21.7rem; max-width: 100% }
#excluded { min-height: 4.2rem }
#excluded :global(.lineup) { flex-wrap: wrap }

.key { display: flex; flex-wrap: wrap; gap: 0.2rem 1.2rem; justify-content: center; margin-top: 0.6rem }
.key span::before { content: ""; display: inline-block; width: 1rem; height: 0.7rem; margin-right: 0.35rem; background: var(--play); vertical-align: middle }
.key .serving::before { height: 4px; background: #e5352b }
