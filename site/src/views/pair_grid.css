.grid { --cap-size: 100%; display: grid; grid-template-columns: auto repeat(13, minmax(0, 1fr)); gap: 2px; align-items: center }
.player { display: flex; gap: 0.3rem; justify-content: end; padding-right: 0.2rem; font-size: 0.78rem }
.player b { min-width: 1rem; text-align: end }

.cell {
  --tone: #12a87c;
  display: grid;
  place-content: center;
  min-width: 0;
  min-height: 0;
  height: 1.95rem;
  padding: 0;
  border-radius: 4px;
  background: color-mix(in srgb, var(--tone) calc(var(--depth) * 0.75), var(--page));
  cursor: pointer;
  font-size: 0.72rem;
  transition: background-color 0.3s;
}

.worse { --tone: #ec5546 }
.cell:hover { outline: 1px solid var(--foreground) }
.cell[aria-pressed=true] { outline: 2px solid var(--foreground); font-weight: 700 }
.key { display: flex; flex-wrap: wrap; gap: 0.2rem 1rem; justify-content: space-between; margin-top: 0.6rem; font-size: 0.78rem }
.key i { display: inline-block; width: 3.5rem; height: 0.6rem; margin: 0 0.4rem; border-radius: 3px; background: linear-gradient(90deg, #ec5546, var(--page), #12a87c) }

@media (max-width: 600px) {
  .surname { display: none }
  .cell { height: 1.6rem; font-size: 0.62rem }
}
