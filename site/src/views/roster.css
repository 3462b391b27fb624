.panel { padding: 1rem 0.6rem 0.8rem }
.panel > header { gap: 0.3rem; align-items: center; margin: 0 0.5rem 0.6rem }
.panel > header p { flex-basis: 100% }
.key { margin: 0.5rem 0.5rem 0 }
.players { display: grid; gap: 2px }

.player {
  display: grid;
  grid-template-columns: auto 1fr auto;
  gap: 0 0.55rem;
  align-items: center;
  padding: 0.28rem 0.5rem;
  border: 1px solid transparent;
  border-radius: 9px;
  cursor: pointer;
  text-align: start;
  touch-action: manipulation;
  user-select: none;
}

.player:hover { background: var(--secondary) }
.player :global(.cap) { grid-row: span 2 }
.name { display: flex; gap: 0.4rem; align-items: baseline; white-space: nowrap }
.name small, .state { color: var(--muted-foreground); font-size: 0.75rem }
.bar { grid-column: 2 / 4; height: 4px; border-radius: 2px; background: var(--border) }
.bar span { display: block; height: 100%; border-radius: 2px; background: var(--chart-1); transition: width 0.3s }

.present { --tone: var(--better) }
.absent { --tone: var(--worse) }
.player:is(.present, .absent) { border-color: var(--tone); background: color-mix(in srgb, var(--tone) 12%, transparent) }
:is(.present, .absent) .state { padding: 0 0.45rem; border-radius: 1rem; background: var(--tone); color: var(--card); font-weight: 700 }
.absent b { text-decoration: line-through }
.absent :global(.cap) { opacity: 0.45 }

@media (min-width: 1000px) {
  .panel { position: sticky; top: 0.6rem; max-height: calc(100dvh - 1.2rem); overflow-y: auto }
}

@media (max-width: 999px) {
  .players { grid-template-columns: repeat(7, minmax(0, 1fr)) }
  .player { grid-template-columns: minmax(0, 1fr); justify-items: center; padding: 0.25rem 0; font-size: clamp(0.66rem, 2vw, 0.9rem) }
  .name small, .bar { display: none }
}
