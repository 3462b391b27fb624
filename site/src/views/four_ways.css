.ways { display: grid; flex: 1; gap: 0.35rem }

.way {
  display: grid;
  grid-template: "caps title plot rate" "caps record record rate" / auto 7.5rem minmax(0, 1fr) 3.4rem;
  gap: 0.1rem 0.7rem;
  align-content: center;
  align-items: center;
  padding: 0.55rem 0.8rem;
  border: 1px solid var(--border);
  border-radius: 10px;
  cursor: pointer;
  text-align: start;
}

.way:hover { background: var(--page) }
.way[aria-pressed=true] { border-color: var(--primary); background: var(--selected) }
.caps, .caps > span { display: flex; gap: 2px }
.caps { grid-area: caps }
.resting { opacity: 0.22 }
.way strong { grid-area: title }
.way small { color: var(--muted-foreground); font-size: 0.8rem }
.record { grid-area: record }
.reason { grid-area: plot; text-align: center }
.way b { grid-area: rate; font-size: 1.5rem; text-align: end }
.thin { color: var(--muted-foreground); font-weight: 400 }

.plot { position: relative; grid-area: plot; height: 1.6rem }
.plot::after { content: ""; position: absolute; inset: 0 auto 0 50%; border-left: 1.5px dashed var(--muted-foreground) }
.band, .ball { position: absolute; top: 50%; border-radius: 1rem; transition: left 0.3s, width 0.3s }
.band { height: 8px; background: color-mix(in srgb, var(--chart-1) 40%, transparent); translate: 0 -50% }
.ball { width: 16px; height: 16px; border: 1.5px solid #5c4300; background: var(--ball); translate: -50% -50% }

.verdict { margin: 0; padding: 0.7rem 0.9rem; border-radius: 10px; background: var(--page) }
.better { background: color-mix(in srgb, var(--better) 14%, transparent) }
.worse { background: color-mix(in srgb, var(--worse) 14%, transparent) }

@media (max-width: 600px) {
  .way { --cap-size: 1.7rem; grid-template: "caps title rate" "record record record" "plot plot plot" / auto 1fr auto }
}
