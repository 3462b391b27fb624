.pages { margin-top: 0.6rem }
small { color: var(--muted-foreground); font-weight: 400 }
:is(.scored, .conceded) small { display: block; font-size: 0.72rem; line-height: 1.1 }
b.rank, .difference { font-size: 1.15rem }

button.plain { max-width: 100%; padding: 0.1rem 0.2rem; border-radius: 8px; cursor: pointer }
button.plain:is(:hover, [aria-pressed=true]) { outline: 1px solid var(--primary); background: var(--selected) }

.with-gaps { --player-width: 3.7rem }
.gap { color: var(--muted-foreground); font-size: 0.72rem; font-weight: 400; line-height: 1.3; text-align: center; white-space: normal }
.gap b { color: var(--foreground) }
.better { color: var(--better); font-weight: 700 }
.worse { color: var(--worse); font-weight: 700 }

/* The rows are cards up to this width. Beyond it the players get the room that the figures leave,
   and take two even lines if they need to. */
@media (width > 768px) {
  .listing :global(:is(th, td)) { padding-inline: 0.25rem }
  .with-gaps :global(:is(th, td):last-child) { padding-inline-start: 1rem }
  .listing :global(.lineup) { display: block; white-space: normal; text-wrap: balance }
  .listing :global(.lineup > span) { display: inline-flex; margin-block: 0.1rem; vertical-align: top }
}

@media (max-width: 600px) {
  :is(.scored, .conceded) small { display: inline; margin-left: 0.4rem }
  button.plain { max-width: 100cqw }
}
