label { width: 18rem; gap: 0; font-size: 0.85rem; font-weight: 400 }
.pages { margin-top: 0.6rem }
.alert { margin-bottom: 0.8rem }
small { color: var(--muted-foreground); font-weight: 400 }
:is(.scored, .conceded) small { display: block; font-size: 0.72rem; line-height: 1.1 }
b.rank, .difference { font-size: 1.15rem }

button { max-width: 100%; padding: 0.1rem 0.2rem; border-radius: 8px; cursor: pointer }
button:hover, button[aria-pressed=true] { outline: 1px solid var(--primary); background: var(--selected) }

@media (max-width: 600px) {
  :is(.scored, .conceded) small { display: inline; margin-left: 0.4rem }
  button { max-width: calc(100vw - 3rem) }
}
