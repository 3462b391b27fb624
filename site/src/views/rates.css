.panel { padding-bottom: 0.7rem }
.panel > header { align-items: center; justify-content: start; margin-bottom: 0.6rem }
dl { display: grid; grid-template-columns: repeat(4, 1fr); gap: 0.8rem 1rem; margin: 0 }

/* There's always room for the last line, so that the charts don't jump when it appears. */
dl > div { min-height: 7.8rem }
dt { color: var(--foreground); font-size: 0.85rem; font-weight: 600 }
dd { margin: 0; color: var(--muted-foreground); font-size: 0.85rem }
b { color: var(--foreground); font-size: 2.1rem; letter-spacing: -0.02em; line-height: 1.2 }
.better { color: var(--better); font-weight: 600 }
.worse { color: var(--worse); font-weight: 600 }

@media (max-width: 700px) {
  dl { grid-template-columns: 1fr 1fr }
  dd { font-size: 0.78rem }
  b { display: block; font-size: 1.7rem }
}
