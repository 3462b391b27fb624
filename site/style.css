@import "stet/look";

@palette { color: #0a6fa8 }

:root {
  --radius: 10px;
  --deep-water: #07304f;
  --ball: #ffd23f;
  --better: light-dark(#0b7a5c, #4cd0a5);
  --worse: light-dark(#c23a2e, #ff8c7f);
  --card: light-dark(#fff, #121f2b);
  --background: light-dark(#fff, #121f2b);
  --page: light-dark(#eef4f8, #0b141c);
}

html { scroll-padding-top: 5rem }
html, body { background: var(--page) }

/* Each kind of play has one color wherever it's drawn. */
.play-even { --play: light-dark(#1c86c4, #4aaee8) }
.play-extra { --play: light-dark(#e0a100, #ffd23f) }
.play-down { --play: light-dark(#8a4fc7, #b98cf0) }
.play-all { --play: light-dark(#7d8f9e, #a9b8c4) }

.panel {
  min-width: 0;
  padding: 1.1rem 1.25rem 1.25rem;
  border: 1px solid var(--border);
  border-radius: 14px;
  background: var(--card);
}

.panel > header {
  display: flex;
  flex-wrap: wrap;
  gap: 0.6rem 1rem;
  align-items: start;
  justify-content: space-between;
  margin-bottom: 1rem;
}

.panel > header hgroup { flex: 1 1 18rem }
.panel > header .badge { max-width: 100%; height: auto; white-space: normal }
.panel h2 { margin: 0; font-size: 1.2rem }
.note { margin: 0; color: var(--muted-foreground); font-size: 0.85rem }

/* The tabs, which stay at the top, take two lines here. */
@media (max-width: 760px) {
  html { scroll-padding-top: 8.5rem }
}

@media (max-width: 600px) {
  .panel { padding: 0.8rem }
}
