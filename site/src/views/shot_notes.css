.legend { display: flex; flex-wrap: wrap; gap: 0.4rem 0.9rem; margin: 0; padding: 0; font-size: 0.85rem; list-style: none }
.legend li { display: flex; gap: 0.3rem; align-items: center; margin: 0 }
.legend svg { width: 1.25rem; border-radius: 5px; background: #0d679f; pointer-events: none }

p { margin: 0 }

/* A line has room for at least six, so all the field players fit on two. */
.credits { --cap-size: 1.75rem; display: flex; flex-wrap: wrap; row-gap: 0.3rem; margin: 0.6rem 0 0; padding: 0; list-style: none }
.credits li { display: flex; flex: 0 0 min(3.6rem, 16.6%); flex-direction: column; align-items: center; margin: 0; line-height: 1.25 }
.credits small { color: var(--muted-foreground); font-size: 0.68rem }
.credits b { font-size: 0.8rem }
