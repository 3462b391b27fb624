.cap { flex: none; width: var(--cap-size, 2.1rem); height: auto; fill: white; stroke: light-dark(#07304f, #6f97b5); stroke-width: 1.4 }
.strings { fill: none; stroke-linecap: round; stroke-width: 1 }
text { fill: #07304f; stroke: none; font-size: 15px; font-weight: 800; text-anchor: middle }
.keeper { fill: #d6362b }
.keeper text { fill: white }

.lineup { --cap-size: 1.75rem; display: flex }
.lineup > span { display: flex; flex: 0 1 auto; flex-direction: column; align-items: center; width: var(--player-width, 3.1rem); min-width: 0 }
.lineup small { color: var(--muted-foreground); font-size: 0.68rem; font-weight: 400; line-height: 1.2 }
