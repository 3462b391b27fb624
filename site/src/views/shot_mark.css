.mark { fill: transparent; cursor: pointer; stroke-width: 0.25 }
.goal circle { fill: var(--ball); stroke: #5c4300; stroke-width: 0.16 }
.saved circle { stroke: #ffffffc8 }
.missed path { stroke: #ffb3a8; stroke-linecap: round; stroke-width: 0.3 }
.blocked rect { fill: #06263f; stroke: #9ccbe8; stroke-width: 0.12 }
