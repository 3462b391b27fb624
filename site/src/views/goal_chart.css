svg { display: block; width: 100%; border-radius: 10px; background: var(--deep-water) }
.mesh { stroke: #ffffff24; stroke-width: 0.5 }
.frame { fill: none; stroke: white; stroke-linejoin: round; stroke-width: 4 }
.water { fill: #1482ba }
.highlight { fill: none; stroke: white; stroke-width: 2; filter: drop-shadow(0 0 2px #021526); pointer-events: none }
