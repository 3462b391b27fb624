.chart { display: grid; grid-template-columns: auto minmax(0, 1fr); gap: 0 0.6rem }
.names { display: grid; grid-auto-rows: 1fr; align-items: center; font-size: 0.78rem; text-align: end }
.names b { display: inline-block; min-width: 1rem }
svg { width: 100%; height: 20rem; border-radius: 6px; background: var(--page); cursor: crosshair }
path { vector-effect: non-scaling-stroke }

.stretch { fill: var(--play); opacity: 0.3; shape-rendering: crispEdges }
.selected { opacity: 1 }
.exclusion { fill: #e5352b }
.goal { stroke-linecap: round; stroke-width: 9px }
.us { stroke: var(--better) }
.them { stroke: var(--muted-foreground) }
.quarter { stroke: var(--muted-foreground); stroke-dasharray: 3 3 }
.now { stroke: var(--foreground); stroke-width: 2px }

/* The slider sticks out by half a thumb, so that the thumb's middle lines up with the chart. */
input { grid-column: 2; width: calc(100% + 16px); max-width: none; margin: 0 -8px }
.quarters { display: flex; grid-column: 2; justify-content: space-around; color: var(--muted-foreground); font-size: 0.78rem }
