.cap { flex: none; width: var(--cap-size, 2.1rem); height: auto; fill: white; stroke: light-dark(#07304f, #6f97b5); stroke-width: 1.4 }
.strings { fill: none; stroke-linecap: round; stroke-width: 1 }
text { fill: #07304f; stroke: none; font-size: 15px; font-weight: 800; text-anchor: middle }
.keeper { fill: #d6362b }
.keeper text { fill: white }
