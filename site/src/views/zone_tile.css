rect { fill: transparent; stroke: #ffffff70; stroke-width: 1px; vector-effect: non-scaling-stroke }
circle { fill: var(--deep-water); stroke: #3f7fa8; stroke-width: 4.5 }
.ring { fill: none; stroke: var(--ball); rotate: -90deg; transition: stroke-dasharray 0.3s }
text { fill: white; text-anchor: middle }
.share { font-size: 16px; font-weight: 800 }
.count { font-size: 9.5px }
.name { font-size: 8.5px; text-anchor: start }
