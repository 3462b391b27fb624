svg { display: block; width: 100%; border-radius: 10px }
.grout { fill: none; stroke: #ffffff14; stroke-width: 4 }
.rope { fill: none; stroke-dasharray: 16 4; stroke-width: 12 }
.distance { stroke: #ffffff59; stroke-dasharray: 14 12; stroke-width: 2.5 }
text { fill: #ffffffd0; font-size: 30px }
.net { fill: #ffffff30; stroke: #ffffffa0; stroke-width: 4 }
.bar { stroke: white; stroke-linecap: round; stroke-width: 14 }
.highlight { fill: none; stroke: white; stroke-width: 6; filter: drop-shadow(0 0 5px #021526); pointer-events: none }
