import ../rules/events { Outcome }

// Each outcome has a shape as well as a color. `size` is the mark's radius in the chart's units.
pub view ShotMark(outcome: Outcome, x: Int, y: Int, size: F64, ...g) {
  <g
    class="mark {outcome.name}"
    role="presentation"
    transform="translate({x} {y}) scale({size})"
    ...
  >
    <circle r={if outcome == :saved { 0.75 } else { 1.0 }}/>
    if outcome == :missed { <path d="M-.6 -.6 L.6 .6 M.6 -.6 L-.6 .6"/> }
    if outcome == :blocked { <rect x="-0.6" y="-0.6" width="1.2" height="1.2"/> }
  </g>
}
