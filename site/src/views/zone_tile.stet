import ../rules/tally { per_hundred }
import ../rules/zones { ZoneTally }

// The ring fills as more of the zone's shots go in. `top` and `radius` are in the chart's units.
pub view ZoneTile(total: ZoneTally, top: Int, radius: F64) {
  zone = total.zone
  (width, height) = (zone.right - zone.left, zone.far - zone.near)
  percent = per_hundred(total.goals, total.shots)

  <g class="zone">
    <rect x={zone.left} y={top} width={width} height={height}/>
    <g transform="translate({zone.left} {top}) scale({radius / 30.0})">
      for line, word in zone.name.split(' ').list() key line {
        <text class="name" x="3" y={9 + 9 * line}>{word}</text>
      }
    </g>
    <g transform="translate({zone.left + width / 2} {top + height / 2}) scale({radius / 30.0})">
      <circle r="28"/>
      if percent is some(share) {
        <circle class="ring" r="28" pathLength="100" stroke-dasharray="{share} 100"/>
        <text class="share" y="1">"{share}%"</text>
        <text class="count" y="13">"{total.goals} of {total.shots}"</text>
      } else {
        <text class="count" y="3">"no shots"</text>
      }
    </g>
  </g>
}
