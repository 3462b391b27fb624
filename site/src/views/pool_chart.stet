// One end of the pool from above, drawn in centimeters from the middle of the goal line.
import ./shot_mark { ShotMark }
import ../rules/attempts { Attempt, in_drawing_order }

pub view PoolChart(children: view(), ...svg) {
  <svg id="pool" viewBox="-800 -110 1600 1100" role="img" ...>
    <defs>
      <linearGradient id="depth" x2="0" y2="1">
        <stop stop-color="#1789c0"/>
        <stop offset="1" stop-color="#0a5a90"/>
      </linearGradient>
      <pattern id="tiles" width="100" height="100" patternUnits="userSpaceOnUse">
        <path class="grout" d="M100 0 H0 V100"/>
      </pattern>
    </defs>
    <rect x="-800" y="-110" width="1600" height="1100" fill="url(#depth)"/>
    <rect x="-800" y="-110" width="1600" height="1100" fill="url(#tiles)"/>
    <path class="rope" stroke="white" d="M-775 0 H-150 M150 0 H775"/>
    <path class="rope" stroke="#f0564a" d="M-775 0 V200 M775 0 V200"/>
    <path class="rope" stroke="#ffd23f" d="M-775 200 V600 M775 200 V600"/>
    <path class="rope" stroke="#3ccf95" d="M-775 600 V990 M775 600 V990"/>
    for meters in [2, 6] {
      <path class="distance" d="M-760 {meters * 100} H760"/>
      <text x="-750" y={meters * 100 - 12}>"{meters} m"</text>
    }
    <path class="net" d="M-150 0 L-130 -75 H130 L150 0"/>
    <path class="bar" d="M-150 0 H150"/>
    children()
  </svg>
}

pub view PoolShots(attempts: List<Attempt>, shown: Attempt?, on.point: Attempt?, on.pick: Attempt) {
  for attempt in in_drawing_order(attempts) key attempt.id() {
    <ShotMark
      outcome={attempt.shot.outcome}
      x={attempt.shot.from.right}
      y={attempt.shot.from.out}
      size={if attempts.size > 300 { 10.5 } else { 13.0 }}
      on.pointerenter={on.point(attempt)}
      on.pointerleave={on.point(none)}
      on.click={on.pick(attempt)}
    />
  }
  if shown?.shot is some(shot) {
    <g class="highlight">
      if shot.outcome != :blocked {
        <path d="M{shot.from.right} {shot.from.out} L{shot.aim.right} 0"/>
      }
      <circle cx={shot.from.right} cy={shot.from.out} r="26"/>
    </g>
  }
}
