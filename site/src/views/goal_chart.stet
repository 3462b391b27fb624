// The goal as the shooter sees it, drawn in centimeters from the middle of the waterline.
import ./shot_mark { ShotMark }
import ../rules/attempts { Attempt, in_drawing_order }

pub view GoalChart(children: view(), ...svg) {
  <svg id="goal-mouth" viewBox="-196 -134 392 162" role="img" ...>
    <defs>
      <pattern id="mesh" width="10" height="10" patternUnits="userSpaceOnUse">
        <path class="mesh" d="M0 0 L10 10 M10 0 L0 10"/>
      </pattern>
    </defs>
    <rect x="-150" y="-90" width="300" height="90" fill="url(#mesh)"/>
    <path class="frame" d="M-152 6 V-92 H152 V6"/>
    <path
      class="water"
      d="M-196 2 q24.5 -4 49 0 t49 0 t49 0 t49 0 t49 0 t49 0 t49 0 t49 0 V28 H-196 Z"
    />
    children()
  </svg>
}

// A blocked shot never gets as far as the goal, so it isn't drawn.
pub view GoalShots(attempts: List<Attempt>, shown: Attempt?, on.point: Attempt?, on.pick: Attempt) {
  for attempt in in_drawing_order(attempts) if attempt.shot.outcome != :blocked key attempt.id() {
    <ShotMark
      outcome={attempt.shot.outcome}
      x={attempt.shot.aim.right}
      y={-attempt.shot.aim.up}
      size={if attempts.size > 300 { 2.9 } else { 3.7 }}
      on.pointerenter={on.point(attempt)}
      on.pointerleave={on.point(none)}
      on.click={on.pick(attempt)}
    />
  }
  if shown?.shot is some(shot) and shot.outcome != :blocked {
    <circle class="highlight" cx={shot.aim.right} cy={-shot.aim.up} r="8"/>
  }
}
