// The parts of the pool and of the goal that shots are counted in.
import ./events { Shot }

// A box in centimeters, which includes its `left` and `near` edges. `near` and `far` are measured
// out from the goal line in the pool, and up from the water in the goal.
pub data Zone { key name: Text, left: Int, right: Int, near: Int, far: Int }
pub data ZoneTally { zone: Zone, goals: Int, shots: Int }

const pool_zones = [
  Zone { name: "Left wing", left: -750, right: -250, near: 0, far: 450 },
  Zone { name: "Center", left: -250, right: 250, near: 0, far: 450 },
  Zone { name: "Right wing", left: 250, right: 750, near: 0, far: 450 },
  Zone { name: "Left flat", left: -750, right: -180, near: 450, far: 970 },
  Zone { name: "Point", left: -180, right: 180, near: 450, far: 970 },
  Zone { name: "Right flat", left: 180, right: 750, near: 450, far: 970 },
]

const goal_zones = [
  Zone { name: "High left", left: -150, right: -50, near: 45, far: 90 },
  Zone { name: "High middle", left: -50, right: 50, near: 45, far: 90 },
  Zone { name: "High right", left: 50, right: 150, near: 45, far: 90 },
  Zone { name: "Low left", left: -150, right: -50, near: 0, far: 45 },
  Zone { name: "Low middle", left: -50, right: 50, near: 0, far: 45 },
  Zone { name: "Low right", left: 50, right: 150, near: 0, far: 45 },
]

fn Zone.has(self, across: Int, along: Int) -> Bool {
  @left <= across < @right and @near <= along < @far
}

// The zones have no gaps or overlaps, even along their edges.
pub proof fn each_spot_has_one_zone(across: Int, along: Int) {
  claim if -750 <= across < 750 and 0 <= along < 970 {
    pool_zones.count(zone => zone.has(across, along)) == 1
  }

  claim if -150 <= across < 150 and 0 <= along < 90 {
    goal_zones.count(zone => zone.has(across, along)) == 1
  }
}

pub fn in_pool(shots: [Shot]) -> List<ZoneTally> {
  pool_zones.map(
    zone => add_up(zone, shots.filter(shot => zone.has(shot.from.right, shot.from.out)))
  )
}

pub fn in_goal(shots: [Shot]) -> List<ZoneTally> {
  on_target = shots.filter(shot => shot.is_on_target())
  goal_zones.map(
    zone => add_up(zone, on_target.filter(shot => zone.has(shot.aim.right, shot.aim.up)))
  )
}

fn add_up(take zone: Zone, shots: [Shot]) -> ZoneTally {
  ZoneTally { zone, goals: shots.count(shot => shot.is_goal()), shots: shots.size }
}
