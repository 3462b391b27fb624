// The two shot charts, which show the same shots and highlight the same one.
import icons { Icon }
import ./goal_chart { GoalChart, GoalShots }
import ./pool_chart { PoolChart, PoolShots }
import ./shot_notes { Credits, Legend, ShotDetail }
import ./zone_tile { ZoneTile }
import ../dashboard
import ../rules/attempts { Attempt, taken_by }
import ../rules/events { Side }
import ../rules/zones

pub view Shots() {
  var wanted_side: Side? = none
  var shows_zones = false
  var pointed_at: Attempt? = none
  var picked: Attempt? = none

  // In uneven play, the side with fewer players only has the ball once it's out of substitutes.
  live usual_side: Side = if dashboard.ends == :defense { :them } else { :us }
  live has_both_ends =
    dashboard.ends == :both or dashboard.whole_tally.attack(@usual_side.other()).possessions > 0
  live side: Side = if @has_both_ends { @wanted_side else @usual_side } else { @usual_side }

  live shots = taken_by(@side, dashboard.selected)
  live picked_index = @shots.find_where(each => @picked == each)
  live shown =
    @shots.first_where(each => @pointed_at == each) else @picked_index.map(index => @shots[index])

  // A mark that's removed from under the pointer never hears it leave.
  task stop_pointing {
    restart on @shots, @shows_zones

    @pointed_at = none
  }

  fn step(change: Int) {
    index = @picked_index else if change > 0 { -1 } else { 0 }
    @picked = @shots[(index + change).floor_mod(@shots.size)]
    @pointed_at = none
    @shows_zones = false
  }

  <section class="panel" id="shots">
    <header>
      <h2>
        "{@shots.size.with_noun("shot", "shots")} {if @side == :us { "taken" } else { "faced" }}"
      </h2>
      <div class="row">
        if @has_both_ends {
          <div class="segmented" role="group" aria-label="Whose shots">
            <button aria-pressed={@side == :us} on.click={@wanted_side = :us}>"Attack"</button>
            <button aria-pressed={@side == :them} on.click={@wanted_side = :them}>"Defense"</button>
          </div>
        }
        <div class="segmented" role="group" aria-label="How to draw them">
          <button aria-pressed={not @shows_zones} on.click={@shows_zones = false}>
            "Each shot"
          </button>
          <button aria-pressed={@shows_zones} on.click={@shows_zones = true}>"Zones"</button>
        </div>
      </div>
    </header>
    <div class="charts">
      <figure>
        <figcaption>
          if @shows_zones {
            "Goals from all shots, by where they came from"
          } else {
            "Where they came from"
          }
        </figcaption>
        <PoolChart aria-label="Pool shot chart">
          if @shows_zones {
            for total in zones.in_pool(@shots.map(each => each.shot)) key total.zone.name {
              <ZoneTile total={total} top={total.zone.near} radius={145.0}/>
            }
          } else {
            <PoolShots
              attempts={@shots}
              shown={@shown}
              on.point={@pointed_at = value}
              on.pick={@picked = value}
            />
          }
        </PoolChart>
      </figure>
      <div class="beside">
        <figure>
          <figcaption>
            if @shows_zones {
              "Goals from shots on target, as the shooter saw it"
            } else {
              "Where they went, as the shooter saw it"
            }
          </figcaption>
          <GoalChart aria-label="Goal-mouth chart">
            if @shows_zones {
              for total in zones.in_goal(@shots.map(each => each.shot)) key total.zone.name {
                <ZoneTile total={total} top={-total.zone.far} radius={21.0}/>
              }
            } else {
              <GoalShots
                attempts={@shots}
                shown={@shown}
                on.point={@pointed_at = value}
                on.pick={@picked = value}
              />
            }
          </GoalChart>
        </figure>
        <Legend shots={@shots}/>
        <div class="detail">
          <div aria-live="polite">
            if @shown is some(attempt) {
              <ShotDetail attempt={attempt}/>
            } else if @shots.is_empty() {
              <p class="note">"There are no shots to show. Try fewer marks, or more matches."</p>
            } else {
              <Credits shots={@shots} side={@side}/>
            }
          </div>
          <div class="steps">
            if @picked_index is not none {
              <button
                class="icon small ghost"
                aria-label="Close this shot"
                on.click={(@picked, @pointed_at) = (none, none)}
              >
                <Icon name={icons.x}/>
              </button>
            }
            <button
              class="icon small"
              aria-label="Previous shot"
              disabled={@shots.is_empty()}
              on.click={step(-1)}
            >
              <Icon name={icons.chevron_left}/>
            </button>
            <button
              class="icon small"
              aria-label="Next shot"
              disabled={@shots.is_empty()}
              on.click={step(1)}
            >
              <Icon name={icons.chevron_right}/>
            </button>
          </div>
        </div>
      </div>
    </div>
  </section>
}
