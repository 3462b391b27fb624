// The squad, where a click marks a player as present or absent.
import ./cap { Cap }
import ../dashboard
import ../rules/sample { Mark }
import ../rules/squad { Player }
import ../rules/tally { per_hundred }
import ../words

table spoken(mark: Mark?) -> Str {
  some(:present) => "in the water"
  some(:absent)  => "out of the water"
  none           => "in or out"
}

pub view Roster() {
  <aside class="panel" aria-label="Squad">
    <header>
      <h2>"Who's in?"</h2>
      <button
        class="small"
        disabled={dashboard.chosen.marks.is_empty()}
        on.click={dashboard.choose(it => it.marks.clear())}
      >
        "Clear"
      </button>
      <p class="note">
        "Click a player once for in the water, twice for out, and again for either."
      </p>
    </header>
    <div class="players">
      for player in Player.all { <PlayerButton player={player}/> }
    </div>
    <p class="note key">"Percentages are shares of the time that you've selected."</p>
  </aside>
}

view PlayerButton(player: Player) {
  live mark = dashboard.chosen.marks.get(player)
  live seconds =
    dashboard.selected.possessions.sum(each => if each.has(player) { each.seconds() } else { 0 })
  live share = per_hundred(@seconds, dashboard.selected_tally.seconds)

  <button
    class="plain player"
    class.present={@mark == :present}
    class.absent={@mark == :absent}
    id="player-{player.cap}"
    aria-label="{player.cap} {player.full_name()}, {spoken(@mark)}"
    on.click={dashboard.choose(it => it.click(player))}
  >
    <Cap player={player}/>
    <span class="name"><b>{player.surname}</b><small>{player.role.label}</small></span>
    <span class="state">
      match (@mark, @share) {
        (some(:present), _) => "In"
        (some(:absent), _) => "Out"
        (none, some(percent)) => "{percent}%"
        (none, none) => "–"
      }
    </span>
    <span class="bar"><span style.width="{@share else 0}%"></span></span>
  </button>
}
