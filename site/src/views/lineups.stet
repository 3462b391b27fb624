// The panel of whole lineups, or of units of one size. Marks hide lineups, but don't change their
// ranks. rules/units.stet says what they do to units.
import ./lineup_controls { MinimumSlider, OnlyClearSwitch, Sizes }
import ./lineup_table { LineupTable }
import ../dashboard
import ../listing { Found }
import ../rules/ranking
import ../rules/sample
import ../rules/units
import ../words

// The slow work below reads these, so that it's only done again when its own choice changes.
live unit_size = dashboard.chosen.unit_size
live marks = dashboard.chosen.marks

live standings = ranking.standings(dashboard.whole, dashboard.minimum)

live found: Found = if @unit_size is some(size) {
  :units(units.shown(dashboard.whole, @marks, size, dashboard.minimum))
} else {
  :lineups(@standings.filter(each => sample.fits(each.players, @marks)))
}

pub view Lineups() {
  live only_clear = dashboard.chosen.only_clear_units
  live title: Text = if @unit_size is some(size) { "Units of {size}" } else { "Lineups" }
  live listed = if dashboard.situation is none {
    listing.on_all_play(@found)
  } else {
    listing.in_situation(@found, dashboard.ends, @only_clear)
  }

  <section class="panel" id="lineups">
    <header>
      <hgroup>
        <h2>"{@title} {words.during(dashboard.situation)}"</h2>
        <p class="note">
          <span class="counts">{@listed.counts}</span>
          "{@listed.note} Click a {@found.noun()} to filter the page by it."
        </p>
      </hgroup>
      <MinimumSlider/>
    </header>
    <div class="row controls">
      <Sizes/>
      if @listed.has_verdicts { <OnlyClearSwitch/> }
    </div>
    if @listed.has_verdicts {
      <p class="note gaps">
        "Under each player is how many goals per 100 better the unit did than the rest of it did without him, "
        "± what luck could explain. Gaps don't allow for the other teammates in the water, and among "
        "so many units some will stand out by luck alone."
      </p>
    }
    if @listed.alert is some(alert) { <p class="alert">{alert}</p> }
    <LineupTable listed={@listed} title={@title}/>
  </section>
}
