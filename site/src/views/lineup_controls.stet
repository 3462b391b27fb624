// The controls above the table of lineups.
import ../choices { highest_minimum, lowest_minimum }
import ../dashboard
import ../rules/units

pub view MinimumSlider() {
  <label class="minimum">
    <span>
      "Judge by at least "
      <b>"{dashboard.minimum}"</b>
      " possessions"
      if dashboard.ends == :both { " each way" }
    </span>
    <input
      type="range"
      aria-label="Fewest possessions"
      min={lowest_minimum}
      max={highest_minimum}
      value={dashboard.minimum}
      on.input={dashboard.choose(it => it.minimum = value, drag: "minimum")}
    />
  </label>
}

pub view Sizes() {
  live chosen = dashboard.chosen.unit_size

  <div class="segmented" role="group" aria-label="What to rank">
    <button aria-pressed={@chosen is none} on.click={dashboard.choose(it => it.unit_size = none)}>
      "Whole lineups"
    </button>
    for size in units.smallest..=units.largest {
      <button
        aria-label="Units of {size}"
        aria-pressed={@chosen == size}
        on.click={dashboard.choose(it => it.unit_size = size)}
      >
        <span><span class="wide-only">"Units of "</span>"{size}"</span>
      </button>
    }
  </div>
}

pub view OnlyClearSwitch() {
  <label>
    <input
      type="checkbox"
      role="switch"
      checked={dashboard.chosen.only_clear_units}
      on.change={dashboard.choose(it => it.only_clear_units = checked)}
    />
    "Only partnerships and clashes"
  </label>
}
