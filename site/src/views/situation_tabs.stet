import widgets/tabs
import ../dashboard
import ../rules/measure
import ../rules/sample { Sample }
import ../rules/sheet { Situation }
import ../rules/tally { Tally }
import ../words

// The chosen situation keeps its tab even in a match where it never came up.
fn offered() -> List<Situation> {
  found = sample.situations_in(dashboard.possessions)
  if found.has(dashboard.chosen.situation) { found } else { found + [dashboard.chosen.situation] }
}

pub view SituationTabs(children: view()) {
  <tabs.Tabs
    id="situations"
    class="situations"
    aria-label="Situation"
    items={offered()}
    selected={dashboard.chosen.situation}
    on.select={dashboard.choose(it => it.situation = value)}
  >
    view label(situation) {
      seconds = Tally(Sample(dashboard.possessions, situation).possessions).seconds
      <span class="situation play-{measure.for_situation(situation).name}">
        <strong>{words.situation_name(situation)}</strong>
        " "
        <small>"{words.head_count(situation)} · {words.duration(seconds)}"</small>
      </span>
    }
  </tabs.Tabs>
  <tabs.Panel id="situations" class="panels">children()</tabs.Panel>
}
