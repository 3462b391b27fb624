import widgets/tabs
import ./colors
import ../dashboard
import ../rules/sample { Sample }
import ../rules/sheet { Situation }
import ../rules/tally { Tally }
import ../words

// All play is first. The chosen situation keeps its tab even in a match where it never came up.
fn offered() -> List<Situation?> {
  var found: List<Situation?> = [none]
  for situation in sample.situations_in(dashboard.possessions) { found.push(situation) }
  if found.has(dashboard.situation) { found } else { found + [dashboard.situation] }
}

pub view SituationTabs(children: view()) {
  <tabs.Tabs
    id="situations"
    class="situations"
    aria-label="Situation"
    items={offered()}
    selected={dashboard.situation}
    on.select={dashboard.choose(it => it.situation = value)}
  >
    view label(situation) {
      seconds = Tally(Sample(dashboard.possessions, situation).possessions).seconds
      <span class="situation {colors.class_for(situation)}">
        <strong>{situation.map(words.situation_name) else "All play"}</strong>
        " "
        <small>
          if situation is some(count) { "{words.head_count(count)} · " }
          {words.duration(seconds)}
        </small>
      </span>
    }
  </tabs.Tabs>
  <tabs.Panel id="situations" class="panels">children()</tabs.Panel>
}
