import site
import widgets/tooltips
import ./views/lineups { Lineups }
import ./views/masthead { Masthead }
import ./views/method { Method }
import ./views/pair_panel { PairPanel }
import ./views/rates { Rates }
import ./views/replay { Replay }
import ./views/roster { Roster }
import ./views/shots { Shots }
import ./views/situation_tabs { SituationTabs }

const config = site.Config { base: "./" }

view Page() {
  <Masthead/>
  <main>
    <Roster/>
    <div class="results">
      <SituationTabs>
        <Rates/>
        <Shots/>
        <PairPanel/>
        <Lineups/>
        <Replay/>
      </SituationTabs>
      <Method/>
    </div>
  </main>
  <tooltips.Tooltips/>
}
