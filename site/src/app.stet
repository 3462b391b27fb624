import site
import ./views/masthead { Masthead }
import ./views/rates { Rates }
import ./views/situation_tabs { SituationTabs }

const config = site.Config { base: "./" }

view Page() {
  <Masthead/>
  <main>
    <div class="results">
      <SituationTabs>
        <Rates/>
      </SituationTabs>
    </div>
  </main>
}
