import ../rules/sheet { exclusion_seconds }

pub view Method() {
  <footer>
    <section>
      <h2>"Exclusions"</h2>
      <p class="note">
        "An excluded player is out for {exclusion_seconds} seconds, or until a goal is scored or his side "
        "wins the ball. After his third he is out for good, and his substitute waits out the time."
      </p>
    </section>
    <section>
      <h2>"Possessions"</h2>
      <p class="note">
        "A possession ends when the ball changes hands, an exclusion is called, or anyone enters or "
        "leaves the water. So an attack that earns an exclusion in even play is one even possession, "
        "and then one with the extra player. Another exclusion as that one runs out starts a second "
        "possession with the extra player."
      </p>
    </section>
    <section>
      <h2>"Reading the figures"</h2>
      <p class="note">
        "A pair shares the credit with five teammates, and among 78 pairs a few will stand out by luck "
        "alone. A goal difference per 100 is worked out before rounding, so it can be one away from what "
        "its two rates suggest. The clubs, the players and the matches are all invented."
      </p>
    </section>
  </footer>
}
