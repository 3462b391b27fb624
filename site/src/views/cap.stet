import ../rules/squad { Player }

// A water polo cap, with its ear guards and strings. Goalkeepers wear red ones.
pub view Cap(player: Player) {
  <svg class="cap" class.keeper={player.role == :keeper} viewBox="0 0 40 38" aria-hidden="true">
    <path class="strings" d="M9 28 Q13 35 20 35 Q27 35 31 28 M20 35 l-3 2.5 M20 35 l3 2.5"/>
    <path d="M6 20 C5 -4 35 -4 34 20 L32 30 Q28 23 20 23 Q12 23 8 30 Z"/>
    <ellipse cx="5.5" cy="22" rx="3.6" ry="5.4"/>
    <ellipse cx="34.5" cy="22" rx="3.6" ry="5.4"/>
    <text x="20" y="18.5">"{player.cap}"</text>
  </svg>
}

// A lineup as a row of caps, each with its player's name underneath.
// `below` draws anything more that goes under a name, given its index in `players`.
pub view Lineup(players: List<Player>, below: view(Int) = view(_) {}) {
  <span class="lineup">
    for index, player in players key player {
      <span><Cap player={player}/><small>{player.surname}</small>below(index)</span>
    }
  </span>
}
