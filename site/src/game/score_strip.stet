// Everyone's score and any total, for a screen so narrow that the players' cards are below the
// tree.
import /src/games { PlayerView }
import ../names { Name }

pub view ScoreStrip(players: [PlayerView]) {
  <ul class="score-strip" aria-label="Scores">
    for player in players {
      <li class="color-{player.color}" class.awaited={player.is_awaited}>
        <small class="who"><Name name={player.name}/></small>
        <span class="figures">
          <strong>{player.score}</strong>
          if player.status is :left { <small class="muted">"Left"</small> }
        </span>
        if player.total is some(total) { <small class="so-far muted">"Total {total}"</small> }
      </li>
    }
  </ul>
}
