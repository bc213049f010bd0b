// The words that have been spelled, newest first.
import /src/games { GameView, PlayView }
import ./disputes { ChallengeButton, history_of }

pub view WordList(game: GameView) {
  <section class="card panel">
    <h2>"Words"</h2>
    if game.plays.is_empty() { <p class="muted">"Nobody has taken a bite yet."</p> }
    <ol class="words" reversed>
      for play in game.plays.reversed() { <PlayRow game={game} play={play}/> }
    </ol>
  </section>
}

view PlayRow(game: GameView, play: PlayView) {
  <li class="color-{play.color}" class.struck={play.dispute?.verdict is some(:struck(_))}>
    <div>
      if play.is_timed_out {
        <span class="word muted">"Time ran out"</span>
      } else if play.word.is_empty() {
        <span class="word muted">"No word"</span>
      } else {
        <strong class="word">{play.word}</strong>
      }
      <small class="muted">"{game.players[play.seat].name} raked {3 * play.rake.depth}"</small>
      if play.dispute is some(dispute) {
        <small class="muted ruling">{history_of(game, dispute)}</small>
      }
    </div>
    if play.may_challenge { <ChallengeButton game_id={game.id} play={play}/> }
    <span class="points">"+{play.points}"</span>
  </li>
}
