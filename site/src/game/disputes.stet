// Challenging a word, and the host's ruling on it.
import icons { Icon }
import widgets/dialog
import /src/games { GameView, PlayView }
import /src/model/board { Dispute }
import /src/turns

pub view ChallengeButton(game_id: Text, play: PlayView) {
  <button
    class="small"
    aria-label="Challenge {play.word}"
    on.click={
      detail = "Play waits while the host decides whether it's a real word."
      if await dialog.confirm("Challenge {play.word}?", detail: detail, accept: "Challenge it") {
        await Server.turns.challenge(game_id, play.number)
      }
    }
  >
    "Challenge"
  </button>
}

pub view OpenDisputes(game: GameView) {
  for play in game.plays {
    if play.dispute is some(dispute) and dispute.verdict is :pending {
      <div class="card dispute">
        <Icon name={icons.gavel}/>
        <p>
          "{game.players[dispute.challenger].name} doubts {game.players[play.seat].name}'s "
          <strong>{play.word}</strong>
        </p>
        if game.host == game.my_seat { <RulingButtons game_id={game.id} play={play}/> }
      </div>
    }
  }
}

view RulingButtons(game_id: Text, play: PlayView) {
  <div class="row">
    <button
      aria-label="Let {play.word} stand"
      on.click={await Server.turns.settle(game_id, play.number, :uphold)}
    >
      "Let it stand"
    </button>
    <button
      class="danger"
      aria-label="Strike out {play.word}"
      on.click={await Server.turns.settle(game_id, play.number, :strike)}
    >
      "Strike it out"
    </button>
  </div>
}

pub fn history_of(game: GameView, dispute: Dispute) -> Text {
  challenged = "Challenged by {game.players[dispute.challenger].name}"
  match dispute.verdict {
    :pending => challenged
    :lapsed => "{challenged}, but the host didn't rule"
    :upheld(judge) => "{challenged}, upheld by {game.players[judge].name}"
    :struck(judge) => "{challenged}, struck out by {game.players[judge].name}"
  }
}
