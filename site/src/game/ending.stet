// Accepting the final scores, the result, and leaving early.
import icons { Icon }
import router
import widgets/dialog
import /share/words { leftover_cost }
import /src/games { GameView }
import /src/lobbies
import /src/turns
import ../dinosaur { Dinosaur }
import ../names { Name, Names }
import ./outcome { is_practice, prize_on_show }

pub view LastCall(game: GameView) {
  live waiting_for = game.players.filter(player => player.is_awaited).map(player => player.name)

  <div class="card last-call">
    <p>
      "Each leftover now costs {leftover_cost} points."
      if not is_practice(game) { " If you doubt a last word, challenge it before you accept." }
    </p>
    if game.players[game.my_seat].is_awaited {
      <button
        class="primary"
        on.click={await Server.turns.accept(game.id, game.players.map(player => player.score))}
      >
        "Accept the scores"
      </button>
    } else {
      <strong>"Waiting for " <Names names={@waiting_for}/></strong>
    }
  </div>
}

// The players from the highest score to the lowest, with those who left after the rest. At the
// end of a match, that goes by their totals.
pub view Podium(game: GameView) {
  live prize = prize_on_show(game)
  live ranked = game.players.sorted_by(player => (player.status is :left, -@prize.points(player)))

  <ol class="card podium" aria-label={@prize.ranking}>
    for player in @ranked {
      has_won = @prize.is_won_by(player)
      <li class.winner={has_won}>
        <div class="figure">
          if has_won { <Icon name={icons.crown} class="crown"/> }
          <Dinosaur color={player.color}/>
        </div>
        <strong><Name name={player.name}/></strong>
        <span>
          if player.status is :left {
            "Left the game"
          } else {
            {@prize.points(player).with_noun("point", "points")}
            if @prize is :the_match { " in all" }
          }
        </span>
      </li>
    }
  </ol>
}

pub view RematchButton(game: GameView) {
  <button
    class="primary"
    on.click={
      id = await Server.lobbies.rematch(game.id)
      router.push("/games/{id}")
    }
  >
    if game.rematch_host is some(host) { "Join {host}'s rematch" } else { "Play again" }
  </button>
}

pub view LeaveButton(game_id: Text, is_match: Bool) {
  <button
    class="ghost small muted"
    on.click={
      (question, detail) = if is_match {
        (
          "Leave this game and the match?",
          "The others play on without you. You can't come back, win, or see the later games.",
        )
      } else {
        ("Leave this game?", "The others play on without you. You can't come back, or win.")
      }

      if await dialog.confirm(
        question,
        detail: detail,
        accept: "Leave for good",
        is_destructive: true,
      ) {
        await Server.turns.leave(game_id)
      }
    }
  >
    "Leave this game"
  </button>
}
