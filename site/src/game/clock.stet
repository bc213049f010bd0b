// How long the game will wait for someone, and moving it on when that time is up.
import icons { Icon }
import /src/games { GameView }
import /src/model/game { Wait }
import /src/turns

pub view WaitingClock(game: GameView) {
  // This only decides what's shown. The server goes by its own clock.
  var now = Clock.now()

  task tick {
    restart on game.deadline

    loop {
      @now = Clock.now()
      await sleep(1s)
    }
  }

  if @now < game.deadline {
    <span class="clock muted" role="timer">
      <Icon name={icons.hourglass}/>
      "{countdown(game.deadline - @now)} left"
    </span>
  } else if game.may_hurry {
    <button
      class="clock"
      on.click={await Server.turns.hurry(game.id, Wait {
        phase: game.phase,
        deadline: game.deadline,
      })}
    >
      <Icon name={icons.fast_forward}/>
      {hurry_label(game)}
    </button>
  } else {
    <span class="clock badge warning">"Overdue, so the others may move on"</span>
  }
}

fn hurry_label(game: GameView) -> Text {
  match game.phase {
    :raking(seat) => "Skip {game.players[seat].name}'s turn"
    :dispute => "Play on without a ruling"
    :last_call | :over => "Finish without them"
  }
}

fn countdown(left: Duration) -> Text {
  seconds = left.ms().ceil_div(1_000)
  if left >= 1h { return (seconds / 3_600).with_noun("hour", "hours") }
  "{seconds / 60}:{(seconds % 60).zero_pad(2)}"
}

expect [1ms, 65s, 3m, 90m, 24h].map(left => countdown(left))
  == ["0:01", "1:05", "3:00", "1 hour", "24 hours"]
