// How long the game will wait for someone, and moving it on when that time is up.
import icons { Icon }
import /src/games { GameView }
import /src/model/game { Wait }
import /src/turns

pub view WaitingClock(game: GameView) {
  var device_time = Clock.now()
  var server_lead = 0s

  // The deadline is by the server's clock, and the device's may be minutes or hours out.
  live now = @device_time + @server_lead

  task compare_clocks {
    loop {
      // If there's no answer, the last comparison will do until the next.
      _ = {
        @server_lead = await Server.games.server_time() - Clock.now()
      } catch _ {}

      await sleep(30s)
    }
  }

  task tick {
    restart on game.deadline

    loop {
      @device_time = Clock.now()
      await sleep(1s)
    }
  }

  if @now < game.deadline {
    <span class="clock muted" role="timer">
      <Icon name={icons.hourglass}/>
      "{countdown(game.deadline - @now)} left"
    </span>
  } else if game.may_hurry {
    <button
      class="clock"
      on.click={await Server.turns.hurry(game.id, Wait {
        phase: game.phase,
        deadline: game.deadline,
      })}
    >
      <Icon name={icons.fast_forward}/>
      {hurry_label(game)}
    </button>
  } else {
    <span class="clock badge warning">"Overdue, so the others may move on"</span>
  }
}

fn hurry_label(game: GameView) -> Text {
  match game.phase {
    :raking(seat) => "Make {game.players[seat].name} swallow 3 leaves"
    :dispute => "Play on without a ruling"
    :last_call | :over => "Finish without them"
  }
}

fn countdown(left: Duration) -> Text {
  seconds = left.ms().ceil_div(1_000)
  if left >= 1h { return (seconds / 3_600).with_noun("hour", "hours") }
  "{seconds / 60}:{(seconds % 60).zero_pad(2)}"
}

expect [1ms, 65s, 3m, 90m, 24h].map(left => countdown(left))
  == ["0:01", "1:05", "3:00", "1 hour", "24 hours"]
