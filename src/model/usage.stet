// How much someone has added to the store in a day. Games and messages are kept for good, so
// without a limit one account could fill the server.
import calls
import time

pub const max_daily_games = 200
pub const max_daily_messages = 2_000

// `day` is in UTC. A game counts for the host who starts it, and so do all of a match's games.
pub data Usage { day: time.Date, games: Size = 0, messages: Size = 0 }

// What's been used on the day of `now`. Only someone's latest day is saved.
pub fn today(saved: Usage?, now: Moment) -> Usage {
  day = time.date(now)
  if saved is some(used) and used.day == day { used } else { Usage { day } }
}

pub fn Usage.with_games(self, count: Size) -> Usage {
  require count >= 1
  claim succeeds == (@games + count <= 200)

  if @games >= max_daily_games { fail used_up("started {max_daily_games} games") }
  room = max_daily_games - @games
  if count > room {
    fail calls.invalid(
      "This match has {count} games, and you can only start {room} more today. The limit starts again at midnight UTC."
    )
  }

  Usage { ..self, games: @games + count }
}

pub fn Usage.with_message(self) -> Usage {
  claim succeeds == (@messages < 2_000)

  if @messages >= max_daily_messages {
    fail used_up("sent {max_daily_messages.with_commas()} messages")
  }

  Usage { ..self, messages: @messages + 1 }
}

fn used_up(what: Str) -> calls.CallError {
  calls.invalid("You have {what} today, which is the limit. It starts again at midnight UTC.")
}
