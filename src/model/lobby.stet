// A game that is still gathering its players.
import random
import /share/contest { Contest }
import /share/pace { Pace }
import /share/seats { max_players }
import ./board { Board }
import ./game { Game, Round }
import ./planting

// Anyone who knows `code` may join, and so may the players of the game that it's a rematch of.
pub data Lobby {
  host_id: Text,
  guest_ids: List<Text> = [],
  pace: Pace,
  code: Text,
  rematch_of: Text? = none,
  contest: Contest = :single_game,
} where guest_ids.size < max_players

// The host comes first, and then the guests in the order that they joined.
pub fn Lobby.player_ids(self) -> List<Text> {
  var ids: List<Text> = [@host_id]
  ids.extend(@guest_ids)
  ids
}

pub fn Lobby.has_player(self, user_id: Str) -> Bool {
  @host_id == user_id or @guest_ids.any(id => id == user_id)
}

pub fn Lobby.is_full(self) -> Bool { 1 + @guest_ids.size == max_players }

// The seed decides the tree and the order of play.
pub fn Lobby.start(self, seed: u64, now: Moment) -> Game {
  var rng = random.new(seed)
  var ids = @player_ids()
  rng.shuffle(edit ids)
  host = ids.find(@host_id) else panic("the host is a player")
  round = if @contest is :full_match { Round {} } else { none }
  Game(ids, host, @pace, planting.plant(edit rng, ids.size), now, round: round)
}
