// before_matches/ is a data folder that a scene saved before there were matches. Bo has beaten Ann
// by 28 to 12, they have each raked once in another game, and a third is waiting for her to start.
import server/scenarios
import ./account { signed_in }
import ./earlier_data { restart_on }
import ./lobbies
import ./main { play }
import ./records
import ./table { game_of, listed_ids, lobby_of, seated_table, starting }

with scenarios

const saved_files = embed "before_matches/"
const finished_id = "0668a13e0bb938719a7ea8d7f6f18404"
const playing_id = "0668a13e0db8f0d8125130ab43ec8bd3"
const waiting_id = "0668a13e0ee1d051734beda201f45bb6"

test "saved games and lobbies open as single games, and finishing one starts nothing" {
  play(() => {
    restart_on(saved_files)
    (ann, bo) = (signed_in("ann"), signed_in("bo"))
    expect game_of(ann, finished_id).players.map(it => (it.score, it.is_winner))
      == [(28, true), (12, false)]
    expect ann.send(Server.records.get()).players
        .map(it => "{it.name} {it.games} {it.wins} {it.best_score else 0} {it.longest_word}")
      == ["bo 1 1 28 CKRTGPTGE", "ann 1 0 12 EORLASN"]

    table = seated_table([copy ann, copy bo], playing_id)
    for seat in [0, 1] { table.play(seat, 1, 3, 9) }
    table.accept_all()
    expect lobby_of(ann, waiting_id).contest == :single_game
    ann.send(starting(ann, waiting_id))
    expect listed_ids(ann) == [waiting_id, playing_id, finished_id]
    for id in [waiting_id, playing_id, finished_id] { expect game_of(ann, id).in_match is none }
    expect lobby_of(bo, bo.send(Server.lobbies.rematch(playing_id))).contest == :single_game
    expect ann.send(Server.records.get()).players.map(it => (it.games, it.matches_won))
      == [(2, 0), (2, 0)]
  })
}
