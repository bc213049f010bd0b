// Each folder in test/old_data/ is a data folder that a scene saved with an earlier release. These
// scenes open one, and carry on from it.
import server/scenarios { kill, start, wait, write_file }
import /share/tree { spelled, tree_of }
import ../account { joined, signed_in }
import ../lobbies
import ../main { play }
import ../records
import ../talk
import ./table { game_of, heard, listed_ids, lobby_of, seated_table, starting }

with scenarios

fn restart_on(files: [(Str, [u8])]) {
  kill()
  for (name, contents) in files { write_file("data/{name}", contents) }

  // Scenes number their calls alike, so the saved calls' idempotency keys have to expire first.
  wait(48h)
  start([])
}

// ## Codes of eight characters, and turns that could be skipped
// Ann and Bo have each raked once, and then Ann's turn was skipped. She also hosts a game that's
// waiting under the code K7QM-2X9D.

const skipped_turn = embed "../../test/old_data/skipped_turn/"
const started_id = "0668a13e0bb938da2be33ad405f4ad12"
const short_code_id = "0668a148c79a40d517c544099587bc4b"

test "a game in which a turn was skipped opens as it was, and can be played on" {
  play(() => {
    restart_on(skipped_turn)
    table = seated_table([signed_in("ann"), signed_in("bo")], started_id)
    game = table.game()
    expect game.tree
      == tree_of("heipdkwone/odctaiidrr/cleahigefr/ztehicforao/ovusmlxerae/ywluaiemlso")
    expect game.players.map(player => player.stomach) == [spelled("et"), spelled("aan")]
    expect game.plays.map(it => (it.seat, it.word, it.points)) == [(0, "MASA", 4), (1, "", 0)]
    expect game.phase == :raking(1) and not game.plays.any(it => it.is_timed_out)

    table.play(1, 0, 1, 3)
    wait(3m)
    table.players[1].send(table.hurrying())
    expect table.game().players.map(it => (it.score, it.stomach.size)) == [(4, 5), (3, 3)]
  })
}

test "a waiting game keeps its eight-character code, until a guest is removed" {
  play(() => {
    restart_on(skipped_turn)
    (ann, cy) = (signed_in("ann"), joined("cy"))
    expect lobby_of(ann, short_code_id).code == "K7QM-2X9D"
    expect cy.send(Server.lobbies.join(each("K7QM-2X9D", "k7qm 2x9d"))) == short_code_id

    ann.send(Server.lobbies.remove_guest(short_code_id, lobby_of(ann, short_code_id).guests[0].id))
    code = lobby_of(ann, short_code_id).code
    expect code.split('-').list().map(group => group.size) == [4, 4, 4]
    expect cy.send(Server.lobbies.join("K7QM-2X9D")) fails e and e.kind is :not_found
    expect cy.send(Server.lobbies.join(code)) == short_code_id
  })
}

// ## Before there were matches
// Bo has beaten Ann by 28 to 12, they have each raked once in another game, and a third is waiting
// for her to start.

const before_matches = embed "../../test/old_data/before_matches/"
const finished_id = "0668a13e0bb938719a7ea8d7f6f18404"
const playing_id = "0668a13e0db8f0d8125130ab43ec8bd3"
const waiting_id = "0668a13e0ee1d051734beda201f45bb6"

test "saved games and lobbies open as single games, and finishing one starts nothing" {
  play(() => {
    restart_on(before_matches)
    (ann, bo) = (signed_in("ann"), signed_in("bo"))
    expect game_of(ann, finished_id).players.map(it => (it.score, it.is_winner))
      == [(28, true), (12, false)]
    expect ann.send(Server.records.get()).players
        .map(it => "{it.name} {it.games} {it.wins} {it.best_score else 0} {it.longest_word}")
      == ["bo 1 1 28 CKRTGPTGE", "ann 1 0 12 EORLASN"]

    table = seated_table([copy ann, copy bo], playing_id)
    for seat in [0, 1] { table.play(seat, 1, 3, 9) }
    table.accept_all()
    expect lobby_of(ann, waiting_id).contest == :single_game
    ann.send(starting(ann, waiting_id))
    expect listed_ids(ann) == [waiting_id, playing_id, finished_id]
    for id in [waiting_id, playing_id, finished_id] { expect game_of(ann, id).in_match is none }
    expect lobby_of(bo, bo.send(Server.lobbies.rematch(playing_id))).contest == :single_game
    expect ann.send(Server.records.get()).players.map(it => (it.games, it.matches_won))
      == [(2, 0), (2, 0)]
  })
}

// ## When each game of a match had its own chatter
// Ann and Bo, drawn in that order, are in their second game. They each spoke in the first, and Bo
// has spoken in the second.

const separate_chatter = embed "../../test/old_data/separate_chatter/"
const first_id = "0668a13e0c93f879134c22436194480c"
const second_id = "0668a13e5bb9b06c97eef35aebf26c19"

test "the messages that were saved in a match's games are its conversation, which goes on" {
  play(() => {
    restart_on(separate_chatter)
    (ann, id) = (signed_in("ann"), each(first_id, second_id))
    saved: List<Text> = ["1 bo: Was that a word?", "1 ann: Look it up", "2 bo: So it was"]
    expect heard(ann, id) == saved
    ann.send(Server.talk.say(first_id, "Told you"))
    expect heard(ann, id) == saved + ["1 ann: Told you"]
  })
}
