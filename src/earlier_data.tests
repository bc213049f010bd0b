// earlier_data/ is a data folder that a scene saved when codes had eight characters and a turn
// could be skipped. Ann and Bo have each raked once, and then Ann's turn was skipped. She also
// hosts a game that's waiting under the code K7QM-2X9D.
import server/scenarios { kill, start, wait, write_file }
import /share/tree { spelled, tree_of }
import ./account { joined, signed_in }
import ./lobbies
import ./main { play }
import ./table { lobby_of, seated_table }

with scenarios

const earlier_files = embed "earlier_data/"
const started_id = "0668a13e0bb938da2be33ad405f4ad12"
const waiting_id = "0668a148c79a40d517c544099587bc4b"

pub fn restart_on(files: [(Str, [u8])]) {
  kill()
  for (name, contents) in files { write_file("data/{name}", contents) }

  // Scenes number their calls alike, so the saved calls' idempotency keys have to expire first.
  wait(48h)
  start([])
}

test "a game in which a turn was skipped opens as it was, and can be played on" {
  play(() => {
    restart_on(earlier_files)
    table = seated_table([signed_in("ann"), signed_in("bo")], started_id)
    game = table.game()
    expect game.tree
      == tree_of("heipdkwone/odctaiidrr/cleahigefr/ztehicforao/ovusmlxerae/ywluaiemlso")
    expect game.players.map(player => player.stomach) == [spelled("et"), spelled("aan")]
    expect game.plays.map(it => (it.seat, it.word, it.points)) == [(0, "MASA", 4), (1, "", 0)]
    expect game.phase == :raking(1) and not game.plays.any(it => it.is_timed_out)

    table.play(1, 0, 1, 3)
    wait(3m)
    table.players[1].send(table.hurrying())
    expect table.game().players.map(it => (it.score, it.stomach.size)) == [(4, 5), (3, 3)]
  })
}

test "a waiting game keeps its eight-character code, until a guest is removed" {
  play(() => {
    restart_on(earlier_files)
    (ann, cy) = (signed_in("ann"), joined("cy"))
    expect lobby_of(ann, waiting_id).code == "K7QM-2X9D"
    expect cy.send(Server.lobbies.join(each("K7QM-2X9D", "k7qm 2x9d"))) == waiting_id

    ann.send(Server.lobbies.remove_guest(waiting_id, lobby_of(ann, waiting_id).guests[0].id))
    code = lobby_of(ann, waiting_id).code
    expect code.split('-').list().map(group => group.size) == [4, 4, 4]
    expect cy.send(Server.lobbies.join("K7QM-2X9D")) fails e and e.kind is :not_found
    expect cy.send(Server.lobbies.join(code)) == waiting_id
  })
}
