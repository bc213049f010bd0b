// Playing again once a game is over.
import tasks
import test_tabs { css }
import server/scenarios { wait }
import ../account { joined }
import ../lobbies
import ../main { play }
import ./table { Table, lobby_of, new_table }

with scenarios

fn finished_table() -> Table {
  table = new_table(["ann", "bo"])
  expect table.players[0].send(Server.lobbies.rematch(table.id)) fails e
    and e.message == "Finish this game first."
  table.play_out([9, 9], [9, 8])
  table.accept_all()
  table
}

test "one player asks for a rematch, and the other is offered a seat in it" with test_tabs {
  play(() => {
    table = finished_table()
    (first, second) = (table.open(0), table.open(1))
    second.click("Play again")
    wait(2s)
    first.click("Join {table.names[1]}'s rematch")
    wait(2s)
    second.click("Start the game")
    wait(2s)
    expect first.address() == second.address() and first.texts(css(".score")) == ["0", "0"]
  })
}

test "players who ask for a rematch at once end up in the same one" {
  play(() => {
    table = finished_table()
    simulate(only: [], () => {
      ids = tasks.map_index(2, seat => table.players[seat].send(Server.lobbies.rematch(table.id)))
      expect ids[0] == ids[1] and lobby_of(table.players[0], ids[0]).guests.size == 1
    })
  })
}

test "a rematch isn't a way in for a stranger, or for a guest who was removed" {
  play(() => {
    table = finished_table()
    asking = Server.lobbies.rematch(table.id)
    (host, guest) = (table.players[0], table.players[1])
    id = host.send(asking)
    expect joined("mal").send(asking) fails e and e.kind is :not_found
    expect guest.send(asking) == id
    host.send(Server.lobbies.remove_guest(id, lobby_of(host, id).guests[0].id))
    expect guest.send(asking) != id
  })
}
