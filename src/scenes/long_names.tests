// A name can be 100 characters with no space to break at, and it mustn't push a screen off a phone.
import test_tabs { css }
import server/scenarios { TestClient, wait }
import ../account { joined }
import ../lobbies
import ../main { play }
import ../talk
import ../turns
import ./table { gathered, lobby_of, new_table, seated_table, starting }

with scenarios

const long_names: List<Text> = ["W".repeat(50), "M".repeat(50)]

test "the banner fits a phone while it waits for a host who has a long name" with test_tabs {
  play(() => {
    table = new_table([long_names[0], "bo"])
    table.play(0, 0, 1, 3)
    table.players[1].send(Server.turns.challenge(table.id, 0))
    tab = table.open(1 - table.host)
    tab.resize(360, 740)
    expect not tab.overflows_horizontally(css("html"))
  })
}

test "every screen that shows a name fits a phone, at each stage of a game" with test_tabs {
  set_time_limit(5m)
  play(() => {
    friends = long_names.map(name => joined(name))
    id = gathered(friends[0], friends[1..])
    game = "/games/{id}"
    var too_wide =
      overflows("gathering", friends, [game, "/", "/join/{lobby_of(friends[0], id).code}"])

    friends[0].send(starting(friends[0], id))
    table = seated_table(friends, id)
    table.play(0, 0, 1, 3)
    friends[0].send(Server.talk.say(id, "Roar"))
    wait(3m)
    too_wide += overflows("overdue", friends, [game])
    table.players[1].send(Server.turns.challenge(id, 0))
    too_wide += overflows("dispute", friends, [game])

    friends[0].send(Server.turns.settle(id, 0, :strike))
    for turn, depth in [3, 3, 3, 2] { table.play((turn + 1) % 2, 1, depth, 3) }
    table.play(1, 3, 1, 3)
    table.accept(0)
    too_wide += overflows("last call", friends, [game])
    table.accept(1)
    _ = friends[0].send(Server.lobbies.rematch(id))
    too_wide += overflows("over", friends, [game, "/records"])
    expect too_wide == []
  })
}

// Names each of these screens that's wider than a phone for one of the players.
fn overflows(stage: Str, players: [TestClient], addresses: [Str]) -> List<Text> {
  var found = List<Text>()
  for player in players {
    for address in addresses {
      tab = player.open_tab(address)
      tab.resize(360, 740)
      if tab.overflows_horizontally(css("html")) { found.push("{stage} {address.first_bytes(5)}") }
      tab.close()
    }
  }

  found
}
