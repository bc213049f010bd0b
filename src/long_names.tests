// A name can be 100 characters with no space to break at, and it mustn't push a screen off a phone.
import test_tabs { css }
import server/scenarios { TestClient, wait }
import ./account { joined }
import ./lobbies { gathered, lobby_of, starting }
import ./main { play }
import ./table { new_table, seated_table }
import ./turns

with scenarios

const long_names: List<Text> = ["W".repeat(50), "M".repeat(50)]

test "the banner fits a phone while it waits for a host who has a long name" with test_tabs {
  play(() => {
    table = new_table([long_names[0], "bo"])
    table.play(0, 0, 1, 3)
    table.players[1].send(Server.turns.challenge(table.id, 0))
    tab = table.open(1 - table.host)
    tab.resize(360, 740)
    expect not tab.overflows_horizontally(css("html"))
  })
}
