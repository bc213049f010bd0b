import test_tabs { css }
import server/scenarios { anonymous, kill, start }
import ./account { joined }
import ./main { play }

with scenarios

test "a game is hosted once, even if the call is sent again after a restart" {
  play(() => {
    ann = joined("ann")
    same_call = ann.with_header("idempotency-key", "k1")
    id = same_call.send(Server.lobbies.host(:live))
    kill()
    start([])
    expect same_call.send(Server.lobbies.host(:live)) == id
    expect ann.send(Server.lobbies.mine()).size == 1
    expect anonymous().send(Server.lobbies.host(:live)) fails e and e.kind is :signed_out
  })
}

test "someone can have ten games waiting, and no more" {
  play(() => {
    ann = joined("ann")
    for _ in 0..10 { _ = ann.send(Server.lobbies.host(:live)) }
    expect ann.send(Server.lobbies.host(:live)) fails e and e.message.contains("10 games waiting")
  })
}

test "a hosted game is listed for its host alone" with test_tabs {
  play(() => {
    tab = joined("ann").open_tab("/")
    tab.click("Host a game")
    expect tab.texts(css(".games strong")) == ["ann"]
    expect joined("bo").open_tab("/").count(css(".games li")) == 0
  })
}
