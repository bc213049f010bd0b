// How a game's screen, and its tab's title, keep up with the other players.
import test_tabs { BrowserTab, css }
import server/scenarios { TestClient, becomes_true, wait }
import /share/leaves
import ../account { joined }
import ../main { play }
import ../turns
import ./table { gathered, letters, new_table, seated_table, starting }

with scenarios

test "the screen follows a rival's rake, with their score and their stomach" with test_tabs {
  play(() => {
    table = new_table(["ann", "bo"])
    (tab, raked) = (table.open(1), table.letters(2, 3))
    table.play(0, 2, 3, 6)
    expect becomes_true(5s, () => tab.texts(css(".score")) == ["8", "0"])
    expect letters(tab, ".player.color-0 .stomach .leaf") == raked[6..]
    expect tab.texts(css(".player.color-1 .stomach")) == ["Empty stomach"]
    expect tab.texts(css(".player.current .name")) == [table.names[1]]
    for i, branch in table.game().tree.branches {
      expect letters(tab, ".branch:nth-child({i + 1}) .leaf") == leaves.to_text(branch)
      expect tab.count(css(".branch:nth-child({i + 1}) .stub.color-0")) == [0, 0, 3, 3, 3, 0][i]
    }
  })
}

test "a bare twig shows who raked each leaf, and the banner tells of the last move" with test_tabs {
  play(() => {
    table = new_table(["ann", "bo"])
    table.play(0, 0, 1, 3)
    table.play(1, 0, 2, 0)
    tab = table.open(0)
    classes =
      [1, 2, 3].map(at => tab.attribute(css(".branch:first-child .stub:nth-child({at})"), "class"))
    expect classes == ["stub color-1", "stub color-1", "stub color-0"]
    expect tab.is_visible("{table.names[1]} swallowed 6 leaves without a word.")
  })
}

test "a tab that's behind another says in its title that the turn has come" with test_tabs {
  play(() => {
    table = new_table(["ann", "bo"])
    tab = table.open(1)
    tab.hide()
    wait(1s)
    table.play(0, 0, 1, 3)
    expect becomes_true(15s, () => tab.title() == "Your turn · Three Claws Full")
  })
}

test "at each stage of a game, a hidden tab has the title that a new one would" with test_tabs {
  set_time_limit(120s)
  play(() => {
    friends = [joined("ann"), joined("bo")]
    id = gathered(friends[0], friends[1..])
    (watcher, address) = (friends[each(0, 1)], each("/", "/games/{id}"))
    hidden = watcher.open_tab(address)
    hidden.hide()
    friends[0].send(starting(friends[0], id))
    expect_fresh_title(watcher, hidden)

    table = seated_table(friends, id)
    table.play_out([9, 9], [9, 8])
    expect_fresh_title(watcher, hidden)
    table.players[0].send(Server.turns.challenge(id, 3))
    expect_fresh_title(watcher, hidden)
    friends[0].send(Server.turns.settle(id, 3, :uphold))
    table.accept_all()
    expect_fresh_title(watcher, hidden)
  })
}

fn expect_fresh_title(player: TestClient, hidden: BrowserTab) {
  wait(15s)
  fresh = player.open_tab(hidden.address(), browser: "another")
  expect hidden.title() == fresh.title()
  fresh.close()
}
