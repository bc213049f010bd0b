// What a game's screen shows, and taking a turn on it.
import test_tabs { BrowserTab, css }
import server/scenarios { TestClient, becomes_true, wait }
import /share/leaves
import /share/tree { Rake }
import ../account { joined }
import ../main { play }
import ../turns
import ./table { aim, gathered, letters, new_table, seated_table, starting }

with scenarios

test "the screen follows a rival's rake, with their score and their stomach" with test_tabs {
  play(() => {
    table = new_table(["ann", "bo"])
    (tab, raked) = (table.open(1), table.letters(2, 3))
    table.play(0, 2, 3, 6)
    expect becomes_true(5s, () => tab.texts(css(".score")) == ["8", "0"])
    expect letters(tab, ".player.seat-0 .stomach .leaf") == raked[6..]
    expect tab.texts(css(".player.seat-1 .stomach")) == ["Empty stomach"]
    expect tab.texts(css(".player.current .name")) == [table.names[1]]
    for i, branch in table.game().tree.branches {
      expect letters(tab, ".branch:nth-child({i + 1}) .leaf") == leaves.to_text(branch)
      expect tab.count(css(".branch:nth-child({i + 1}) .stub.seat-0")) == [0, 0, 3, 3, 3, 0][i]
    }
  })
}

test "pointing at a leaf puts the claw round its branch and the two beside it" with test_tabs {
  play(() => {
    table = new_table(["ann"])
    tab = table.open(0)
    for branch, top in [0, 0, 1, 2, 3, 3] {
      aim(tab, branch, 2)
      expect letters(tab, ".branch .raked .leaf") == table.letters(top, 2)
      expect tab.count(css(".branch .talon")) == 3
    }
  })
}

test "only the leaves that a rake can reach are offered" with test_tabs {
  play(() => {
    table = new_table(["ann"])
    for depth in [3, 3, 3, 2] { table.play(0, 0, depth, 0) }
    tab = table.open(0)
    expect [0, 1, 2, 3, 4, 5].map(i => tab.count(css(".branch:nth-child({i + 1}) button")))
      == [1, 1, 1, 3, 3, 3]

    // The branch above is too short for this, so the claw moves down.
    aim(tab, 3, 2)
    expect letters(tab, ".branch .raked .leaf") == table.letters(3, 2)
  })
}

test "a player types one word, and taps out another with a leftover" with test_tabs {
  play(() => {
    table = new_table(["ann"])
    (tab, raked) = (table.open(0), table.letters(0, 2))
    expect tab.is_disabled("Rake and spell") and tab.is_disabled("Swallow without a word")
    aim(tab, 1, 2)
    expect letters(tab, ".composer .leaf") == raked
    tab.type("Your word", " {raked[..5].lower_ascii()} ")
    expect tab.texts(css(".forecast")) == ["Scores 6, with 1 leftover."]
    expect letters(tab, ".composer .leaf:disabled") == raked[..5]
    tab.press_in("Your word", "enter")
    expect tab.value("Your word") == ""
    expect tab.count(css(".scene .raked")) == 0

    second = table.letters(3, 1)
    aim(tab, 4, 1)
    for at in 1..=3 { tab.click(css(".composer .raked .leaf:nth-child({at})")) }
    tab.click("Take back a letter")
    tab.click(css(".composer .swallowed .leaf"))
    tab.click("Rake and spell")
    expect tab.texts(css(".words .word")) == ["{second[..2]}{raked[5..]}", Text(raked[..5])]
    expect tab.texts(css(".words .points")) == ["+3", "+6"] and tab.texts(css(".score")) == ["9"]
    expect tab.texts(css(".words small")) == ["ann raked 3", "ann raked 6"]
    expect letters(tab, ".player .stomach .leaf") == second[2..]
  })
}

test "a word that can't be played is explained, and the rake can still be swallowed"
    with test_tabs {
  play(() => {
    table = new_table(["ann"])
    (tab, raked) = (table.open(0), table.letters(0, 1))
    aim(tab, 0, 1)
    for (word, reason) in [
      ("q", "You have no Q."),
      ("é", "Use only the letters from A to Z."),
      (raked[..1], "A word needs at least 2 letters."),
    ] {
      tab.type("Your word", word)
      expect tab.texts(css(".forecast")) == [reason] and tab.is_disabled("Rake and spell")
    }

    tab.click("Swallow without a word")
    tab.click("Swallow them")
    expect tab.texts(css(".words .word")) == ["No word"]
    expect letters(tab, ".player .stomach .leaf") == raked
  })
}

test "a word can be planned out of turn, and waits for that turn" with test_tabs {
  play(() => {
    table = new_table(["ann", "bo"])
    tab = table.open(1)
    aim(tab, 4, 1)
    tab.type("Your word", table.letters(3, 1))
    expect tab.texts(css("h1")) == ["{table.names[0]}'s turn"] and tab.is_disabled("Rake and spell")
    table.play(0, 0, 3, 0)
    expect becomes_true(5s, () => tab.title() == "Your turn · Three Claws Full")
    tab.click("Rake and spell")
    expect tab.texts(css(".score")) == ["0", "3"]
  })
}

test "a move is made once, whatever the network does" with test_tabs {
  play(() => {
    table = new_table(["ann"])
    tab = table.open(0)
    aim(tab, 0, 1)
    tab.type("Your word", table.letters(0, 1))
    tab.set_network(each(:lost_request(1), :lost_reply(1), :repeat(5s)), only: "turns/play")
    tab.click("Rake and spell")
    wait(45s)
    expect table.game().plays.size == 1 and tab.value("Your word") == ""
  })
}

test "a move that another tab overtakes is refused, and its word stays" with test_tabs {
  play(() => {
    table = new_table(["ann"])
    (tab, word) = (table.open(0), table.letters(0, 1))
    aim(tab, 0, 1)
    tab.type("Your word", word)
    tab.set_network(:late_request(2s))
    tab.click("Rake and spell")
    table.play(0, 3, 1, 0)
    expect becomes_true(
      10s,
      () => tab.has_text(css("body"), "The tree has changed since you saw it"),
    )
    expect table.game().plays.size == 1 and tab.value("Your word") == word
  })
}

test "a player is warned before they make the last rake" with test_tabs {
  play(() => {
    table = new_table(["ann"])
    for _ in 0..3 { table.play(0, 1, 3, 9) }
    tab = table.open(0)
    aim(tab, 2, 2)
    expect not tab.has_text(css(".composer"), "last rake")
    aim(tab, 2, 3)
    expect tab.has_text(css(".composer"), "This is the last rake, so each leftover costs 2.")
  })
}

test "a bare twig shows who raked each leaf, and the banner tells of the last move" with test_tabs {
  play(() => {
    table = new_table(["ann", "bo"])
    table.play(0, 0, 1, 3)
    table.play(1, 0, 2, 0)
    tab = table.open(0)
    classes =
      [1, 2, 3].map(at => tab.attribute(css(".branch:first-child .stub:nth-child({at})"), "class"))
    expect classes == ["stub seat-1", "stub seat-1", "stub seat-0"]
    expect tab.is_visible("{table.names[1]} swallowed 6 leaves without a word.")
  })
}

test "a plan is dropped if a rival's rake makes it too deep" with test_tabs {
  play(() => {
    table = new_table(["ann", "bo"])
    for seat, depth in [3, 3] { table.play(seat, 0, depth, 0) }
    table.play(0, 0, 3, 0)
    tab = table.open(0)
    aim(tab, 1, 3)
    table.play(1, 0, 1, 0)
    expect becomes_true(5s, () => tab.texts(css("h1")) == ["Your turn"])
    expect tab.count(css(".scene .raked")) == 0 and tab.is_disabled("Swallow without a word")
  })
}

test "a tab that's behind another says in its title that the turn has come" with test_tabs {
  play(() => {
    table = new_table(["ann", "bo"])
    tab = table.open(1)
    tab.hide()
    wait(1s)
    table.play(0, 0, 1, 3)
    expect becomes_true(15s, () => tab.title() == "Your turn · Three Claws Full")
  })
}

test "at each stage of a game, a hidden tab has the title that a new one would" with test_tabs {
  set_time_limit(120s)
  play(() => {
    friends = [joined("ann"), joined("bo")]
    id = gathered(friends[0], friends[1..])
    (watcher, address) = (friends[each(0, 1)], each("/", "/games/{id}"))
    hidden = watcher.open_tab(address)
    hidden.hide()
    friends[0].send(starting(friends[0], id))
    expect_fresh_title(watcher, hidden)

    table = seated_table(friends, id)
    table.play_out([9, 9], [9, 8])
    expect_fresh_title(watcher, hidden)
    table.players[0].send(Server.turns.challenge(id, 3))
    expect_fresh_title(watcher, hidden)
    friends[0].send(Server.turns.settle(id, 3, :uphold))
    table.accept_all()
    expect_fresh_title(watcher, hidden)
  })
}

fn expect_fresh_title(player: TestClient, hidden: BrowserTab) {
  wait(15s)
  fresh = player.open_tab(hidden.address(), browser: "another")
  expect hidden.title() == fresh.title()
  fresh.close()
}
