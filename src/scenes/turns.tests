// Taking a turn, first by calling the server and then on the page.
import random
import tasks
import test_tabs { BrowserTab, css }
import server/scenarios { becomes_true, kill, start, wait }
import /share/leaves
import /share/tree { Rake }
import ../account { joined, signed_in }
import ../main { play }
import ../turns
import ./table { aim, game_of, letters, new_table }

with scenarios

test "a turn rakes the tree, scores its word and keeps the leftovers, even after a restart" {
  play(() => {
    table = new_table(["ann", "bo"])
    raked = table.letters(1, 2)
    table.play(0, 1, 2, 5)
    kill()
    start([])

    game = table.game()
    expect game.tree.branches.map(branch => branch.size) == [12, 10, 10, 10, 12, 12]
    expect game.plays.map(play => play.word) == [Text(raked[..5])]
    expect game.players.map(player => leaves.to_text(player.stomach)) == [Text(raked[5..]), ""]
    expect game.players.map(player => player.score) == [6, 0] and game.phase == :raking(1)
  })
}

test "a word that's refused takes its rake with it" {
  play(() => {
    table = new_table(["ann", "bo"])
    before = table.game()
    (word, reason) = each(("qq", "You have no Q."), ("t-rex", "Use only the letters from A to Z."))
    move = Server.turns.play(table.id, before.tree, Rake { top: 0, depth: 3 }, word)
    expect table.players[0].send(move) fails e and e.message == reason
    expect table.game() == before
  })
}

test "of several moves that are sent at once on the same tree, one is made" {
  play(() => {
    table = new_table(["ann"])
    moves = [0, 1, 2, 3].map(top => table.move(top, 1, 3))
    simulate(only: [], () => {
      replies = tasks.map_index(moves.size, i => table.players[0].post_call(moves[i]))
      expect replies.count(reply => reply.contains("The tree has changed")) == 3
      expect table.game().plays.size == 1
    })
  })
}

test "a rake and its word are saved together, and once, through crashes and failing disks" {
  play(() => {
    table = new_table(["ann", "bo"])
    (before, move) = (table.game(), table.move(0, 2, 4))
    same_call = table.players[0].with_header("idempotency-key", "first-move")
    _ = simulate(() => same_call.post_call(move))

    after = table.game()
    expect after == before
      or (after.tree.branches[0].size, after.plays.size, after.players[0].stomach.size)
        == (10, 1, 2)
    same_call.send(move)
    expect table.game().plays.size == 1 and table.game().players[0].score == 4
  })
}

test "neither a stranger nor an admin can see a game or play in it" {
  play(() => {
    table = new_table(["ann", "bo"])
    for outsider in [joined("mal"), signed_in("admin")] {
      expect game_of(outsider, table.id) fails e and e.kind is :not_found
      expect outsider.send(table.move(0, 1, 3)) fails e and e.kind is :not_found
    }
  })
}

test "a caller who skips the page can't rake off the tree, or deeper than three" {
  play(() => {
    table = new_table(["ann"])
    branches =
      table.game().tree.branches.map(branch => "[{branch.map(leaf => "{leaf}").join(",")}]")
    (top, depth, status) = each((0, 4, 400), (0, 0, 400), (4, 1, 400), (-1, 1, 400), (3, 3, 200))
    body = `{"id":"`
      + table.id
      + `","word":"","tree":{"branches":[`
      + branches.join(",")
      + `]},`
      + "\"rake\":\{\"top\":{top},\"depth\":{depth}}}"
    expect table.players[0].post("/_calls/turns/play", body).status() == status
    expect table.game().plays.is_empty() == (status == 400)
  })
}

// ## Aiming the claw

test "pointing at a leaf puts the claw round its branch and the two beside it" with test_tabs {
  play(() => {
    table = new_table(["ann"])
    tab = table.open(0)
    for branch, top in [0, 0, 1, 2, 3, 3] {
      aim(tab, branch, 2)
      expect letters(tab, ".branch .raked .leaf") == table.letters(top, 2)
      expect tab.count(css(".branch .talon")) == 3
    }
  })
}

test "only the leaves that a rake can reach are offered" with test_tabs {
  play(() => {
    table = new_table(["ann"])
    for depth in [3, 3, 3, 2] { table.play(0, 0, depth, 0) }
    tab = table.open(0)
    expect [0, 1, 2, 3, 4, 5].map(i => tab.count(css(".branch:nth-child({i + 1}) button")))
      == [1, 1, 1, 3, 3, 3]

    // The branch above is too short for this, so the claw moves down.
    aim(tab, 3, 2)
    expect letters(tab, ".branch .raked .leaf") == table.letters(3, 2)
  })
}

test "a plan is dropped if a rival's rake makes it too deep" with test_tabs {
  play(() => {
    table = new_table(["ann", "bo"])
    for seat, depth in [3, 3] { table.play(seat, 0, depth, 0) }
    table.play(0, 0, 3, 0)
    tab = table.open(0)
    aim(tab, 1, 3)
    table.play(1, 0, 1, 0)
    expect becomes_true(5s, () => tab.texts(css("h1")) == ["Your turn"])
    expect tab.count(css(".scene .raked")) == 0 and tab.is_disabled("Swallow without a word")
  })
}

test "a player is warned before they make the last rake" with test_tabs {
  play(() => {
    table = new_table(["ann"])
    for _ in 0..3 { table.play(0, 1, 3, 9) }
    tab = table.open(0)
    aim(tab, 2, 2)
    expect not tab.has_text(css(".composer"), "last rake")
    aim(tab, 2, 3)
    expect tab.has_text(css(".composer"), "This is the last rake, so each leftover costs 2.")
  })
}

// ## Spelling a word

test "a player types one word, and taps out another with a leftover" with test_tabs {
  play(() => {
    table = new_table(["ann"])
    (tab, raked) = (table.open(0), table.letters(0, 2))
    expect tab.is_disabled("Rake and spell") and tab.is_disabled("Swallow without a word")
    aim(tab, 1, 2)
    expect letters(tab, ".composer .leaf") == raked
    tab.type("Your word", " {raked[..5].lower_ascii()} ")
    expect tab.texts(css(".forecast")) == ["Scores 6, with 1 leftover."]
    expect letters(tab, ".composer .leaf:disabled") == raked[..5]
    tab.press_in("Your word", "enter")
    expect tab.value("Your word") == ""
    expect tab.count(css(".scene .raked")) == 0

    second = table.letters(3, 1)
    aim(tab, 4, 1)
    for at in 1..=3 { tab.click(css(".composer .raked .leaf:nth-child({at})")) }
    tab.click("Take back a letter")
    tab.click(css(".composer .swallowed .leaf"))
    tab.click("Rake and spell")
    expect tab.texts(css(".words .word")) == ["{second[..2]}{raked[5..]}", Text(raked[..5])]
    expect tab.texts(css(".words .points")) == ["+3", "+6"] and tab.texts(css(".score")) == ["9"]
    expect tab.texts(css(".words small")) == ["ann raked 3", "ann raked 6"]
    expect letters(tab, ".player .stomach .leaf") == second[2..]
  })
}

test "a word that can't be played is explained, and the rake can still be swallowed"
    with test_tabs {
  play(() => {
    table = new_table(["ann"])
    (tab, raked) = (table.open(0), table.letters(0, 1))
    aim(tab, 0, 1)
    for (word, reason) in [
      ("q", "You have no Q."),
      ("é", "Use only the letters from A to Z."),
      (raked[..1], "A word needs at least 2 letters."),
    ] {
      tab.type("Your word", word)
      expect tab.texts(css(".forecast")) == [reason] and tab.is_disabled("Rake and spell")
    }

    tab.click("Swallow without a word")
    tab.click("Swallow them")
    expect tab.texts(css(".words .word")) == ["No word"]
    expect letters(tab, ".player .stomach .leaf") == raked
  })
}

test "a word can be planned out of turn, and waits for that turn" with test_tabs {
  play(() => {
    table = new_table(["ann", "bo"])
    tab = table.open(1)
    aim(tab, 4, 1)
    tab.type("Your word", table.letters(3, 1))
    expect tab.texts(css("h1")) == ["{table.names[0]}'s turn"] and tab.is_disabled("Rake and spell")
    table.play(0, 0, 3, 0)
    expect becomes_true(5s, () => tab.title() == "Your turn · Three Claws Full")
    tab.click("Rake and spell")
    expect tab.texts(css(".score")) == ["0", "3"]
  })
}

test "a move is made once, whatever the network does" with test_tabs {
  play(() => {
    table = new_table(["ann"])
    tab = table.open(0)
    aim(tab, 0, 1)
    tab.type("Your word", table.letters(0, 1))
    tab.set_network(each(:lost_request(1), :lost_reply(1), :repeat(5s)), only: "turns/play")
    tab.click("Rake and spell")
    wait(45s)
    expect table.game().plays.size == 1 and tab.value("Your word") == ""
  })
}

test "a move that another tab overtakes is refused, and its word stays" with test_tabs {
  play(() => {
    table = new_table(["ann"])
    (tab, word) = (table.open(0), table.letters(0, 1))
    aim(tab, 0, 1)
    tab.type("Your word", word)
    tab.set_network(:late_request(2s))
    tab.click("Rake and spell")
    table.play(0, 3, 1, 0)
    expect becomes_true(
      10s,
      () => tab.has_text(css("body"), "The tree has changed since you saw it"),
    )
    expect table.game().plays.size == 1 and tab.value("Your word") == word
  })
}

// ## Swallowing without a word

const usual_detail = "You score nothing this turn. They stay in your stomach for a later word."

fn last_detail(cost: Str) -> Text {
  "This is the last rake. You score nothing this turn, and {cost}."
}

// Presses the button, and returns what the dialog says below its title.
fn ask_to_swallow(tab: BrowserTab) -> Text {
  tab.click("Swallow without a word")
  tab.texts(css("dialog p")).join(" ")
}

test "the question before the last swallow gives its cost, with what's in the stomach already"
    with test_tabs {
  play(() => {
    (first_word, cost, score) = each(
      (9, "your 9 leftovers cost you 18 points", -4),
      (5, "your 13 leftovers cost you 26 points", -20),
    )

    table = new_table(["ann", "bo"])
    table.play(0, 1, 3, 9)
    table.play(1, 1, 3, first_word)
    rival = table.open(0)
    aim(rival, 2, 3)
    expect ask_to_swallow(rival) == usual_detail
    rival.click("Cancel")
    table.play(0, 1, 3, 9)

    (tab, before) = (table.open(1), table.game())
    aim(tab, 2, 3)
    expect ask_to_swallow(tab) == last_detail(cost)
    tab.click("Cancel")
    expect table.game() == before

    _ = ask_to_swallow(tab)
    tab.click("Swallow them")
    expect tab.texts(css(".score")) == ["28", "{score}"]
  })
}

// A player spells one word, and then swallows on every turn. The rakes are drawn, so games end with
// all kinds of tree and stomach.
test "whatever the rake, the question agrees with what the server then does" with test_tabs {
  set_time_limit(120s)
  play(() => {
    var rng = random.new(each(0..24))
    table = new_table(["ann"])
    table.play(0, rng.below(4), 3, 2 + rng.below(8))
    tab = table.open(0)
    while table.game().phase is :raking(_) {
      rakes = List.filled_by(12, i => Rake { top: i / 3, depth: 1 + i % 3 })
      tree = table.game().tree
      allowed = rakes.filter(rake => tree.allows(rake))
      rake = allowed[rng.below(allowed.size)]
      aim(tab, rake.top + 1, rake.depth)
      asked = ask_to_swallow(tab)
      tab.click("Swallow them")

      game = table.game()
      eater = game.players[0]
      cost = "your {eater.stomach.size} leftovers cost you {eater.penalty} points"
      expect asked == if game.phase is :last_call { last_detail(cost) } else { usual_detail }
    }
  })
}
