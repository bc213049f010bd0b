// Moving on a game that has waited too long for someone.
import tasks
import test_tabs { css }
import server/scenarios { kill, start, wait }
import ../account { joined }
import ../lobbies
import ../main { play }
import ../turns
import ./table { announcement, letters, lobby_of, new_table, seated_table, starting }

with scenarios

test "if a late rake races two rivals who move the game on, just one rake is saved" {
  play(() => {
    table = new_table(["ann", "bo", "cy"])
    hurrying = table.hurrying()
    racing = [table.move(0, 1, 3), copy hurrying, hurrying]
    wait(3m)
    simulate(only: [], () => {
      replies = tasks.map_index(3, seat => table.players[seat].post_call(racing[seat]))
      expect replies.count(reply => reply.status() == 200) == 1
      game = table.game()
      expect game.phase == :raking(1) and game.plays.map(play => play.seat) == [0]
      expect (game.players[0].score, game.players[0].stomach.size)
        == if replies[0].status() == 200 { (3, 0) } else { (0, 3) }
    })
  })
}

test "an overdue turn isn't moved on by its own player, a stranger or someone who has left" {
  play(() => {
    table = new_table(["ann", "bo", "cy"])
    table.leave(2)
    wait(3m)
    before = table.game()
    for (caller, reason) in [
      (copy table.players[0], "The game is waiting for you."),
      (joined("mal"), "That game has been called off, or you aren't one of its players."),
      (copy table.players[2], "You have left this game."),
    ] {
      expect caller.send(table.hurrying()) fails e and e.message == reason
      expect table.game() == before
    }
  })
}

test "if a late ruling races a guest who moves the game on, the dispute is settled once" {
  play(() => {
    table = new_table(["ann", "bo"])
    table.play(0, 0, 1, 3)
    table.players[1].send(Server.turns.challenge(table.id, 0))
    seats = [table.host, 1 - table.host]
    racing = [Server.turns.settle(table.id, 0, :strike), table.hurrying()]
    wait(3m)
    simulate(only: [], () => {
      replies = tasks.map_index(2, i => table.players[seats[i]].post_call(racing[i]))
      expect replies.count(reply => reply.status() == 200) == 1
      speller = copy table.game().players[0]
      expect (speller.score, speller.stomach.size)
        == if replies[0].status() == 200 { (0, 3) } else { (3, 0) }
    })
  })
}

test "a leisurely game waits a day, through a restart, before a turn can be moved on" {
  play(() => {
    friends = [joined("ann"), joined("bo")]
    id = friends[0].send(Server.lobbies.host(:leisurely))
    _ = friends[1].send(Server.lobbies.join(lobby_of(friends[0], id).code))
    friends[0].send(starting(friends[0], id))
    table = seated_table(friends, id)
    hurrying = table.hurrying()
    kill()
    wait(24h - 1m)
    start([])
    expect table.players[1].send(hurrying) fails e and e.message == "Their time isn't up yet."
    wait(1m)
    table.players[1].send(hurrying)
    expect table.game().phase == :raking(1)
  })
}

test "a call to move on from one turn doesn't take the same player's next one" {
  play(() => {
    table = new_table(["ann", "bo"])
    wait(3m)
    stale = table.hurrying()
    for seat in [0, 1] { table.play(seat, 0, 1, 3) }
    wait(3m)
    expect table.players[1].send(stale) fails e and e.message == "The game has moved on already."
    expect table.game().phase == :raking(0)
  })
}

// ## On the page

test "after three minutes, a rival can make a player swallow, and both screens say so"
    with test_tabs {
  set_time_limit(120s)
  play(() => {
    table = new_table(["ann", "bo"])
    (slow, eager) = (table.open(0), table.open(1))
    (name, tips) = (table.names[0], table.letters(0, 1))
    move_on = "Make {name} swallow 3 leaves"
    wait(170s)
    expect not eager.is_visible(move_on)
    expect table.players[1].send(table.hurrying()) fails e
      and e.message == "Their time isn't up yet."

    wait(15s)
    expect slow.is_visible("Overdue, so the others may move on")
    eager.click(move_on)
    expect eager.texts(css("h1")) == ["Your turn"]
    wait(10500ms)
    expect eager.texts(css(".clock")) == ["2:50 left"]
    for tab in [slow, eager] {
      expect tab.is_visible("{name}'s time ran out, so they swallowed 3 leaves.")
      expect tab.texts(css(".words .word")) == ["Time ran out"]
      expect tab.texts(css(".words small")) == ["{name} raked 3"]
      expect tab.count(css(".words button")) == 0
      expect letters(tab, ".player.color-0 .stomach .leaf") == tips
      expect tab.count(css(".stub.color-0")) == 3
    }
  })
}

test "the choice of pace and the help say what running out of time costs" with test_tabs {
  play(() => {
    tab = joined("ann").open_tab("/")
    expect tab.is_visible("After that long, the others may make you swallow three leaves.")
    tab.visit("/how-to-play")
    expect tab.has_text(css(".steps"), "If your time runs out, a rival can make you swallow")
  })
}

test "if the host doesn't rule in three minutes, a guest plays on, and the word stands"
    with test_tabs {
  set_time_limit(120s)
  play(() => {
    table = new_table(["Bo", "Cy"], host_seat: 0)
    table.play(0, 0, 1, 3)
    table.players[1].send(Server.turns.challenge(table.id, 0))
    (bo, cy) = (table.open(0), table.open(1))
    expect announcement(bo) == ["A word is in dispute", "You're the host, so the ruling is yours."]
    expect announcement(cy) == ["A word is in dispute", "Play waits for Bo to rule on it."]

    wait(3m + 1s)
    expect bo.texts(css(".clock")) == ["Overdue, so the others may move on"]
    cy.click("Play on without a ruling")
    wait(2s)
    for tab in [bo, cy] {
      expect tab.texts(css(".points")) == ["+3"] and tab.texts(css(".score")) == ["3", "0"]
      expect tab.texts(css(".ruling")) == ["Challenged by Cy, but the host didn't rule"]
    }
  })
}
