// How a game ends, and leaving one early.
import tasks
import test_tabs { css }
import server/scenarios { wait }
import /share/tree { Rake }
import ../main { play }
import ../records
import ../turns
import ./table { announcement, new_table }

with scenarios

test "leftovers decide a game, once both players have accepted the scores" with test_tabs {
  play(() => {
    table = new_table(["ann", "bo"])
    table.play_out([9, 0], [5, 6])
    (first, second) = (table.open(0), table.open(1))
    expect first.texts(css(".sum")) == ["14 − 18", "14 − 14"]
    expect first.texts(css(".score")) == ["-4", "0"]
    expect first.count(css(".scene button")) == 0 and not first.is_visible("Rake and spell")

    first.click("Accept the scores")
    expect first.is_visible("Waiting for {table.names[1]}")
    second.click("Accept the scores")
    wait(2s)
    expect second.texts(css("h1")) == ["You win!"]
    expect first.texts(css("h1")) == ["{table.names[1]} wins!"]
    expect first.texts(css(".podium strong")) == table.names.reversed()
    expect first.texts(css(".podium span")) == ["0 points", "-4 points"]
    expect first.texts(css(".winner strong")) == [table.names[1]]
    expect first.count(css(".words button")) == 0 and not first.is_visible("Leave this game")
  })
}

test "a finished game refuses every call, and shows a tie as a shared win" with test_tabs {
  play(() => {
    table = new_table(["ann", "bo"])
    table.play_out([7, 7], [7, 7])
    table.accept_all()
    for call in [
      Server.turns.play(table.id, table.game().tree, Rake { top: 0, depth: 1 }, ""),
      Server.turns.challenge(table.id, 3),
      Server.turns.settle(table.id, 3, :strike),
      Server.turns.accept(table.id, [12, 12]),
      Server.turns.leave(table.id),
    ] {
      expect table.players[0].send(call) fails e and e.message == "The game is over."
    }

    expect table.open(0).texts(css("h1")) == ["{table.names[0]} and {table.names[1]} share the win"]
  })
}

test "a host who leaves can only watch, and the other player takes over" with test_tabs {
  play(() => {
    table = new_table(["ann", "bo"])
    (ann, bo) = (table.open(table.host), table.open(1 - table.host))
    ann.click("Leave this game")
    ann.click("Leave for good")
    expect ann.is_visible("You have left this game.") and not ann.is_visible("Rake and spell")
    expect table.players[table.host].send(table.move(0, 1, 3)) fails e
      and e.message == "You have left this game."

    wait(2s)
    expect bo.texts(css("h1")) == ["Your turn"] and bo.texts(css(".current .badge")) == ["Host"]
    bo.click("Leave this game")
    bo.click("Leave for good")
    expect bo.texts(css("h1")) == ["Everyone has wandered off"]
  })
}

test "someone who leaves with the best score comes last, and sets no record" with test_tabs {
  play(() => {
    table = new_table(["ann", "bo"])
    table.play_out([9, 9], [7, 7])
    table.leave(0)
    table.accept(1)
    expect table.open(1).texts(css(".podium span")) == ["12 points", "Left the game"]
    expect table.players[0].send(Server.records.get()).players
        .map(it => (it.games, it.wins, it.best_score))
      == [(1, 0, none), (1, 1, some(12))]
  })
}

test "if a challenge races the last acceptance, the game either ends or waits for the ruling" {
  play(() => {
    table = new_table(["ann", "bo"])
    table.play_out([7, 7], [7, 7])
    table.accept(0)
    racing = [Server.turns.challenge(table.id, 3), Server.turns.accept(table.id, [12, 12])]
    simulate(only: [], () => {
      replies = tasks.map_index(2, seat => table.players[seat].post_call(racing[seat]))
      expect replies.count(reply => reply.status() == 200) == 1
      expect table.game().phase == if replies[0].status() == 200 { :dispute } else { :over }
    })
  })
}

test "practice ends with no clock, no chatter and no winner" with test_tabs {
  play(() => {
    table = new_table(["Ann"])
    for _ in 0..4 { table.play(0, 1, 3, 8) }
    tab = table.open(0)
    expect tab.texts(css(".last-call p")) == ["Each leftover now costs 2 points."]
    expect tab.count(css(".clock")) == 0

    tab.click("Accept the scores")
    expect announcement(tab) == ["That's the last bite", "The game is over."]
    expect not tab.is_visible("Chatter")
    tab.visit("/")
    expect tab.texts(css(".games .badge")) == ["Finished"]
    tab.visit("/records")
    expect tab.texts(css(".finished-games td:not(:nth-child(2))")) == ["Ann", "", "40"]
  })
}
