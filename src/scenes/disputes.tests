// Challenging a word, and the host's ruling on it.
import tasks
import test_tabs { css }
import server/scenarios { wait }
import ../main { play }
import ../turns
import ./table { announcement, new_table }

with scenarios

test "only the host settles a dispute" {
  play(() => {
    table = new_table(["ann", "bo"])
    table.play(0, 0, 1, 3)
    table.players[1].send(Server.turns.challenge(table.id, 0))
    striking = Server.turns.settle(table.id, 0, :strike)
    expect table.players[1 - table.host].send(striking) fails e and e.kind is :forbidden
    table.players[table.host].send(striking)
    expect table.game().players[0].stomach.size == 3
  })
}

test "if a challenge races its speller's next rake, just one of them is made" {
  play(() => {
    table = new_table(["ann", "bo"])
    table.play(0, 0, 1, 3)
    table.play(1, 0, 1, 3)
    racing = [table.move(0, 1, 3), Server.turns.challenge(table.id, 0)]
    simulate(only: [], () => {
      replies = tasks.map_index(2, seat => table.players[seat].post_call(racing[seat]))
      expect replies.count(reply => reply.status() == 200) == 1
      expect (table.game().plays.size == 3) != (table.game().phase == :dispute)
    })
  })
}

test "a word is challenged, and only the host is asked to rule on it" with test_tabs {
  play(() => {
    table = new_table(["ann", "bo"])
    word = Text(table.letters(0, 2)[..5])
    table.play(0, 0, 2, 5)
    tabs = [table.open(0), table.open(1)]
    (host, guest) = (tabs[table.host], tabs[1 - table.host])
    expect tabs[1].is_visible("{table.names[0]} spelled {word} for 6 points.")
    expect not tabs[0].is_visible("Challenge {word}")
    tabs[1].click("Challenge {word}")
    tabs[1].click("Challenge it")
    wait(2s)
    expect guest.texts(css(".dispute")) == ["{table.names[1]} doubts {table.names[0]}'s {word}"]
    expect guest.is_visible("Play waits for ann to rule on it.")

    (button, verdict, score, stomach_size) =
      each(("Let {word} stand", "upheld", "6", 1), ("Strike out {word}", "struck out", "0", 6))
    host.click(button)
    wait(2s)
    expect guest.texts(css(".ruling")) == ["Challenged by {table.names[1]}, {verdict} by ann"]
    expect guest.texts(css(".score")) == [score, "0"]
      and guest.texts(css(".points")) == ["+{score}"]
    expect guest.count(css(".player .stomach .leaf")) == stomach_size
    expect tabs[1].texts(css("h1")) == ["Your turn"] and not tabs[1].is_visible("Challenge {word}")
  })
}

test "a host strikes out a word that they challenged, and its speller's banner says so"
    with test_tabs {
  play(() => {
    table = new_table(["Di", "Ed"], host_seat: 1)
    (di, word) = (table.players[1], Text(table.letters(0, 2)[..5]))
    table.play(0, 0, 2, 5)
    di.send(Server.turns.challenge(table.id, 0))
    di.send(Server.turns.settle(table.id, 0, :strike))
    ed = table.open(0)
    expect announcement(ed) == ["Di's turn", "Ed's {word} was struck out."]
    expect ed.texts(css(".score")) == ["0", "0"]
    expect ed.count(css(".player:first-child .stomach .leaf")) == 6
  })
}
