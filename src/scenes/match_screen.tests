// What a game's screen shows of its match. The draw is random, so Ann, Bo, Cy and Di stand for
// whoever it puts in the first game's seats.
import test_tabs { BrowserTab, css }
import server/scenarios { becomes_true, wait }
import /share/tree { Rake }
import ../main { play }
import ./table { Table, announcement, game_of, new_match, new_table, played_match }

with scenarios

// The rows of the match's table, each with spaces between its cells.
fn rows(tab: BrowserTab) -> List<Text> {
  width = tab.count(css(".match-table thead th"))
  tab.texts(css(".match-table tbody td")).chunks(width).map(row => row.join(" "))
}

fn links(tab: BrowserTab) -> List<Text> { tab.texts(css(".match-links a")) }

test "each game's table adds up the match as far as that game, and links to the others"
    with test_tabs {
  set_time_limit(120s)
  play(() => {
    games = played_match()
    (ann, bo) = (games[0].names[0], games[0].names[1])
    tab = games[2].open(0)
    expect tab.texts(css(".match-table thead th"))
      == ["Player", "Game 1", "Game 2", "Game 3", "Total"]
    expect rows(tab) == ["{ann} 20 9 10 39", "{bo} 14 15 12 41", "cy -2 18 21 37"]
    expect tab.texts(css(".match-table td:has(.crown)")) == [bo]
    expect tab.texts(css(".player .total")) == ["Total 37", "Total 39", "Total 41"]
    expect links(tab) == ["Game 1", "Game 2"]

    tab.click(css(".match-links a", text: "Game 1"))
    expect rows(tab) == ["{ann} 20 20", "{bo} 14 14", "cy -2 -2"]
    expect tab.count(css(".match-table .crown")) == 0 and links(tab) == ["Game 2", "Game 3"]

    tab.click(css(".match-links a", text: "Game 2"))
    expect tab.address() == "/games/{games[1].id}" and links(tab) == ["Game 1", "Game 3"]
    expect rows(tab) == ["{ann} 20 9 29", "{bo} 14 15 29", "cy -2 18 16"]
  })
}

// Has everyone swallow the second to the fourth branches, and accept the scores.
fn finish_badly(table: Table) {
  table.strip(word_size: 0)
  table.finish()
}

test "a leaver keeps their row but can't win, and has no link onward" with test_tabs {
  set_time_limit(120s)
  play(() => {
    first = new_match(["bo", "ann", "cy", "di"], host_seat: 1)
    [ann, _, cy, di] = first.names else never
    first.play(0, 1, 3, 0)
    first.play(1, 1, 3, 9)
    first.leave(1)
    finish_badly(first)
    second = first.next()
    second.play(0, 1, 3, 9)
    tab = second.open(0)
    expect rows(tab) == ["{ann} -36 0 -36", "bo Left 14 – 14", "{cy} -36 14 -22", "{di} -18 0 -18"]

    finish_badly(second)
    third = second.next()
    finish_badly(third)
    shown = third.game().in_match else panic("it's in a match")
    expect shown.rows.map(row => row.total) == [-90, 14, -58, -90]
    expect shown.rows.map(row => row.is_winner) == [false, false, true, false]

    watching = first.open(1)
    expect links(watching).is_empty() and rows(watching)[1] == "bo Left 14 14"
    expect links(first.open(0)) == ["Game 2", "Game 3"]
  })
}

test "someone who leaves the second game is linked as far as that, and shown as there in the first" {
  play(() => {
    first = new_match(["ann", "bo", "cy", "di"])
    first.finish()
    second = first.next()
    second.leave(3)
    second.finish()
    third = second.next()
    third.finish()

    shown = first.game().in_match else panic("it's in a match")
    expect shown.later_ids == [copy second.id] and not shown.rows[0].has_left
    expect game_of(first.players[1], first.id).in_match?.later_ids
      == [copy second.id, copy third.id, third.next().id]
  })
}

test "a single game has no table and no totals" with test_tabs {
  play(() => {
    tab = new_table(["ann", "bo"]).open(0)
    expect tab.count(css(".match-table")) == 0 and tab.count(css(".total")) == 0
  })
}

// ## Going on, leaving and the end

fn banner(tab: BrowserTab) -> List<Text> { tab.texts(css(".banner h1, .banner .progress")) }

test "an open page goes on to the next game and says who won, and equal totals share the match"
    with test_tabs {
  set_time_limit(120s)
  play(() => {
    first = new_match(["ann", "bo"])
    (ann, bo) = (first.names[0], first.names[1])
    first.score([12, 7])
    first.accept(0)
    tab = first.open(0)
    expect banner(tab) == ["No rake is left", "Game 1 of 2"]
    first.accept(1)
    second = first.next()
    expect becomes_true(5s, () => tab.address() == "/games/{second.id}")
    expect banner(tab) == ["{bo}'s turn", "Game 2 of 2 · {ann} won game 1."]
    expect tab.texts(css(".player .stomach")) == ["Empty stomach", "Empty stomach"]

    tab.back()
    wait(5s)
    expect tab.address() == "/games/{first.id}"
    tab.forward()

    later = first.open(0)
    wait(5s)
    expect banner(later) == ["You win!", "Game 1 of 2"] and not later.is_visible("Play again")

    second.score([16, 11])
    second.finish()
    wait(2s)
    expect banner(tab) == ["{bo} and {ann} share the match", "Game 2 of 2 · {bo} won this game."]
    expect rows(tab) == ["{ann} 12 11 23", "{bo} 7 16 23"]
  })
}

test "a page that was out of touch for a whole game goes on to the latest" with test_tabs {
  set_time_limit(120s)
  play(() => {
    first = new_match(["ann", "bo", "cy"])
    tab = first.open(0)
    tab.set_network(:offline)
    first.finish()
    second = first.next()
    second.finish()
    third = second.next()
    tab.set_network(:ok)
    expect becomes_true(1m, () => tab.address() == "/games/{third.id}")
  })
}

test "going back to a game that has ended since shows its result" with test_tabs {
  set_time_limit(120s)
  play(() => {
    first = new_match(["ann", "bo"])
    tab = first.open(0)
    tab.click("Games")
    first.finish()
    wait(2s)
    tab.back()
    wait(5s)
    expect tab.address() == "/games/{first.id}" and links(tab) == ["Game 2"]
  })
}

test "the last game's ending puts the match's winner first, and offers a match again"
    with test_tabs {
  set_time_limit(120s)
  play(() => {
    games = played_match()
    (ann, bo) = (games[0].names[0], games[0].names[1])
    tab = games[2].open(0)
    expect banner(tab) == ["{bo} wins the match!", "Game 3 of 3 · cy won this game."]
    expect tab.texts(css(".podium strong")) == [bo, ann, "cy"]
    expect tab.texts(css(".podium span"))
      == ["41 points in all", "39 points in all", "37 points in all"]
    expect tab.texts(css(".winner strong")) == [bo]
    tab.click("Play again")
    expect tab.texts(css(".contest")) == ["Match: everyone rakes first once"]
  })
}

test "a player is told that leaving a game leaves the match, which then has one game fewer"
    with test_tabs {
  set_time_limit(120s)
  play(() => {
    first = new_match(["ann", "bo", "cy", "di"])
    tab = first.open(1)
    expect tab.texts(css(".progress")) == ["Game 1 of 4"]
    tab.click("Leave this game")
    expect tab.is_visible("Leave this game and the match?")
    tab.click("Leave for good")
    expect tab.texts(css(".progress")) == ["Game 1 of 3"]

    first.finish()
    wait(5s)
    expect tab.address() == "/games/{first.id}" and not tab.is_visible("Play again")
  })
}

test "the one player who stays wins the game and the match, and nobody does if they leave too"
    with test_tabs {
  set_time_limit(120s)
  play(() => {
    table = new_match(["ann", "bo"])
    table.leave(0)
    if each(true, false) {
      finish_badly(table)
      expect banner(table.open(1))
        == ["You win the match!", "Game 1 of 1 · {table.names[1]} won this game."]
    } else {
      table.leave(1)
      expect banner(table.open(1)) == ["Everyone has wandered off", "Game 1 of 1"]
    }
  })
}

// ## Which result is on show

// The podium's label, and then each player's name and points.
fn podium(tab: BrowserTab) -> List<Text> {
  label = tab.attribute(css(".podium"), "aria-label") else panic("it has a label")
  [label] + tab.texts(css(".podium :is(strong, span)"))
}

// The first game of a match, which Gil has won by 30 to -10.
fn won_by_gil() -> Table {
  first = new_match(["Gil", "Fay"], host_seat: 0)
  first.score([30, -10])
  first.finish()
  first
}

test "an earlier game of a match shows its own result, and has no rematch" with test_tabs {
  play(() => {
    fay = won_by_gil().open(1)
    expect announcement(fay) == ["Gil wins!", "The game is over."]
    expect fay.texts(css(".progress")) == ["Game 1 of 2"] and fay.count(css(".banner button")) == 0
    expect podium(fay) == ["Final scores", "Gil", "30 points", "Fay", "-10 points"]
  })
}

test "the last game shows the match's result, even to its own winner who moved it on"
    with test_tabs {
  set_time_limit(120s)
  play(() => {
    second = won_by_gil().next()
    second.score([14, 8])
    second.accept(0)
    wait(3m)
    fay = second.open(0)
    fay.click("Finish without them")
    expect announcement(fay) == ["Gil wins the match!", "The match is over."]
    expect fay.texts(css(".progress")) == ["Game 2 of 2 · Fay won this game."]
    expect fay.texts(css(".banner button")) == ["Play again"]
    expect podium(fay) == ["Final totals", "Gil", "38 points in all", "Fay", "4 points in all"]
    expect second.open(1).title() == "You win the match! · Three Claws Full"
  })
}

test "a game in play says who shared the one before" with test_tabs {
  play(() => {
    first = new_match(["Ann", "Bo", "Cy", "Di"])
    [_, bo, cy, di] = first.names else never
    first.finish()
    expect first.game().players.map(player => player.score) == [-18, -18, -9, -9]

    second = first.next()
    (leader, next) = (second.open(0), second.open(1))
    expect announcement(leader)
      == ["Your turn", "Rake three neighboring branches, and spell one word."]
    expect leader.texts(css(".progress")) == ["Game 2 of 4 · {cy} and {di} shared game 1."]
    expect announcement(next) == ["{bo}'s turn", "You can plan your first word while you wait."]
  })
}
