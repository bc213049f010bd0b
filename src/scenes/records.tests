// The records of finished games.
import test_tabs { css }
import server/scenarios { wait }
import ../account { joined }
import ../main { play }
import ../records
import ../turns
import ./table { Table, new_match, new_table, played_match, table_for }

with scenarios

fn word_of(table: Table, seat: Int, round: Int) -> Text {
  table.game().plays[2 * round + seat].word
}

test "records count finished games, and leave out struck words and other people's games"
    with test_tabs {
  play(() => {
    (ann, bo, cy) = (joined("ann"), joined("bo"), joined("cy"))

    // Ann has 18 − 10. Bo's nine letters are struck out, which leaves 8 − 24.
    first = table_for([copy ann, copy bo])
    first.play_out_by_role([8, 5], [6, 9])
    ann.send(Server.turns.challenge(first.id, 3 - first.host))
    ann.send(Server.turns.settle(first.id, 3 - first.host, :strike))

    // Ann has 20 − 8, and so has Cy.
    second = table_for([copy ann, copy cy])
    second.play_out_by_role([7, 7], [7, 7])

    without_ann = table_for([copy bo, copy cy])
    without_ann.play_out_by_role([9, 9], [9, 8])
    for table in [copy first, copy second, without_ann] { table.accept_all() }

    unfinished = table_for([copy ann])
    unfinished.play(0, 0, 3, 9)
    unfinished.leave(0)

    tab = ann.open_tab("/records")
    expect tab.texts(css(".player-records tbody td")).chunks(6).map(row => row.join(" ")) == [
      "ann 2 2 0 12 {word_of(first, first.host, 0)}",
      "cy 1 1 0 12 {word_of(second, 1 - second.host, 0)}",
      "bo 1 0 0 -16 {word_of(first, 1 - first.host, 0)}",
    ]
    expect tab.texts(css(".finished-games td:nth-child(3)")) == [second.names.join(", "), "ann"]
    expect tab.texts(css(".finished-games td:nth-child(4)")) == ["12", "8"]
  })
}

test "practice sets a best score, but isn't a game or a win" with test_tabs {
  play(() => {
    ann = joined("ann")
    expect ann.open_tab("/records").is_visible("Nothing has been dug up yet")
    table = table_for([copy ann])
    for _ in 0..4 { table.play(0, 1, 3, 8) }
    table.accept(0)
    cells = ann.open_tab("/records").texts(css(".player-records tbody td"))
    expect cells[..5] == ["ann", "0", "0", "0", "40"]
  })
}

test "each game of a match counts as a game, and only the best total is a match won"
    with test_tabs {
  set_time_limit(120s)
  play(() => {
    first = copy played_match()[0]
    tab = first.players[0].open_tab("/records")
    expect tab.texts(css(".player-records thead th"))[..4]
      == ["Player", "Games", "Wins", "Matches won"]
    expect tab.texts(css(".player-records tbody td")).chunks(6).map(row => row[..4].join(" "))
      == ["cy 3 2 0", "{first.names[0]} 3 1 0", "{first.names[1]} 3 0 1"]

    // There's still room for the whole of a long word.
    tab.resize(1100, 800)
    word = copy tab.texts(css(".player-records tbody td"))[5]
    expect word.size == 13 and not tab.overflows_horizontally(css(".player-records td", text: word))
  })
}

// How many matches each player has won, in the records of whoever has this seat.
fn matches_won(table: Table, seat: Int) -> List<Int> {
  found = table.players[seat].send(Server.records.get()).players
  table.names.map(name => found.first_where(it => it.name == name)?.matches_won else never)
}

test "a match is won when its last game is over, by everyone who shares it" {
  play(() => {
    first = new_match(["ann", "bo"])
    first.score([12, 7])
    first.finish()
    second = first.next()
    second.score([16, 11])
    expect matches_won(first, 0) == [0, 0]
    second.finish()
    expect matches_won(first, 0) == [1, 1]
  })
}

test "a leaver's records don't tell who won the match" {
  play(() => {
    first = new_match(["ann", "bo", "cy"])
    first.score([20, 14, -2])
    first.leave(0)
    first.finish()
    second = first.next()
    second.finish()
    second.next().finish()
    expect matches_won(first, 1) == [0, 1, 0] and matches_won(first, 0) == [0, 0, 0]
  })
}

// ## Leavers

test "the records say that a game that was left counts, and who left it" with test_tabs {
  play(() => {
    table = new_table(["dee", "eve"])
    (dee, eve) = (table.names[0], table.names[1])
    table.play(0, 1, 3, 9)
    table.leave(0)
    table.finish()
    for seat, score in ["14", "-27"] {
      tab = table.players[seat].open_tab("/records")
      expect tab.texts(css(".finished-games td:not(:nth-child(2))"))
        == ["{dee} (left), {eve}", eve, score]
      expect tab.texts(css("hgroup p")) == [
        "From the finished games among your latest 500, including those that you left. "
          + "Practice doesn't count as a game or a win.",
      ]
      expect tab.texts(css(".player-records tbody td")).chunks(6).map(row => row[..5].join(" "))
        == ["{eve} 1 1 0 -27", "{dee} 1 0 0 "]
    }
  })
}

// The scores fall from seat to seat, so the winner is the first who stays.
test "whoever leaves and whoever reads, a row marks just the leavers, who explain its winner"
    with test_tabs {
  set_time_limit(120s)
  play(() => {
    leaves = [each(false, true), each(false, true), each(false, true)]
    table = new_table(["ann", "bo", "cy"])
    table.score([20, 14, -2])
    var players = List<Text>()
    for seat, name in table.names {
      if leaves[seat] { table.leave(seat) }
      players.push(if leaves[seat] { "{name} (left)" } else { name })
    }

    table.finish()
    for seat, score in ["20", "14", "-2"] {
      tab = table.players[seat].open_tab("/records")
      cells = tab.texts(css(".finished-games td:not(:nth-child(2))"))
      match leaves.find(false) {
        some(winner) => expect cells == [players.join(", "), table.names[winner], score]
        none => expect cells.is_empty()
      }
    }
  })
}

test "someone who leaves a match is only marked in the game that they left" with test_tabs {
  play(() => {
    first = new_match(["ann", "bo"])
    (ann, bo) = (first.names[0], first.names[1])
    first.finish()
    second = first.next()
    wait(1m)
    second.leave(0)
    second.finish()
    expect first.players[0].open_tab("/records").texts(css(".finished-games td:first-child"))
      == ["{bo} (left), {ann}", "{ann}, {bo}"]
  })
}

// ## Sorting

test "finished games are sorted by their players' names, their winners' or the score"
    with test_tabs {
  set_time_limit(120s)
  play(() => {
    ann = joined("ann")
    var players = List<Text>()
    for (rival, words) in [("cy", [9, 9]), ("bo", [7, 7]), ("di", [8, 8])] {
      table = table_for([copy ann, joined(rival)])
      table.play_out_by_role(words, [8, 7])
      table.finish()
      players.push(table.names.join(", "))
      wait(1m)
    }

    tab = ann.open_tab("/records")
    expect tab.texts(css(".finished-games td:nth-child(4)")) == ["20", "12", "28"]
    for (heading, number, expected) in [
      ("Players", 1, players.sorted()),
      ("Won by", 3, ["ann", "ann", "bo"]),
      ("Your score", 4, ["12", "20", "28"]),
    ] {
      tab.click(css(".finished-games th button", text: heading))
      expect tab.texts(css(".finished-games td:nth-child({number})")) == expected
    }
  })
}
