// The list of someone's games, on their first screen.
import random
import test_tabs { css }
import server/scenarios { TestClient, wait }
import ../account { joined }
import ../home
import ../main { play }
import ../records
import ./table { games_in_play, gathered, in_words, listed_ids, new_match, table_for, tied_match }

with scenarios

test "the games that wait for a player come first, and past ones last" with test_tabs {
  play(() => {
    friends = [joined("ann"), joined("bo")]
    alone = table_for(friends[..1])
    alone.play(0, 0, 2, 5)
    _ = gathered(friends[0], friends[1..])

    won = table_for(friends)
    won.play_out_by_role([9, 9], [9, 8])
    won.accept_all()

    waiting = table_for(friends)
    if waiting.host == 0 { waiting.play(0, 0, 1, 0) }
    left = table_for(friends)
    left.leave(left.host)

    tab = friends[0].open_tab("/")
    expect tab.texts(css(".games .badge"))
      == ["Your move", "Their move", "Gathering", "You left", "You won"]
    expect tab.texts(css(".games .scores"))
      == ["6", "0 / 0", "0 / 0", if won.host == 0 { "28 / 24" } else { "24 / 28" }]
    expect tab.title() == "Your move (1) · Three Claws Full"
    expect friends[1].open_tab("/").texts(css(".games .badge"))
      == ["Your move", "Your move", "Gathering", "Finished"]
  })
}

test "a past game is listed for those who finished or left it, and for nobody else" {
  play(() => {
    (ann, bo, cy, mal) = (joined("ann"), joined("bo"), joined("cy"), joined("mal"))
    finished = table_for([copy ann, copy bo])
    finished.play_out([9, 9], [9, 9])
    finished.accept_all()
    wait(1s)
    left = table_for([copy ann, copy cy])
    left.leave(left.host)

    expect ann.send(Server.home.my_games()).map(game => (game.id, game.standing))
      == [(copy left.id, :left), (copy finished.id, :won)]
    expect listed_ids(bo) == [copy finished.id]
    expect cy.send(Server.home.my_games()).map(game => game.standing) == [:your_move]
    expect mal.send(Server.home.my_games()).is_empty()
    expect [ann, bo, cy, mal].map(user => user.send(Server.records.get()).games.size)
      == [1, 1, 0, 0]
  })
}

test "only the five newest past games are listed" {
  play(() => {
    ann = joined("ann")
    tables = List.filled_by(6, _ => table_for([copy ann]))
    for table in tables { table.leave(0) }
    expect listed_ids(ann) == tables[1..].reversed().map(table => table.id)
  })
}

test "a slow game is listed when it ends, though five others began and ended meanwhile" {
  play(() => {
    friends = [joined("ann"), joined("bo")]
    slow = table_for(friends)
    for _ in 0..5 { table_for(friends[..1]).leave(0) }

    wait(1m)
    slow.play_out([9, 9], [9, 9])
    slow.accept_all()
    latest = copy friends[0].send(Server.home.my_games())[0]
    expect latest.id == slow.id and latest.standing == :won
  })
}

test "whatever order games end in, the five that ended last are listed, latest first" (seed: Int) {
  set_time_limit(120s)
  play(() => {
    ann = joined("ann")
    var tables = List.filled_by(7, _ => table_for([copy ann])), rng = random.new(seed)
    rng.shuffle(edit tables)
    for table in tables {
      wait(1s)
      table.leave(0)
    }

    expect listed_ids(ann) == tables[2..].reversed().map(table => table.id)
  })
}

// ## Matches
// The draw is random, so Ann, Bo and Cy stand for whoever it seats in that order.

test "a match's games are listed with their numbers, as things stand in each" with test_tabs {
  play(() => {
    first = new_match(["ann", "bo", "cy", "di"])
    first.finish()
    second = first.next()
    second.leave(1)
    _ = table_for(first.players[..1])
    tab = first.players[0].open_tab("/")
    expect tab.count(css(".games a")) == 3
    expect tab.texts(css(".games .progress")) == ["Game 2 of 3", "Game 1 of 4"]
  })
}

// A game's badge in a player's list, and then anything that its line says of who won the match.
fn line(player: TestClient, game_id: Str) -> List<Text> {
  (tab, link) = (player.open_tab("/"), ".games a[href='/games/{game_id}']")
  shown = tab.texts(css("{link} .badge")) + tab.texts(css("{link} .match-result"))
  tab.close()
  shown
}

test "a match's last game gives the match's result, and an earlier one its own" with test_tabs {
  play(() => {
    first = new_match(["gus", "flo"])
    (gus, flo) = (first.players[0], first.players[1])
    first.score([30, -10])
    first.finish()
    second = first.next()
    second.score([14, 8])
    second.accept(0)
    expect line(gus, second.id) == ["Your move"] and line(flo, second.id) == ["Their move"]

    second.accept(1)
    result = "{first.names[0]} won the match"
    expect line(flo, second.id) == ["Match over", result]
    expect line(gus, second.id) == ["You won the match", result]
    expect line(gus, first.id) == ["You won"] and line(flo, first.id) == ["Finished"]
  })
}

test "three winners read \"Ann, Bo and Cy\", in the list and in each game's banner" with test_tabs {
  set_time_limit(120s)
  play(() => {
    [first, second, last] = tied_match(["ann", "bo", "cy"].map(name => joined(name))) else never
    all = in_words(last.names)
    for player in last.players {
      expect line(player, last.id) == ["You won the match", "{all} shared the match"]
    }

    tab = last.open(0)
    expect tab.texts(css(".banner h1, .banner .progress"))
      == ["{all} share the match", "Game 3 of 3 · {all} shared this game."]
    expect tab.title() == "{all} share the match · Three Claws Full"
    expect second.open(0).texts(css("h1")) == ["{in_words(second.names)} share the win"]
    expect first.open(0).texts(css("h1")) == ["{in_words(first.names)} share the win"]
  })
}

test "someone who leaves a match's first game is told nothing of who won the match" with test_tabs {
  play(() => {
    first = new_match(["ann", "bo", "cy"])
    cy = first.players[2]
    first.score([20, 14, -2])
    first.leave(2)
    first.finish()
    last = first.next()
    last.finish()
    expect line(first.players[1], last.id) == ["Match over", "{first.names[0]} won the match"]
    expect cy.open_tab("/").count(css(".games a")) == 1 and line(cy, first.id) == ["You left"]
  })
}

test "someone who leaves a match's last game is told who won the match" with test_tabs {
  play(() => {
    first = new_match(["ann", "cy"])
    cy = first.players[1]
    first.finish()
    last = first.next()
    last.leave(last.seat_of(first.names[1]))
    expect line(cy, last.id) == ["You left"]
    last.finish()
    expect line(cy, last.id) == ["You left", "{first.names[0]} won the match"]
  })
}

test "a match that everyone leaves has no winner to name" with test_tabs {
  play(() => {
    table = new_match(["ann", "bo"])
    table.leave_all()
    for player in table.players { expect line(player, table.id) == ["You left"] }
  })
}

// The names of those who have the most points, in the order given.
fn best_of(names: [Text], points: Map<Text, Int>) -> List<Text> {
  names.filter(name => names.all(rival => points[rival] <= points[name]))
}

// Who leaves and what's spelled are drawn. After each game, every line so far is read again, so a
// leaver's would fail if it told them anything of a later game.
test "everyone's list says what a plain account of the match does" with test_tabs {
  set_time_limit(120s)
  play(() => {
    seed = each(0..24)
    var rng = random.new(seed), table = new_match(["ann", "bo", "cy", "di"][..2 + seed % 3])
    var totals = Map<Text, Int>(), lines = List<(TestClient, Text, List<Text>)>()
    loop {
      table.strip(word_size: [0, 2, 3][rng.below(3)])
      var stayed = List<Text>(), scores = Map<Text, Int>()
      for seat, name in table.names {
        scores[name] = table.game().players[seat].score
        totals.get_or_insert(name, 0) += scores[name]
        if rng.below(5) > 0 {
          stayed.push(name)
          table.accept(seat)
        } else {
          table.leave(seat)
        }
      }

      is_last = table.players.all(player => games_in_play(player).is_empty())
      winners = best_of(stayed, if is_last { totals } else { scores })
      for seat, name in table.names {
        var expected: List<Text> = [badge(stayed.has(name), is_last, winners.has(name))]
        if is_last and winners is [winner] { expected.push("{winner} won the match") }
        if is_last and winners.size > 1 { expected.push("{in_words(winners)} shared the match") }
        lines.push((copy table.players[seat], copy table.id, expected))
      }

      for (player, id, expected) in lines { expect line(player, id) == expected }
      if is_last { break }
      table = table.next()
    }
  })
}

table badge(has_stayed: Bool, is_last: Bool, has_won: Bool) -> Str {
  false | _     | _     => "You left"
  true  | false | false => "Finished"
  true  | false | true  => "You won"
  true  | true  | false => "Match over"
  true  | true  | true  => "You won the match"
}
