import random
import test_tabs { css }
import server/scenarios { wait }
import ../account { joined }
import ../home
import ../main { play }
import ../records
import ./table { gathered, listed_ids, new_match, table_for }

with scenarios

test "the games that wait for a player come first, and past ones last" with test_tabs {
  play(() => {
    friends = [joined("ann"), joined("bo")]
    alone = table_for(friends[..1])
    alone.play(0, 0, 2, 5)
    _ = gathered(friends[0], friends[1..])

    won = table_for(friends)
    won.play_out_by_role([9, 9], [9, 8])
    won.accept_all()

    waiting = table_for(friends)
    if waiting.host == 0 { waiting.play(0, 0, 1, 0) }
    left = table_for(friends)
    left.leave(left.host)

    tab = friends[0].open_tab("/")
    expect tab.texts(css(".games .badge"))
      == ["Your move", "Their move", "Gathering", "You left", "You won"]
    expect tab.texts(css(".games .scores"))
      == ["6", "0 / 0", "0 / 0", if won.host == 0 { "28 / 24" } else { "24 / 28" }]
    expect tab.title() == "Your move (1) · Three Claws Full"
    expect friends[1].open_tab("/").texts(css(".games .badge"))
      == ["Your move", "Your move", "Gathering", "Finished"]
  })
}

test "a past game is listed for those who finished or left it, and for nobody else" {
  play(() => {
    (ann, bo, cy, mal) = (joined("ann"), joined("bo"), joined("cy"), joined("mal"))
    finished = table_for([copy ann, copy bo])
    finished.play_out([9, 9], [9, 9])
    finished.accept_all()
    wait(1s)
    left = table_for([copy ann, copy cy])
    left.leave(left.host)

    expect ann.send(Server.home.my_games()).map(game => (game.id, game.standing))
      == [(copy left.id, :left), (copy finished.id, :won)]
    expect listed_ids(bo) == [copy finished.id]
    expect cy.send(Server.home.my_games()).map(game => game.standing) == [:your_move]
    expect mal.send(Server.home.my_games()).is_empty()
    expect [ann, bo, cy, mal].map(user => user.send(Server.records.get()).games.size)
      == [1, 1, 0, 0]
  })
}

test "only the five newest past games are listed" {
  play(() => {
    ann = joined("ann")
    tables = List.filled_by(6, _ => table_for([copy ann]))
    for table in tables { table.leave(0) }
    expect listed_ids(ann) == tables[1..].reversed().map(table => table.id)
  })
}

test "a slow game is listed when it ends, though five others began and ended meanwhile" {
  play(() => {
    friends = [joined("ann"), joined("bo")]
    slow = table_for(friends)
    for _ in 0..5 { table_for(friends[..1]).leave(0) }

    wait(1m)
    slow.play_out([9, 9], [9, 9])
    slow.accept_all()
    latest = copy friends[0].send(Server.home.my_games())[0]
    expect latest.id == slow.id and latest.standing == :won
  })
}

test "whatever order games end in, the five that ended last are listed, latest first" (seed: Int) {
  set_time_limit(120s)
  play(() => {
    ann = joined("ann")
    var tables = List.filled_by(7, _ => table_for([copy ann])), rng = random.new(seed)
    rng.shuffle(edit tables)
    for table in tables {
      wait(1s)
      table.leave(0)
    }

    expect listed_ids(ann) == tables[2..].reversed().map(table => table.id)
  })
}

test "a match's games are listed with their numbers, as things stand in each" with test_tabs {
  play(() => {
    first = new_match(["ann", "bo", "cy", "di"])
    first.finish()
    second = first.next()
    second.leave(1)
    _ = table_for(first.players[..1])
    tab = first.players[0].open_tab("/")
    expect tab.count(css(".games a")) == 3
    expect tab.texts(css(".games .progress")) == ["Game 2 of 3", "Game 1 of 4"]
  })
}
