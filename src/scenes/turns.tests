import tasks
import server/scenarios { kill, start, wait }
import /share/leaves
import /share/tree { Rake }
import ../account { joined, signed_in }
import ../lobbies
import ../main { play }
import ../turns
import ./table { game_of, gathered, lobby_of, new_table, seated_table, starting }

with scenarios

test "a turn rakes the tree, scores its word and keeps the leftovers, even after a restart" {
  play(() => {
    table = new_table(["ann", "bo"])
    raked = table.letters(1, 2)
    table.play(0, 1, 2, 5)
    kill()
    start([])

    game = table.game()
    expect game.tree.branches.map(branch => branch.size) == [12, 10, 10, 10, 12, 12]
    expect game.plays.map(play => play.word) == [Text(raked[..5])]
    expect game.players.map(player => leaves.to_text(player.stomach)) == [Text(raked[5..]), ""]
    expect game.players.map(player => player.score) == [6, 0] and game.phase == :raking(1)
  })
}

test "a word that's refused takes its rake with it" {
  play(() => {
    table = new_table(["ann", "bo"])
    before = table.game()
    (word, reason) = each(("qq", "You have no Q."), ("t-rex", "Use only the letters from A to Z."))
    move = Server.turns.play(table.id, before.tree, Rake { top: 0, depth: 3 }, word)
    expect table.players[0].send(move) fails e and e.message == reason
    expect table.game() == before
  })
}

test "of several moves that are sent at once on the same tree, one is made" {
  play(() => {
    table = new_table(["ann"])
    moves = [0, 1, 2, 3].map(top => table.move(top, 1, 3))
    simulate(only: [], () => {
      replies = tasks.map_index(moves.size, i => table.players[0].post_call(moves[i]))
      expect replies.count(reply => reply.contains("The tree has changed")) == 3
      expect table.game().plays.size == 1
    })
  })
}

test "a rake and its word are saved together, and once, through crashes and failing disks" {
  play(() => {
    table = new_table(["ann", "bo"])
    (before, move) = (table.game(), table.move(0, 2, 4))
    same_call = table.players[0].with_header("idempotency-key", "first-move")
    _ = simulate(() => same_call.post_call(move))

    after = table.game()
    expect after == before
      or (after.tree.branches[0].size, after.plays.size, after.players[0].stomach.size)
        == (10, 1, 2)
    same_call.send(move)
    expect table.game().plays.size == 1 and table.game().players[0].score == 4
  })
}

test "neither a stranger nor an admin can see a game or play in it" {
  play(() => {
    table = new_table(["ann", "bo"])
    for outsider in [joined("mal"), signed_in("admin")] {
      expect game_of(outsider, table.id) fails e and e.kind is :not_found
      expect outsider.send(table.move(0, 1, 3)) fails e and e.kind is :not_found
    }
  })
}

test "only the host starts a game, which then closes its lobby" {
  play(() => {
    (ann, bo) = (joined("ann"), joined("bo"))
    id = gathered(ann, [bo])
    (code, start_call) = (lobby_of(ann, id).code, starting(ann, id))
    expect bo.send(start_call) fails e and e.message == "Only the host can do that."
    ann.send(start_call)

    game = game_of(bo, id)
    expect game.players[game.host].name == "ann" and game.players[game.my_seat].name == "bo"
    expect joined("cy").send(Server.lobbies.join(code)) fails e and e.kind is :not_found
    late_call = each(start_call, Server.lobbies.call_off(id), Server.lobbies.leave(id))
    expect ann.send(late_call) fails e and e.message == "The game has already started."
  })
}

test "only the host settles a dispute" {
  play(() => {
    table = new_table(["ann", "bo"])
    table.play(0, 0, 1, 3)
    table.players[1].send(Server.turns.challenge(table.id, 0))
    striking = Server.turns.settle(table.id, 0, :strike)
    expect table.players[1 - table.host].send(striking) fails e and e.kind is :forbidden
    table.players[table.host].send(striking)
    expect table.game().players[0].stomach.size == 3
  })
}

test "if a challenge races its speller's next rake, just one of them is made" {
  play(() => {
    table = new_table(["ann", "bo"])
    table.play(0, 0, 1, 3)
    table.play(1, 0, 1, 3)
    racing = [table.move(0, 1, 3), Server.turns.challenge(table.id, 0)]
    simulate(only: [], () => {
      replies = tasks.map_index(2, seat => table.players[seat].post_call(racing[seat]))
      expect replies.count(reply => reply.status() == 200) == 1
      expect (table.game().plays.size == 3) != (table.game().phase == :dispute)
    })
  })
}

test "if a late rake races two rivals who move the game on, just one rake is saved" {
  play(() => {
    table = new_table(["ann", "bo", "cy"])
    hurrying = table.hurrying()
    racing = [table.move(0, 1, 3), copy hurrying, hurrying]
    wait(3m)
    simulate(only: [], () => {
      replies = tasks.map_index(3, seat => table.players[seat].post_call(racing[seat]))
      expect replies.count(reply => reply.status() == 200) == 1
      game = table.game()
      expect game.phase == :raking(1) and game.plays.map(play => play.seat) == [0]
      expect (game.players[0].score, game.players[0].stomach.size)
        == if replies[0].status() == 200 { (3, 0) } else { (0, 3) }
    })
  })
}

test "an overdue turn isn't moved on by its own player, a stranger or someone who has left" {
  play(() => {
    table = new_table(["ann", "bo", "cy"])
    table.leave(2)
    wait(3m)
    before = table.game()
    for (caller, reason) in [
      (copy table.players[0], "The game is waiting for you."),
      (joined("mal"), "That game has been called off, or you aren't one of its players."),
      (copy table.players[2], "You have left this game."),
    ] {
      expect caller.send(table.hurrying()) fails e and e.message == reason
      expect table.game() == before
    }
  })
}

test "if a late ruling races a guest who moves the game on, the dispute is settled once" {
  play(() => {
    table = new_table(["ann", "bo"])
    table.play(0, 0, 1, 3)
    table.players[1].send(Server.turns.challenge(table.id, 0))
    seats = [table.host, 1 - table.host]
    racing = [Server.turns.settle(table.id, 0, :strike), table.hurrying()]
    wait(3m)
    simulate(only: [], () => {
      replies = tasks.map_index(2, i => table.players[seats[i]].post_call(racing[i]))
      expect replies.count(reply => reply.status() == 200) == 1
      speller = copy table.game().players[0]
      expect (speller.score, speller.stomach.size)
        == if replies[0].status() == 200 { (0, 3) } else { (3, 0) }
    })
  })
}

test "a caller who skips the page can't rake off the tree, or deeper than three" {
  play(() => {
    table = new_table(["ann"])
    branches =
      table.game().tree.branches.map(branch => "[{branch.map(leaf => "{leaf}").join(",")}]")
    (top, depth, status) = each((0, 4, 400), (0, 0, 400), (4, 1, 400), (-1, 1, 400), (3, 3, 200))
    body = `{"id":"`
      + table.id
      + `","word":"","tree":{"branches":[`
      + branches.join(",")
      + `]},`
      + "\"rake\":\{\"top\":{top},\"depth\":{depth}}}"
    expect table.players[0].post("/_calls/turns/play", body).status() == status
    expect table.game().plays.is_empty() == (status == 400)
  })
}

test "a leisurely game waits a day, through a restart, before a turn can be moved on" {
  play(() => {
    friends = [joined("ann"), joined("bo")]
    id = friends[0].send(Server.lobbies.host(:leisurely))
    _ = friends[1].send(Server.lobbies.join(lobby_of(friends[0], id).code))
    friends[0].send(starting(friends[0], id))
    table = seated_table(friends, id)
    hurrying = table.hurrying()
    kill()
    wait(24h - 1m)
    start([])
    expect table.players[1].send(hurrying) fails e and e.message == "Their time isn't up yet."
    wait(1m)
    table.players[1].send(hurrying)
    expect table.game().phase == :raking(1)
  })
}

test "a call to move on from one turn doesn't take the same player's next one" {
  play(() => {
    table = new_table(["ann", "bo"])
    wait(3m)
    stale = table.hurrying()
    for seat in [0, 1] { table.play(seat, 0, 1, 3) }
    wait(3m)
    expect table.players[1].send(stale) fails e and e.message == "The game has moved on already."
    expect table.game().phase == :raking(0)
  })
}
