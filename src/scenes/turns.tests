import tasks
import server/scenarios { kill, start }
import /share/leaves
import /share/tree { Rake }
import ../account { joined, signed_in }
import ../main { play }
import ../turns
import ./table { game_of, new_table }

with scenarios

test "a turn rakes the tree, scores its word and keeps the leftovers, even after a restart" {
  play(() => {
    table = new_table(["ann", "bo"])
    raked = table.letters(1, 2)
    table.play(0, 1, 2, 5)
    kill()
    start([])

    game = table.game()
    expect game.tree.branches.map(branch => branch.size) == [12, 10, 10, 10, 12, 12]
    expect game.plays.map(play => play.word) == [Text(raked[..5])]
    expect game.players.map(player => leaves.to_text(player.stomach)) == [Text(raked[5..]), ""]
    expect game.players.map(player => player.score) == [6, 0] and game.phase == :raking(1)
  })
}

test "a word that's refused takes its rake with it" {
  play(() => {
    table = new_table(["ann", "bo"])
    before = table.game()
    (word, reason) = each(("qq", "You have no Q."), ("t-rex", "Use only the letters from A to Z."))
    move = Server.turns.play(table.id, before.tree, Rake { top: 0, depth: 3 }, word)
    expect table.players[0].send(move) fails e and e.message == reason
    expect table.game() == before
  })
}

test "of several moves that are sent at once on the same tree, one is made" {
  play(() => {
    table = new_table(["ann"])
    moves = [0, 1, 2, 3].map(top => table.move(top, 1, 3))
    simulate(only: [], () => {
      replies = tasks.map_index(moves.size, i => table.players[0].post_call(moves[i]))
      expect replies.count(reply => reply.contains("The tree has changed")) == 3
      expect table.game().plays.size == 1
    })
  })
}

test "a rake and its word are saved together, and once, through crashes and failing disks" {
  play(() => {
    table = new_table(["ann", "bo"])
    (before, move) = (table.game(), table.move(0, 2, 4))
    same_call = table.players[0].with_header("idempotency-key", "first-move")
    _ = simulate(() => same_call.post_call(move))

    after = table.game()
    expect after == before
      or (after.tree.branches[0].size, after.plays.size, after.players[0].stomach.size)
        == (10, 1, 2)
    same_call.send(move)
    expect table.game().plays.size == 1 and table.game().players[0].score == 4
  })
}

test "neither a stranger nor an admin can see a game or play in it" {
  play(() => {
    table = new_table(["ann", "bo"])
    for outsider in [joined("mal"), signed_in("admin")] {
      expect game_of(outsider, table.id) fails e and e.kind is :not_found
      expect outsider.send(table.move(0, 1, 3)) fails e and e.kind is :not_found
    }
  })
}

test "a caller who skips the page can't rake off the tree, or deeper than three" {
  play(() => {
    table = new_table(["ann"])
    branches =
      table.game().tree.branches.map(branch => "[{branch.map(leaf => "{leaf}").join(",")}]")
    (top, depth, status) = each((0, 4, 400), (0, 0, 400), (4, 1, 400), (-1, 1, 400), (3, 3, 200))
    body = `{"id":"`
      + table.id
      + `","word":"","tree":{"branches":[`
      + branches.join(",")
      + `]},`
      + "\"rake\":\{\"top\":{top},\"depth\":{depth}}}"
    expect table.players[0].post("/_calls/turns/play", body).status() == status
    expect table.game().plays.is_empty() == (status == 400)
  })
}
