// Playing a match from one game to the next. The draw is random, so Ann, Bo, Cy and Di stand for
// whoever it puts in the first game's seats.
import tasks
import server/scenarios { kill, start, wait }
import ../games
import ../home
import ../lobbies
import ../main { play }
import ../records
import ../talk
import ../turns
import ./table { Table, game_of, games_in_play, listed_ids, lobby_of, new_match }

with scenarios

// The names of those who had these seats in the first game.
fn named(first: Table, seats: [Int]) -> List<Text> { seats.map(seat => first.names[seat]) }

fn has_branches_of(table: Table, size: Int) -> Bool {
  table.game().tree.branches.all(branch => branch.size == size)
}

// Whether it's the first seat's turn with three minutes left, and nothing has been eaten.
fn has_just_begun(table: Table) -> Bool {
  (game, now) = (table.game(), table.players[0].send(Server.games.server_time()))
  game.phase == :raking(0)
    and 179s < game.deadline - now <= 3m
    and game.players.all(player => player.stomach.is_empty() and player.score == 0)
}

test "everyone leads one game, on a new tree, and only the last has a rematch" {
  play(() => {
    first = new_match(["cy", "ann", "bo"], host_seat: 2)
    ann = first.players[0]
    ann.send(Server.talk.say(first.id, "Roar"))
    var table = copy first, trees = Set<List<u8>>()
    for number, seats in [[0, 1, 2], [1, 2, 0], [2, 0, 1]] {
      expect table.names == named(first, seats) and table.names[table.host] == "cy"
      expect has_branches_of(table, 15) and has_just_begun(table)
      expect ann.send(Server.talk.messages(table.id)).map(it => it.text) == ["Roar"]
      trees.add(table.game().tree.branches.flat_map(branch => branch))
      wait(1m)
      table.finish()
      if number == 2 { break }
      expect ann.send(Server.lobbies.rematch(table.id)) fails e
        and e.message == "Only the last game of a match has a rematch."
      table = table.next()
    }

    expect trees.size == 3 and games_in_play(ann).is_empty()
    expect lobby_of(ann, ann.send(Server.lobbies.rematch(table.id))).contest == :full_match
  })
}

test "a challenge holds the next game up, and acceptances that race or repeat start just one" {
  play(() => {
    first = new_match(["ann", "bo"])
    (ann, bo) = (first.players[0], first.players[1])
    first.score([12, 7])
    first.accept(0)
    bo.send(Server.turns.challenge(first.id, 4))
    expect games_in_play(ann) == [copy first.id]
    first.players[first.host].send(Server.turns.settle(first.id, 4, :uphold))

    again = if each(true, false) { bo.with_header("idempotency-key", "bo") } else { copy bo }
    callers = [copy ann, copy again, again]
    simulate(only: [], () => {
      _ = tasks.map_index(3, i => callers[i].post_call(Server.turns.accept(first.id, [12, 7])))
      kill()
      start([])
      second = first.next()
      expect second.names == named(first, [1, 0]) and has_just_begun(second)
      expect listed_ids(ann) == [second.id, copy first.id]
    })
  })
}

test "an ending and the next start are saved together, through crashes and failing disks" {
  play(() => {
    first = new_match(["ann", "bo"])
    first.score([12, 7])
    first.accept(0)
    same_call = first.players[1].with_header("idempotency-key", "last")
    _ = simulate(() => same_call.post_call(Server.turns.accept(first.id, [12, 7])))

    [in_play] = games_in_play(first.players[0]) else panic("there should be one game in play")
    expect (first.game().phase is :over) == (in_play != first.id)
    same_call.send(Server.turns.accept(first.id, [12, 7]))
    expect first.players[0].send(Server.home.my_games()).size == 2
  })
}

test "a host who leaves has no seat in later games, leads none, and is a stranger to them" {
  play(() => {
    first = new_match(["bo", "ann", "cy", "di"], host_seat: 1)
    bo = first.players[1]
    first.leave(1)
    first.finish()
    last_seen = game_of(bo, first.id)
    second = first.next()
    expect second.names == named(first, [2, 3, 0]) and second.host == 0
    expect has_branches_of(second, 15)
    second.finish()
    third = second.next()
    expect third.names == named(first, [3, 0, 2]) and third.host == 2
    third.finish()
    expect games_in_play(first.players[0]).is_empty()

    expect game_of(bo, first.id) == last_seen
    bo.send(Server.talk.say(first.id, "Who won?"))
    for id in [copy second.id, copy third.id, "no-such-game"] {
      expect game_of(bo, id) fails e
        and e.message == "That game has been called off, or you aren't one of its players."
      expect not bo.post_call(Server.games.get(first.id)).contains(id)
      expect not bo.send(Server.home.my_games()).any(game => game.id == id)
    }

    expect bo.send(Server.records.get()).games.map(game => game.id) == [copy first.id]
  })
}

test "a departure starts the next game, and so does moving on, each with a whole clock" {
  play(() => {
    first = new_match(["ann", "bo", "cy"])
    first.strip()
    for seat in [1, 2] { first.accept(seat) }
    wait(2m)
    first.leave(0)
    second = first.next()
    expect second.names == named(first, [1, 2]) and has_branches_of(second, 12)
    expect has_just_begun(second)

    second.strip()
    second.accept(1)
    wait(3m)
    second.players[1].send(second.hurrying())
    third = second.next()
    expect third.names == named(first, [2, 1]) and has_just_begun(third)
  })
}

test "a match ends with its current game if fewer than two remain" {
  play(() => {
    table = new_match(["ann", "bo"])
    bo = table.players[1]
    table.leave(0)
    if each(true, false) { table.finish() } else { table.leave(1) }
    expect table.game().phase is :over and bo.send(Server.home.my_games()).size == 1
  })
}
