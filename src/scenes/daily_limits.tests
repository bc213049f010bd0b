// No game or message is ever deleted, so one account mustn't be able to fill the server.
import tasks
import server/scenarios { TestClient, kill, start, wait }
import ../account { joined }
import ../lobbies
import ../main { play }
import ../talk
import ../turns
import ./table { gathered, lobby_of, match_for, new_table, seated_table, starting, table_for }

with scenarios

test "someone can send 2,000 messages in a day, and no more, whatever their games" {
  set_time_limit(5m)
  play(() => {
    table = new_table(["ann", "bo"])
    (talker, listener) = (table.players[0], table.players[1])
    ids = [table.id, table_for([copy talker]).id]
    for number in 0..1_999 { talker.send(Server.talk.say(ids[number % 2], "Roar")) }
    racing = tasks.map_index(4, i => talker.post_call(Server.talk.say(ids[i % 2], "Me last")))
    expect racing.count(reply => reply.status() == 200) == 1
    kill()
    start([])
    one_more = Server.talk.say(table.id, "Roar")
    expect talker.send(one_more) fails e and e.message.contains("2,000 messages today")

    // It stops nobody else, and doesn't stop them playing.
    listener.send(one_more)
    table.play(0, 0, 1, 3)
    wait(24h)
    talker.send(one_more)
  })
}

fn start_and_leave(host: TestClient, count: Int) {
  for _ in 0..count {
    id = gathered(host, [])
    host.send(Server.lobbies.start(id, []))
    host.send(Server.turns.leave(id))
  }
}

test "someone can start 200 games in a day, and no more, even if they leave them" {
  set_time_limit(5m)
  play(() => {
    (ann, bo) = (joined("ann"), joined("bo"))
    start_and_leave(ann, 200)
    one_more = Server.lobbies.start(gathered(ann, []), [])
    expect ann.send(one_more) fails e and e.message.contains("200 games today")

    // They can still be a guest, and their lobby waits for the next day.
    _ = table_for([bo, copy ann])
    wait(24h)
    ann.send(one_more)
  })
}

test "a match counts all of its games for its host when it starts, and no limit stops it then" {
  set_time_limit(5m)
  play(() => {
    (ann, bo, cy, di) = (joined("ann"), joined("bo"), joined("cy"), joined("di"))
    start_and_leave(ann, 197)
    start_and_leave(bo, 200)
    id = gathered(ann, [copy bo, copy cy, copy di], contest: :full_match)
    expect ann.send(starting(ann, id)) fails e
      and e.message.starts_with("This match has 4 games, and you can only start 3 more today.")
    expect lobby_of(ann, id).guests.size == 3

    di.send(Server.lobbies.leave(id))
    ann.send(starting(ann, id))
    one_more = Server.lobbies.start(gathered(ann, []), [])
    expect ann.send(one_more) fails e and e.message.contains("200 games today")

    // The last to accept is first Bo and then Ann, who have both reached the limit.
    var table = seated_table([ann, bo, cy], id)
    for last in ["bo", "ann"] {
      table.strip()
      for seat in [0, 1, 2].sorted_by(seat => table.names[seat] == last) { table.accept(seat) }
      table = table.next()
    }
  })
}

test "a match's later games count for nobody, and a dropped one isn't given back" {
  set_time_limit(5m)
  play(() => {
    (ann, bo, cy) = (joined("ann"), joined("bo"), joined("cy"))
    start_and_leave(ann, 196)
    first = match_for([copy ann, bo, cy])
    first.leave(if first.host == 2 { 1 } else { 2 })
    first.strip()
    for player in first.game().players.sorted_by(it => it.seat == first.host) {
      if player.is_awaited { first.accept(player.seat) }
    }

    first.next().finish()
    start_and_leave(ann, 1)
    expect start_and_leave(ann, 1) fails e and e.message.contains("200 games today")
  })
}
