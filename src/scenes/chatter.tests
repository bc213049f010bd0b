// What the players say to each other.
import tasks
import test_tabs { BrowserTab, css }
import server/scenarios { becomes_true, kill, move_clock, start }
import ../account { joined, signed_in }
import ../lobbies
import ../main { play }
import ../talk
import ./table { heard, match_for, new_match, new_table, seated_table, starting, table_for }

with scenarios

fn send(tab: BrowserTab, text: Str) {
  tab.type("Message", text)
  tab.click("Send")
}

// ## In a single game

test "players see each other's messages as they come, in order" with test_tabs {
  play(() => {
    table = new_table(["ann", "bo"])
    (first, second) = (table.open(0), table.open(1))
    send(first, "It's a word!")
    send(second, "<b>Never</b>")
    expect becomes_true(
      5s,
      () => first.texts(css(".message p")) == ["It's a word!", "<b>Never</b>"],
    )
    expect first.texts(css(".message strong")) == table.names and first.value("Message") == ""
    send(first, each(" ", "r".repeat(301)))
    expect first.is_visible("Write a message of up to 300 characters.")
  })
}

test "a game shows its own latest hundred messages" {
  play(() => {
    ann = joined("ann")
    (table, other) = (table_for([copy ann]), table_for([copy ann]))
    for number in 1..=102 { ann.send(Server.talk.say(table.id, "{number}")) }
    ann.send(Server.talk.say(other.id, "elsewhere"))
    shown = ann.send(Server.talk.messages(table.id))
    expect shown.size == 100 and shown[0].text == "3" and shown[99].text == "102"
  })
}

test "someone who has left a game can still read and join its chatter" {
  play(() => {
    table = new_table(["ann", "bo"])
    table.leave(0)
    for seat, text in ["Sorry", "Bye"] { table.players[seat].send(Server.talk.say(table.id, text)) }
    expect table.players[0].send(Server.talk.messages(table.id)).map(it => it.text)
      == ["Sorry", "Bye"]
  })
}

test "neither a stranger nor an admin can read or join the chatter" {
  play(() => {
    table = new_table(["ann", "bo"])
    for outsider in [joined("mal"), signed_in("admin")] {
      expect outsider.send(Server.talk.messages(table.id)) fails e and e.kind is :not_found
      expect outsider.send(Server.talk.say(table.id, "Hello")) fails e and e.kind is :not_found
    }
  })
}

// ## In a match
// The draw is random, so Ann, Bo and Cy stand for whoever it puts in the first game's seats.

// The chatter on a page of a match.
fn shown(tab: BrowserTab) -> List<Text> {
  (games, authors) = (tab.texts(css(".message .from")), tab.texts(css(".message strong")))
  texts = tab.texts(css(".message p"))
  List.filled_by(texts.size, at => "{games[at]}, {authors[at]}: {texts[at]}")
}

test "a conversation follows the players to game 2, and goes on from either game's page"
    with test_tabs {
  set_time_limit(120s)
  play(() => {
    first = new_match(["ann", "bo"])
    [ann, bo] = first.names else never
    lines: List<Text> = [
      "Game 1, {bo}: Was that a word?",
      "Game 2, {ann}: It was",
      "Game 1, {bo}: Fair enough",
    ]

    tabs = [first.open(0), first.open(1)]
    send(tabs[1], "Was that a word?")
    first.finish()
    second = first.next()
    for tab in tabs {
      expect becomes_true(5s, () => tab.address() == "/games/{second.id}")
      expect shown(tab) == lines[..1]
    }

    send(tabs[0], "It was")
    for tab in tabs { expect becomes_true(5s, () => shown(tab) == lines[..2]) }

    old_page = first.open(1)
    expect shown(old_page) == lines[..2]
    send(old_page, "Fair enough")
    expect becomes_true(5s, () => shown(tabs[0]) == lines)

    kill()
    start([])
    expect shown(first.open(0)) == lines and shown(second.open(0)) == lines
  })
}

test "a match shows its latest hundred messages in all, and each counts once toward the day" {
  set_time_limit(5m)
  play(() => {
    first = new_match(["ann", "bo"])
    (ann, name) = (first.players[0], first.names[0])
    for number in 1..=60 { ann.send(Server.talk.say(first.id, "{number}")) }
    first.finish()
    second = first.next()
    for number in 61..=110 { ann.send(Server.talk.say(second.id, "{number}")) }
    latest = List.filled_by(100, at => "{if at < 50 { 1 } else { 2 }} {name}: {at + 11}")
    expect heard(ann, first.id) == latest and heard(ann, second.id) == latest

    // These all come from the older game, and still push out the newer one's.
    for number in 111..=2_000 { ann.send(Server.talk.say(first.id, "{number}")) }
    expect heard(ann, second.id) == List.filled_by(100, at => "1 {name}: {at + 1_901}")
    expect ann.send(Server.talk.say(second.id, "2001")) fails e
      and e.message.contains("2,000 messages today")
  })
}

test "each match and single game has its own conversation, and a rematch begins with none"
    with test_tabs {
  set_time_limit(120s)
  play(() => {
    friends = [joined("ann"), joined("bo")]
    (ann, bo) = (friends[0], friends[1])
    (one, other, single) = (match_for(friends), match_for(friends), table_for(friends))
    ann.send(Server.talk.say(one.id, "One"))
    bo.send(Server.talk.say(other.id, "Other"))
    ann.send(Server.talk.say(single.id, "Single"))
    one.finish()
    last = seated_table(friends, one.game().in_match?.later_ids.last() else never)
    last.finish()
    rematch_id = ann.send(Server.lobbies.rematch(last.id))
    _ = bo.send(Server.lobbies.rematch(last.id))
    ann.send(starting(ann, rematch_id))
    expect heard(bo, rematch_id).is_empty()

    bo.send(Server.talk.say(rematch_id, "Again"))
    for player in friends {
      expect heard(player, one.id) == ["1 ann: One"] and heard(player, last.id) == ["1 ann: One"]
      expect heard(player, other.id) == ["1 bo: Other"]
      expect heard(player, single.id) == ["- ann: Single"]
      expect heard(player, rematch_id) == ["1 bo: Again"]
    }

    tab = single.open(0)
    expect tab.texts(css(".message .sent")) == ["now"]
    expect other.open(0).texts(css(".message .sent")) == ["Game 1 · now"]
  })
}

test "someone who has left is heard in later games, but hears nothing that's said in them" {
  set_time_limit(120s)
  play(() => {
    first = new_match(["ann", "bo", "cy"])
    ([ann, bo, _], [ann_name, bo_name, _]) = (first.players, first.names) else never
    first.leave(0)
    first.finish()
    second = first.next()
    ann.send(Server.talk.say(first.id, "Who won?"))
    bo.send(Server.talk.say(first.id, "I did"))
    in_first: List<Text> = ["1 {ann_name}: Who won?", "1 {bo_name}: I did"]
    expect heard(bo, second.id) == in_first

    // She can't even tell how much is said there by what it pushes out.
    for _ in 0..100 { bo.send(Server.talk.say(second.id, "Secret")) }
    expect heard(ann, first.id) == in_first
    expect heard(bo, first.id) == List.filled(100, "2 {bo_name}: Secret")
    expect heard(ann, second.id) fails e and e.kind is :not_found
    expect ann.send(Server.talk.say(second.id, "Hello")) fails e and e.kind is :not_found
  })
}

// ## Order

test "messages keep the order of sending when the clock is put back, even across a restart" {
  play(() => {
    first = new_match(["ann", "bo"])
    first.finish()
    (ann, second) = (first.players[0], first.next())
    for number, id in [second.id, first.id, second.id, first.id] {
      ann.send(Server.talk.say(id, "{number}"))
      move_clock(-1h)
      if number == 1 {
        kill()
        start([])
      }
    }

    expect ann.send(Server.talk.messages(first.id)).map(it => it.text) == ["0", "1", "2", "3"]
  })
}

test "messages that race from two games, or are sent again, show once and in one order for all" {
  set_time_limit(120s)
  play(() => {
    first = new_match(["ann", "bo"])
    first.finish()
    ids = [copy first.id, first.next().id]
    simulate(only: [], () => {
      // Each player speaks in each game, and each call is made twice.
      _ = tasks.map_index(8, i => {
        (seat, game) = (i % 2, i / 2 % 2)
        same_call = first.players[seat].with_header("idempotency-key", "say-{seat}-{game}")
        same_call.post_call(Server.talk.say(ids[game], "I'm {first.names[seat]}"))
      })

      lines = heard(first.players[0], ids[0])
      expect lines.sorted() == ["1 ann: I'm ann", "1 bo: I'm bo", "2 ann: I'm ann", "2 bo: I'm bo"]
      for player in first.players {
        for id in ids { expect heard(player, id) == lines }
      }
    })
  })
}

// In each game of a match for four, everyone sends eight messages from each page that they can
// open. Whoever is drawn last leaves during the game numbered `exit`, if there is one.
test "everyone hears what a plain log of the match says, from any of their games" {
  set_time_limit(5m)
  play(() => {
    exit = each(1, 2, 3, 5)
    first = new_match(["ann", "bo", "cy", "di"])
    var table = copy first, ids = List<Text>(), log = List<(Int, Text)>()
    for number in 1..=if exit == 5 { 4 } else { 3 } {
      if number > 1 { table = table.next() }
      ids.push(table.id)
      if number == exit { table.leave(table.seat_of(first.names[3])) }
      game_counts = [number, number, number, min(number, exit)]
      for _ in 0..8 {
        for seat, player in first.players {
          for game, id in ids[..game_counts[seat]] {
            text = "{log.size}"
            player.send(Server.talk.say(id, text))
            log.push((game + 1, "{game + 1} {first.names[seat]}: {text}"))
          }
        }
      }

      table.finish()
      for seat, player in first.players {
        var lines = log.filter(it => it.0 <= game_counts[seat]).map(it => it.1)
        while lines.size > 100 { _ = lines.remove(0) }
        for id in ids[..game_counts[seat]] { expect heard(player, id) == lines }
      }
    }
  })
}
