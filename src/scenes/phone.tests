// What has to fit on a phone.
import test_tabs { BrowserTab, css }
import server/scenarios { TestClient, wait }
import ../account { joined }
import ../lobbies
import ../main { play }
import ../talk
import ../turns
import ./table {
  gathered, in_words, lobby_of, match_for, new_table, players_named, seated_table, starting,
  table_for, tied_match,
}

with scenarios

// Players whose names repeat one wide letter, so that there's no space to break them at. A name can
// have up to 100 characters.
fn long_named(letters: [Str], length: Size = 100) -> List<TestClient> {
  names = letters.map(letter => letter.repeat(length))
  players_named(names.map(name => name[..]))
}

test "the whole of a code and of its link can be read and copied on a phone" with test_tabs {
  play(() => {
    ann = joined("ann")
    id = gathered(ann, [])
    (tab, code) = (ann.open_tab("/games/{id}"), lobby_of(ann, id).code)
    tab.resize(390, 800)
    tab.click("Copy an invitation link")
    link = tab.copied() else panic("nothing was copied")
    expect link.ends_with("/join/{code}")
    expect tab.texts(css(".code")) == [code] and tab.texts(css(".invitation .link")) == [link]
    expect not tab.overflows_horizontally(css("html"))
    expect not tab.overflows_horizontally(css(".invitation"))
    expect tab.bounding_box(css(".code")).height < 45.0  // It's all on one line.
  })
}

// ## The scores and the tree

// Whether all of this is on the screen, clear of the bar along its bottom.
fn is_in_view(tab: BrowserTab, selector: Str) -> Bool {
  (box, bar) = (tab.bounding_box(css(selector)), tab.bounding_box(css(".shell > header nav")))
  box.height > 0.0
    and 0.0 <= box.y
    and box.y + box.height <= bar.y
    and 0.0 <= box.x
    and box.x + box.width <= 390.0
}

test "a single game's scores are shown with the tree, and only on a narrow screen" with test_tabs {
  set_time_limit(120s)
  play(() => {
    table = new_table(["ann", "bo"])
    table.play(0, 0, 2, 5)
    tab = table.open(1)
    expect not tab.is_visible(css(".score-strip"))
    tab.resize(390, 800)
    expect tab.texts(css(".score-strip .who")) == table.names
    expect tab.texts(css(".score-strip strong")) == ["6", "0"] and tab.count(css(".so-far")) == 0
    expect is_in_view(tab, ".score-strip") and is_in_view(tab, ".scene")
  })
}

test "in game 3 of 4, the tree and every score and total fit, even with long names" with test_tabs {
  set_time_limit(5m)
  play(() => {
    first = match_for(long_named(["W", "M", "N", "H"], each(3, 100)))
    first.finish()
    second = first.next()
    second.strip(word_size: 9)
    second.finish()
    third = second.next()

    for seat in [0, 1] {
      tab = third.open(seat)
      tab.resize(390, 800)
      expect tab.texts(css(".score-strip strong")) == ["0", "0", "0", "0"]
      expect tab.texts(css(".so-far")) == ["Total 19", "Total 5", "Total -4", "Total 10"]
      expect is_in_view(tab, ".score-strip") and is_in_view(tab, ".scene")
      for part in ["html", ".score-strip", ".match-table"] {
        expect not tab.overflows_horizontally(css(part))
      }
    }

    third.finish()
    last = third.next()
    last.finish()
    ending = last.open(0)
    ending.resize(390, 800)
    for part in ["html", ".match-table"] { expect not ending.overflows_horizontally(css(part)) }
  })
}

// ## Long names

test "the banner fits a phone while it waits for a host who has a long name" with test_tabs {
  play(() => {
    table = table_for(long_named(["W"]) + [joined("bo")])
    table.play(0, 0, 1, 3)
    table.players[1].send(Server.turns.challenge(table.id, 0))
    tab = table.open(1 - table.host)
    tab.resize(360, 740)
    expect not tab.overflows_horizontally(css("html"))
  })
}

test "every screen that shows a name fits a phone, at each stage of a game" with test_tabs {
  set_time_limit(5m)
  play(() => {
    friends = long_named(["W", "M"])
    id = gathered(friends[0], friends[1..])
    game = "/games/{id}"
    var too_wide =
      overflows("gathering", friends, [game, "/", "/join/{lobby_of(friends[0], id).code}"])

    friends[0].send(starting(friends[0], id))
    table = seated_table(friends, id)
    table.play(0, 0, 1, 3)
    friends[0].send(Server.talk.say(id, "Roar"))
    wait(3m)
    too_wide += overflows("overdue", friends, [game])
    table.players[1].send(Server.turns.challenge(id, 0))
    too_wide += overflows("dispute", friends, [game])

    friends[0].send(Server.turns.settle(id, 0, :strike))
    for turn, depth in [3, 3, 3, 2] { table.play((turn + 1) % 2, 1, depth, 3) }
    table.play(1, 3, 1, 3)
    table.accept(0)
    too_wide += overflows("last call", friends, [game])
    table.accept(1)
    _ = friends[0].send(Server.lobbies.rematch(id))
    too_wide += overflows("over", friends, [game, "/records"])
    expect too_wide == []
  })
}

// Names each of these screens that's wider than a phone for one of the players.
fn overflows(stage: Str, players: [TestClient], addresses: [Str]) -> List<Text> {
  var found = List<Text>()
  for player in players {
    for address in addresses {
      tab = player.open_tab(address)
      tab.resize(360, 740)
      if tab.overflows_horizontally(css("html")) { found.push("{stage} {address.first_bytes(5)}") }
      tab.close()
    }
  }

  found
}

test "a list that names three winners of 100 letters fits a phone" with test_tabs {
  set_time_limit(120s)
  play(() => {
    last = copy tied_match(long_named(["W", "M", "N"]))[2]
    tab = last.players[0].open_tab("/")
    tab.resize(360, 740)
    expect tab.texts(css(".match-result")) == ["{in_words(last.names)} shared the match"]
    for part in ["html", ".games li:first-child a", ".games li:first-child .badge"] {
      expect not tab.overflows_horizontally(css(part))
    }
  })
}
