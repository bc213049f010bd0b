// Hosting a game, joining it by its code or its link, and starting it.
import tasks
import test_tabs { BrowserTab, css }
import server/scenarios { TestClient, anonymous, becomes_true, kill, start, wait }
import ../account { joined }
import ../home
import ../lobbies
import ../main { play }
import ../talk
import ./table { game_of, gathered, lobby_of, starting }

with scenarios

test "a game is hosted once, even if the call is sent again after a restart" {
  play(() => {
    ann = joined("ann")
    same_call = ann.with_header("idempotency-key", "k1")
    id = same_call.send(Server.lobbies.host(:live))
    kill()
    start([])
    expect same_call.send(Server.lobbies.host(:live)) == id
    expect ann.send(Server.home.my_games()).size == 1
    expect anonymous().send(Server.lobbies.host(:live)) fails e and e.kind is :signed_out
  })
}

test "someone can have ten games waiting, and no more" {
  play(() => {
    ann = joined("ann")
    for _ in 0..10 { _ = ann.send(Server.lobbies.host(:live)) }
    expect ann.send(Server.lobbies.host(:live)) fails e and e.message.contains("10 games waiting")
  })
}

test "a code works however it's typed, and seats someone once" {
  play(() => {
    (ann, bo) = (joined("ann"), joined("bo"))
    id = gathered(ann, [bo])
    expect bo.send(Server.lobbies.join(lobby_of(ann, id).code.lower_ascii().replace("-", " ")))
      == id
    expect ann.send(Server.lobbies.join(lobby_of(ann, id).code)) == id
    expect lobby_of(ann, id).guests.map(guest => guest.name) == ["bo"]
    expect bo.send(Server.lobbies.join(each("", "AAAA-AAAA"))) fails e and e.kind is :not_found
  })
}

test "a new code has three groups of four, and its first two don't find the game" {
  play(() => {
    (ann, bo) = (joined("ann"), joined("bo"))
    id = gathered(ann, [])
    code = lobby_of(ann, id).code
    expect code.split('-').list().map(group => group.size) == [4, 4, 4]
    expect bo.send(Server.lobbies.invitation(code[..9])) fails e and e.kind is :not_found
    expect bo.send(Server.lobbies.join(code[..9])) fails e and e.kind is :not_found
    expect bo.send(Server.lobbies.join("{code[..4]} {code[5..9]}{code[10..]}".lower_ascii())) == id
  })
}

// What someone is told when they look at an invitation, and when they then take it up.
fn answers(guest: TestClient, entered: Str) -> (Text, Text) {
  seen = guest.send(Server.lobbies.invitation(entered)).id catch e { copy e.message }
  taken = guest.send(Server.lobbies.join(entered)) catch e { copy e.message }
  (seen, taken)
}

// The links also hold another game's code, in places where it mustn't count.
test "whatever surrounds it in a link, a code works or is refused just as it would be alone" {
  set_time_limit(120s)
  play(() => {
    (ann, ed) = (joined("ann"), joined("ed"))
    friends = ["bo", "cy", "di"].map(name => joined(name))
    ids = [0, 0, 1, 3, 0].map(count => gathered(ann, friends[..count]))
    [open, started, replaced, full, other] = ids.map(id => lobby_of(ann, id).code) else never
    ann.send(starting(ann, ids[1]))
    ann.send(Server.lobbies.remove_guest(ids[2], lobby_of(ann, ids[2]).guests[0].id))

    code = each(open, open.lower_ascii().replace("-", " "), open[..9], started, replaced, full, "")
    for site in [
      "",
      " https://claws.example",
      "http://nas.lan:8080/{other}",
      "Join us! claws.example",
    ] {
      for rest in ["", " ", "/", "/{other}", "?from=mail", "?next=/join/{other}", "#{other}/?"] {
        expect answers(ed, "{site}/join/{code}{rest}") == answers(ed, code)
      }
    }

    expect lobby_of(ann, ids[4]).guests.is_empty()
  })
}

test "five people race for three seats, and exactly three get one" {
  play(() => {
    ann = joined("ann")
    id = gathered(ann, [])
    joining = Server.lobbies.join(lobby_of(ann, id).code)
    friends = ["bo", "cy", "di", "ed", "flo"].map(name => joined(name))
    simulate(only: [], () => {
      replies = tasks.map_index(friends.size, i => friends[i].post_call(joining))
      expect replies.count(reply => reply.status() == 200) == 3
      expect replies.count(reply => reply.contains("That game is full.")) == 2
      expect lobby_of(ann, id).guests.size == 3
    })
  })
}

test "a guest who is removed can't see the game, or come back with the old code" {
  play(() => {
    (ann, bo) = (joined("ann"), joined("bo"))
    id = gathered(ann, [bo])
    before = lobby_of(bo, id)
    removing = Server.lobbies.remove_guest(id, before.guests[0].id)
    expect bo.send(removing) fails e and e.message == "Only the host can do that."
    ann.send(removing)
    expect lobby_of(bo, id) fails e and e.kind is :not_found
    expect bo.send(Server.lobbies.join(before.code)) fails e and e.kind is :not_found
    expect ann.send(removing) fails e and e.message == "They have already left."
  })
}

test "a guest leaves a game, and its host calls it off" {
  play(() => {
    (ann, bo) = (joined("ann"), joined("bo"))
    id = gathered(ann, [bo])
    expect bo.send(Server.lobbies.call_off(id)) fails e and e.kind is :forbidden
    expect ann.send(Server.lobbies.leave(id)) fails e and e.message.contains("call the game off")
    bo.send(Server.lobbies.leave(id))
    expect lobby_of(ann, id).guests.is_empty()
    ann.send(Server.lobbies.call_off(id))
    expect ann.send(Server.home.my_games()).is_empty()
  })
}

test "only the host starts a game, which then closes its lobby" {
  play(() => {
    (ann, bo) = (joined("ann"), joined("bo"))
    id = gathered(ann, [bo])
    (code, start_call) = (lobby_of(ann, id).code, starting(ann, id))
    expect bo.send(start_call) fails e and e.message == "Only the host can do that."
    ann.send(start_call)

    game = game_of(bo, id)
    expect game.players[game.host].name == "ann" and game.players[game.my_seat].name == "bo"
    expect joined("cy").send(Server.lobbies.join(code)) fails e and e.kind is :not_found
    late_call = each(start_call, Server.lobbies.call_off(id), Server.lobbies.leave(id))
    expect ann.send(late_call) fails e and e.message == "The game has already started."
  })
}

// ## On the page

test "friends join by a link and by a code, and the host sees them arrive" with test_tabs {
  play(() => {
    ann = joined("ann").open_tab("/")
    ann.click("Host a game")
    code = copy ann.texts(css(".code"))[0]
    ann.click("Copy an invitation link")
    link = ann.copied() else panic("nothing was copied")
    expect link.starts_with("http")
      and link.ends_with("/join/{code}")
      and not link.contains("games")

    bo = joined("bo").open_tab("/join/{code}")
    expect bo.is_visible("Gathered at the tree: ann.")
    bo.click("Join the game")
    expect bo.is_visible("Waiting for ann to start.") and not bo.is_visible("Call it off")

    cy = joined("cy").open_tab("/")
    cy.type("Invitation code", "nonsense")
    cy.click("Join")
    expect cy.has_text(css("main"), "No game is waiting under that code.")
    cy.type("Invitation code", code.lower_ascii())
    cy.click("Join")
    expect becomes_true(5s, () => ann.texts(css(".herd strong")) == ["ann", "bo", "cy"])
    expect ann.count(css(".vacant")) == 1
  })
}

// Pastes this into the form on someone's first screen, and presses Join.
fn join_by_pasting(guest: TestClient, pasted: Str) -> BrowserTab {
  tab = guest.open_tab("/")
  tab.paste("Invitation code", pasted)
  tab.click("Join")
  tab
}

test "a link that's pasted as a code seats a friend, until the code is replaced" with test_tabs {
  play(() => {
    (ann, bo, cy) = (joined("ann").open_tab("/"), joined("bo"), joined("cy"))
    ann.click("Host a game")
    ann.click("Copy an invitation link")
    link = ann.copied() else panic("nothing was copied")
    from_mail = "{link.lower_ascii()}?from=mail"
    expect join_by_pasting(bo, " {link} ").address() == ann.address()
    expect join_by_pasting(cy, from_mail).address() == ann.address()
    expect becomes_true(5s, () => ann.texts(css(".herd strong")) == ["ann", "bo", "cy"])

    ann.click("Remove cy")
    for pasted in [from_mail, "{link.cut_last('/').0}/"] {
      tab = join_by_pasting(cy, pasted)
      expect tab.is_visible("No game is waiting under that code. It may have started already.")
      tab.close()
    }

    expect ann.texts(css(".herd strong")) == ["ann", "bo"]
  })
}

test "a game is listed for its players until it's called off" with test_tabs {
  play(() => {
    (ann, bo) = (joined("ann"), joined("bo"))
    id = gathered(ann, [bo])
    (host_tab, guest_tab) = (ann.open_tab("/games/{id}"), bo.open_tab("/"))
    expect guest_tab.texts(css(".games strong")) == ["ann, bo"]
    expect joined("cy").open_tab("/").is_visible("Nothing to chew on yet")
    host_tab.click("Call it off")
    host_tab.click("Call off the game")
    expect host_tab.address() == "/"
    expect becomes_true(5s, () => guest_tab.is_visible("Nothing to chew on yet"))
  })
}

test "a full game's invitation says so, until a seat comes free" with test_tabs {
  play(() => {
    (ann, bo) = (joined("ann"), joined("bo"))
    id = gathered(ann, [copy bo, joined("cy"), joined("di")])
    late = joined("ed").open_tab("/join/{lobby_of(ann, id).code}")
    expect late.is_visible("That game is full.") and not late.is_visible("Join the game")
    guest = bo.open_tab("/games/{id}")
    expect not guest.is_visible("Remove cy") and not guest.is_visible("Start the game")
    guest.click("Leave")
    expect guest.address() == "/" and becomes_true(5s, () => late.is_visible("Join the game"))

    host = ann.open_tab("/games/{id}")
    host.click("Remove cy")
    expect host.texts(css(".herd strong")) == ["ann", "di"]
  })
}

test "a game doesn't start with someone who slipped in as its host pressed Start" with test_tabs {
  play(() => {
    (ann, bo, mal) = (joined("ann"), joined("bo"), joined("mal"))
    id = gathered(ann, [bo])
    tab = ann.open_tab("/games/{id}")
    tab.set_network(:late_request(1500ms))
    tab.click("Start the game")
    _ = mal.send(Server.lobbies.join(lobby_of(ann, id).code))
    wait(5s)
    expect tab.has_text(css("body"), "Someone has joined or left")
    expect tab.texts(css(".herd strong")) == ["ann", "bo", "mal"]

    tab.click("Remove mal")
    wait(1s)
    tab.click("Start the game")
    expect tab.texts(css(".player .name")).sorted() == ["ann", "bo"]
  })
}

test "the host chooses a single game or a match, and the lobby and invitation say which"
    with test_tabs {
  play(() => {
    host = joined("ann").open_tab("/")
    (is_match, said) =
      each((false, "Single game: one tree"), (true, "Match: everyone rakes first once"))
    if is_match { host.type("Contest", said) }
    host.click("Host a game")
    guest = joined("bo").open_tab("/join/{host.texts(css(".code"))[0]}")
    expect host.texts(css(".contest")) == [said] and guest.texts(css(".contest")) == [said]
  })
}

test "a host who is alone can't start a match, and its lobby stays" with test_tabs {
  play(() => {
    ann = joined("ann")
    id = gathered(ann, [], contest: :full_match)
    expect ann.send(starting(ann, id)) fails e
      and e.message == "A match needs at least two players."
    tab = ann.open_tab("/games/{id}")
    expect tab.is_disabled("Start the match")
      and tab.is_visible("A match needs at least two players.")

    _ = joined("bo").send(Server.lobbies.join(lobby_of(ann, id).code))
    wait(2s)
    tab.click("Start the match")
    expect tab.texts(css(".player .name")).sorted() == ["ann", "bo"]
  })
}

test "a game that's gathering says so, and has no chatter yet" with test_tabs {
  play(() => {
    (sam, tess) = (joined("Sam"), joined("Tess"))
    id = gathered(sam, [tess])
    expect sam.open_tab("/").texts(css(".games :is(strong, small, .badge)"))
      == ["Sam, Tess", "Not started yet", "Gathering"]

    invitation = tess.open_tab("/join/{lobby_of(sam, id).code}")
    invitation.click("Go to the game")
    expect invitation.address() == "/games/{id}"
    expect tess.send(Server.talk.say(id, "Hello")) fails e
      and e.message == "The game hasn't started yet."
    expect sam.send(Server.lobbies.leave(id)) fails e
      and e.message == "You're the host, so call the game off instead."
  })
}
