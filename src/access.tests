import server/access_test { Customer }
import server/scenarios { TestClient, anonymous, checkpoint, wait }
import server/two_worlds
import ./account { joined, mailed_code, signed_in }
import ./lobbies
import ./main { play }
import ./people { id_of, invited }
import ./reset
import ./scenes/table { gathered, lobby_of, new_match, new_table, table_for }
import ./talk
import ./turns

// This fails if a user can see or change what's another's, or use what's only for staff. It finds
// each export by itself.
test "each route keeps users apart" with scenarios {
  set_time_limit(5m)
  access_test.run(play, set_up_users, [
    :shared("/_calls/account/join"),
    :shared("/_calls/reset/*"),
    // An invitation code works for whoever has it.
    :shared_input("/_calls/lobbies/invitation", "code"),
    :shared_input("/_calls/lobbies/join", "code"),
  ])
}

// The test above lets a `:shared` route send anything. The next two play a scene twice, changing
// only a secret, and fail if any route then sends an outsider something different.
test "only staff can tell what a member's email address is" with scenarios {
  set_time_limit(5m)
  two_worlds.run(play, worlds => {
    (admin, (bo, _)) = (signed_in("admin"), invited("bo"))
    _ = worlds.secretly_either(
      owner: admin,
      outsiders: [bo, anonymous()],
      () => admin.post_call(Server.people.invite("Ann", "ann@example.com", :member)),
      () => admin.post_call(Server.people.invite("Ann", "amy@example.com", :member)),
    )
  })
}

test "only its players can tell what's spelled or said in a game" with scenarios {
  set_time_limit(5m)
  two_worlds.run(play, worlds => {
    (table, admin) = (new_table(["ann", "bo"]), signed_in("admin"))
    outsiders = [joined("mal"), copy admin, anonymous()]
    _ = worlds.secretly(owner: table.players[0], outsiders: outsiders, () => {
      table.play(0, 0, 2, 5)
      table.players[0].post_call(Server.talk.say(table.id, "Beat that"))
    })

    // The test can't make these calls up by itself.
    for number, outsider in outsiders {
      _ = outsider.post_call(Server.lobbies.rematch(table.id))
      _ = outsider.post_call(Server.reset.set_password(table.id, "a-new-password"))
      set_a_password(outsider, "spare-{number}")
    }

    admin.send(Server.people.invite("Cy", "cy@example.com", :member))
    admin.send(Server.people.withdraw(id_of(admin, "cy")))
  })
}

test "someone who has left a match can't tell what's said in its later games" with scenarios {
  set_time_limit(5m)
  two_worlds.run(play, worlds => {
    first = new_match(["ann", "bo", "cy"])
    leaver = first.players[0]
    first.leave(0)
    first.finish()
    second = first.next()
    _ = worlds.secretly(owner: second.players[0], outsiders: [copy leaver], () => {
      second.players[0].post_call(Server.talk.say(second.id, "She's gone"))
    })

    _ = leaver.send(Server.talk.messages(first.id))

    // The test can't make these calls up by itself.
    _ = leaver.post_call(Server.lobbies.rematch(second.id))
    _ = leaver.post_call(Server.turns.challenge(second.id, 0))
    _ = leaver.post_call(Server.turns.settle(second.id, 0, :strike))
    _ = leaver.post_call(second.hurrying())
    _ = leaver.post_call(Server.lobbies.remove_guest(second.id, second.names[0]))
    set_a_password(leaver, "spare")
  })
}

// This uses a new account, since setting their own password would sign the caller out.
fn set_a_password(caller: TestClient, name: Str) {
  _ = joined(name)
  since = checkpoint()
  caller.send(Server.reset.send_link("{name}@example.com"))
  caller.send(Server.reset.set_password(mailed_code(name, since), "a-new-password"))
}

// List what a lower role may use after `except`, so that a route that's added later is refused too.
const only_for_admins = """
  /_calls/people/* except /_calls/people/list /_calls/people/invite /_calls/people/withdraw
  /_calls/people/set_disabled
  """

// This is called for each of two users, on one server. If the test can't make an export work, it
// prints a line to add here, and a release waits for that.
fn set_up_users(name: Str) -> Customer {
  (user, signed_out, admin) = (joined(name), joined("old-{name}"), signed_in("admin"))
  expect signed_out.post("/_calls/sign_out", "").status() == 204
  ((clerk, _), (leaver, leaver_id)) =
    (invited("clerk-{name}", :staff), invited("left-{name}", :staff))
  (guest, other_guest) = (joined("guest-{name}"), joined("other-{name}"))
  _ = table_for([copy user, copy guest, copy other_guest])
  use_lobby_routes(user, guest)
  use_game_routes(user, guest)
  Customer {
    people: [user, guest, other_guest],
    staff: [copy admin, copy clerk],  // They may see every user's data.
    staff_only: ["/_calls/people/*"],
    refused: [(signed_out, "/_calls/account/my_name"), (clerk, only_for_admins)],
    leavers: [(leaver, admin.new_call(Server.people.set_disabled(leaver_id, true)))],
  }
}

// The test can't work out by itself how to call the routes that take two people.
fn use_lobby_routes(host: TestClient, guest: TestClient) {
  guest.send(Server.lobbies.leave(gathered(host, [guest])))
  id = gathered(host, [guest])
  host.send(Server.lobbies.remove_guest(id, lobby_of(host, id).guests[0].id))
}

fn use_game_routes(host: TestClient, guest: TestClient) {
  table = table_for([copy host, copy guest])
  table.play(0, 1, 3, 5)
  table.players[1].send(Server.turns.challenge(table.id, 0))
  host.send(Server.turns.settle(table.id, 0, :strike))
  wait(3m)
  table.players[0].send(table.hurrying())
  for (seat, depth) in [(0, 3), (1, 3), (0, 2)] { table.play(seat, 1, depth, 5) }
  table.play(1, 3, 1, 3)
  table.accept(0)
  table.leave(1)
  _ = host.send(Server.lobbies.rematch(table.id))
}
