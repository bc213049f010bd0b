// Each player keeps their color for a whole match. The draw is random, so Ann, Bo and Cy stand for
// whoever it puts in the first game's seats.
import test_tabs { BrowserTab, css }
import server/scenarios
import ../games
import ../home
import ../main { play }
import ../talk
import ./table { gathered, new_match, new_table }

with scenarios

// site/style.css gives an element its color by its class.
fn color(tab: BrowserTab, selector: Str) -> Text {
  classes = tab.attribute(css(selector), "class") else ""
  for number, name in ["orange", "blue", "purple", "pink"] {
    if classes.contains("color-{number}") { return name }
  }

  "none"
}

// The color of each of these siblings, or of a part of each.
fn colors(tab: BrowserTab, siblings: Str, part: Str = "") -> List<Text> {
  count = tab.count(css(siblings))
  List.filled_by(count, at => color(tab, "{siblings}:nth-child({at + 1}) {part}"))
}

fn listed_colors(tab: BrowserTab, id: Str) -> List<Text> {
  colors(tab, "a[href='/games/{id}'] .herd .dinosaur")
}

test "in game 2, everyone has their color from game 1 wherever it's shown" with test_tabs {
  set_time_limit(120s)
  play(() => {
    first = new_match(["ann", "bo", "cy"])
    bo = first.players[1]
    bo.send(Server.talk.say(first.id, "Roar"))
    first.finish()
    second = first.next()
    tab = second.open(0)
    expect tab.texts(css(".player .name")) == [1, 2, 0].map(seat => first.names[seat])
    expect colors(tab, ".player") == ["blue", "purple", "orange"]
    expect colors(tab, ".player", part: ".dinosaur") == ["blue", "purple", "orange"]
    expect colors(tab, ".score-strip li") == ["blue", "purple", "orange"]
    expect color(tab, ".scene") == "blue"  // The claw takes its color from this.

    second.play(0, 1, 3, 9)
    second.play(1, 1, 1, 0)
    bo.send(Server.talk.say(second.id, "Nine"))
    tab.reload()
    expect colors(tab, ".branch:nth-child(2) .stub") == ["purple", "blue", "blue", "blue"]
    expect colors(tab, ".words li") == ["purple", "blue"]
    expect colors(tab, ".message") == ["blue", "blue"]

    second.strip(word_size: 0)
    second.finish()
    ending = second.open(0)
    expect ending.texts(css(".podium strong")) == second.names
    expect colors(ending, ".podium li", part: ".dinosaur") == ["blue", "purple", "orange"]

    home = bo.open_tab("/")
    expect listed_colors(home, first.id) == ["orange", "blue", "purple"]
    expect listed_colors(home, second.id) == ["blue", "purple", "orange"]
    expect listed_colors(home, second.next().id) == ["purple", "orange", "blue"]
  })
}

test "if the leader leaves before raking, the others each lead a game, and keep their colors"
    with test_tabs {
  set_time_limit(120s)
  play(() => {
    first = new_match(["ann", "bo", "cy"])
    [_, bo, cy] = first.names else never
    first.leave(0)
    expect first.game().phase == :raking(1)
    first.finish()
    second = first.next()
    second.finish()
    third = second.next()
    expect second.names == [bo, cy] and third.names == [cy, bo]
    expect colors(first.open(1), ".player") == ["orange", "blue", "purple"]
    expect colors(second.open(0), ".player") == ["blue", "purple"]
    for player in first.players { player.send(Server.talk.say(first.id, "Roar")) }
    last = third.open(0)
    expect colors(last, ".player") == ["purple", "blue"]
    expect colors(last, ".message") == ["orange", "blue", "purple"]
  })
}

test "a single game's colors go by seat, and so do a lobby's" with test_tabs {
  set_time_limit(120s)
  play(() => {
    table = new_table(["ann", "bo", "cy", "di"])
    for seat in [3, 0] { table.players[seat].send(Server.talk.say(table.id, "Roar")) }
    tab = table.open(2)
    expect colors(tab, ".player") == ["orange", "blue", "purple", "pink"]
    expect color(tab, ".scene") == "purple" and colors(tab, ".message") == ["pink", "orange"]

    waiting_id = gathered(table.players[2], table.players[..1], contest: :full_match)
    tab.visit("/")
    expect listed_colors(tab, table.id) == ["orange", "blue", "purple", "pink"]
    expect listed_colors(tab, waiting_id) == ["orange", "blue"]
  })
}

test "the replies send a color as `first_seat`, or as a message's `seat`" {
  play(() => {
    first = new_match(["ann", "bo"])
    first.finish()
    second = first.next()
    leader = second.players[0]
    second.play(0, 0, 1, 3)
    leader.send(Server.talk.say(second.id, "Roar"))

    game = leader.post_call(Server.games.get(second.id))
    for part in ["started.players.0", "started.plays.0"] {
      expect game.int_at("{part}.seat") == 0 and game.int_at("{part}.first_seat") == 1
    }

    expect leader.post_call(Server.home.my_games()).json_at("0.first_seats") == "[1,0]"
    expect leader.post_call(Server.talk.messages(second.id)).int_at("0.seat") == 1
  })
}
