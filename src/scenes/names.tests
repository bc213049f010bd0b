// Names that are listed together run from left to right, whatever their script.
import test_tabs { BrowserTab, css }
import unicode
import server/scenarios { TestClient }
import ../main { play }
import ./table { gathered, lobby_of, players_named, seated_table, starting, table_for }

with scenarios

// The names in a list that's all on one line, as they're seen from left to right.
fn from_left(tab: BrowserTab, list: Str) -> List<Text> {
  (names, boxes) =
    (tab.texts(css("{list} .names > *")), tab.bounding_boxes(css("{list} .names > *")))
  lefts = List.filled_by(names.size, at => (boxes[at].x.to_int() else never, copy names[at]))
  lefts.sorted().map(((_, name)) => name)
}

test "names in Hebrew or Arabic are in the order of their scores, and of the records"
    with test_tabs {
  set_time_limit(120s)
  play(() => {
    names = each(["שרה", "דן"], ["سارة", "عمر"])
    table = table_for(players_named(names))
    table.play(0, 1, 3, 9)
    table.play(1, 1, 3, 2)
    tab = table.players[0].open_tab("/")
    expect tab.texts(css(".games .scores")) == ["14 / 2"]
    expect from_left(tab, ".games strong") == table.names

    table.finish()
    tab.visit("/records")
    expect from_left(tab, ".finished-games td:first-child") == table.names
  })
}

// Leaves out spaces and the characters that can't be seen.
fn ink(text: Str) -> Text {
  text.char_list().filter(it => it != ' ' and unicode.is_printable(it)).map(it => "{it}").join("")
}

// How many times the text has one of these names straight after another.
fn pair_count(text: Str, names: [Str]) -> Int {
  seen = ink(text)
  names.sum(a => names.sum(b => seen.count(ink("{a}, {b}")) + seen.count(ink("{a} and {b}"))))
}

// Looks at every pair of names that's listed on a screen, of which there have to be `count`.
fn expect_in_order(player: TestClient, address: Str, names: [Str], count: Int) {
  tab = player.open_tab(address)
  firsts = tab.bounding_boxes(css(".names > :not(:last-child)"))
  seconds = tab.bounding_boxes(css(".names > :not(:first-child)"))
  for at, first in firsts { expect first.x + first.width <= seconds[at].x }

  // A list that wasn't drawn by `Names` would be in the text, but not among those boxes.
  expect firsts.size == count and pair_count(tab.texts(css("body"))[0], names) == count
  tab.close()
}

test "on every screen that lists names, they run from left to right" with test_tabs {
  set_time_limit(5m)
  play(() => {
    names: [Str] = each(
      ["שרה", "דן", "נועה"],
      ["سارة", "42", "דן 2!"],
      ["Ann", "عمر", "(שרה)"],
      // These have invisible marks, which would change the direction of whatever follows them.
      ["\u{202e}Ann", "\u{2067}דן", "\u{2069}\u{202e}Cy"],
      ["A\u{2029}\u{202e}nn", "B\u{85}\u{202e}o", "C\u{1c}\u{202e}y"],
    )

    friends = players_named(names)
    id = gathered(friends[0], friends[1..], contest: :full_match)
    expect_in_order(friends[0], "/join/{lobby_of(friends[0], id).code}", names, 2)
    friends[0].send(starting(friends[0], id))

    // Every game is tied, so all three are named wherever its winners are.
    var table = seated_table(friends, id)
    for number in 1..=3 {
      if number > 1 { table = table.next() }
      table.score([10, 10, 10])
      table.accept(0)
      expect_in_order(table.players[0], "/games/{table.id}", names, if number == 1 { 1 } else { 3 })
      table.finish()
      expect_in_order(friends[0], "/games/{table.id}", names, if number == 3 { 4 } else { 2 })
    }

    expect_in_order(friends[0], "/", names, 8)
    expect_in_order(friends[0], "/records", names, 12)
  })
}

test "each name reads in its own direction, on the page and in the tab's title" with test_tabs {
  set_time_limit(120s)
  play(() => {
    // A phone's keyboard often leaves a space at the end.
    friends = players_named(["Ann!", "דן! "])
    id = gathered(friends[0], friends[1..], contest: :full_match)
    tab = friends[0].open_tab("/games/{id}")
    tab.resize(390, 800)
    expect_own_directions(tab, ".herd")

    friends[0].send(starting(friends[0], id))
    table = seated_table(friends, id)
    table.score([12, 12])
    table.finish()
    tab.visit("/records")
    expect_own_directions(tab, ".player-records")
    tab.visit("/games/{id}")
    for list in ["h1", ".podium", ".score-strip", ".players", ".match-table"] {
      expect_own_directions(tab, list)
    }

    // A title has no markup, so it needs Unicode's marks for the start and end of an isolate.
    marked = table.names.join(" and ").replace("דן! ", "\u{2068}דן!\u{2069}")
    expect tab.title() == "{marked} share the win · Three Claws Full"
  })
}

fn expect_own_directions(tab: BrowserTab, list: Str) {
  expect tab.bounding_boxes(css("{list} bdi")).size == 2
  expect tab.texts(css("{list} bdi:dir(ltr)")) == ["Ann!"]
  expect tab.texts(css("{list} bdi:dir(rtl)")) == ["דן!"]
}
