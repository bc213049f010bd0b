// Names that are listed together run from left to right, whatever their script.
import test_tabs { BrowserTab, css }
import server/scenarios { TestClient, anonymous, checkpoint }
import ./account { mailed_code, signed_in }
import ./main { play }
import ./people
import ./reset
import ./table { table_for }

with scenarios

// `joined` would put the name in an email address, which most of these don't suit.
fn players_named(names: [Str]) -> List<TestClient> {
  admin = signed_in("admin")
  List.filled_by(names.size, number => {
    (login, since) = ("player-{number}", checkpoint())
    admin.send(Server.people.invite(names[number], "{login}@example.com", :member))
    anonymous().send(Server.reset.set_password(mailed_code(login, since), "a-password"))
    signed_in(login)
  })
}

// The names in a list that's all on one line, as they're seen from left to right.
fn from_left(tab: BrowserTab, list: Str) -> List<Text> {
  (names, boxes) =
    (tab.texts(css("{list} .names > *")), tab.bounding_boxes(css("{list} .names > *")))
  lefts = List.filled_by(names.size, at => (boxes[at].x.to_int() else never, copy names[at]))
  lefts.sorted().map(((_, name)) => name)
}

test "names in Hebrew or Arabic are in the order of their scores, and of the records"
    with test_tabs {
  set_time_limit(120s)
  play(() => {
    names = each(["שרה", "דן"], ["سارة", "عمر"])
    table = table_for(players_named(names))
    table.play(0, 1, 3, 9)
    table.play(1, 1, 3, 2)
    tab = table.players[0].open_tab("/")
    expect tab.texts(css(".games .scores")) == ["14 / 2"]
    expect from_left(tab, ".games strong") == table.names

    table.finish()
    tab.visit("/records")
    expect from_left(tab, ".finished-games td:first-child") == table.names
  })
}
