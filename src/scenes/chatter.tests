import test_tabs { css }
import server/scenarios { becomes_true }
import ../account { joined, signed_in }
import ../main { play }
import ../talk
import ./table { new_table, table_for }

with scenarios

test "players see each other's messages as they come, in order" with test_tabs {
  play(() => {
    table = new_table(["ann", "bo"])
    (first, second) = (table.open(0), table.open(1))
    for (tab, text) in [(first, "It's a word!"), (second, "<b>Never</b>")] {
      tab.type("Message", text)
      tab.click("Send")
    }

    expect becomes_true(
      5s,
      () => first.texts(css(".message p")) == ["It's a word!", "<b>Never</b>"],
    )
    expect first.texts(css(".message strong")) == table.names and first.value("Message") == ""
    first.type("Message", each(" ", "r".repeat(301)))
    first.click("Send")
    expect first.is_visible("Write a message of up to 300 characters.")
  })
}

test "a game shows its own latest hundred messages" {
  play(() => {
    ann = joined("ann")
    (table, other) = (table_for([copy ann]), table_for([copy ann]))
    for number in 1..=102 { ann.send(Server.talk.say(table.id, "{number}")) }
    ann.send(Server.talk.say(other.id, "elsewhere"))
    shown = ann.send(Server.talk.messages(table.id))
    expect shown.size == 100 and shown[0].text == "3" and shown[99].text == "102"
  })
}

test "someone who has left a game can still read and join its chatter" {
  play(() => {
    table = new_table(["ann", "bo"])
    table.leave(0)
    for seat, text in ["Sorry", "Bye"] { table.players[seat].send(Server.talk.say(table.id, text)) }
    expect table.players[0].send(Server.talk.messages(table.id)).map(it => it.text)
      == ["Sorry", "Bye"]
  })
}

test "neither a stranger nor an admin can read or join the chatter" {
  play(() => {
    table = new_table(["ann", "bo"])
    for outsider in [joined("mal"), signed_in("admin")] {
      expect outsider.send(Server.talk.messages(table.id)) fails e and e.kind is :not_found
      expect outsider.send(Server.talk.say(table.id, "Hello")) fails e and e.kind is :not_found
    }
  })
}
