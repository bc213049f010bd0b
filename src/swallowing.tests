// What a player is asked before they swallow a rake without a word.
import test_tabs { BrowserTab, css }
import server/scenarios
import ./game_screen { aim }
import ./main { play }
import ./table { new_table }

with scenarios

const usual_detail = "You score nothing this turn. They stay in your stomach for a later word."

// Presses the button, and returns what the dialog says below its title.
fn ask_to_swallow(tab: BrowserTab) -> Text {
  tab.click("Swallow without a word")
  tab.texts(css("dialog p")).join(" ")
}

test "the question before the last swallow gives its cost, with what's in the stomach already"
    with test_tabs {
  play(() => {
    (first_word, cost, score) = each(
      (9, "your 9 leftovers cost you 18 points", -4),
      (5, "your 13 leftovers cost you 26 points", -20),
    )

    table = new_table(["ann", "bo"])
    table.play(0, 1, 3, 9)
    table.play(1, 1, 3, first_word)
    rival = table.open(0)
    aim(rival, 2, 3)
    expect ask_to_swallow(rival) == usual_detail
    rival.click("Cancel")
    table.play(0, 1, 3, 9)

    (tab, before) = (table.open(1), table.game())
    aim(tab, 2, 3)
    expect ask_to_swallow(tab) == "This is the last rake. You score nothing this turn, and {cost}."
    tab.click("Cancel")
    expect table.game() == before

    _ = ask_to_swallow(tab)
    tab.click("Swallow them")
    expect tab.texts(css(".score")) == ["28", "{score}"]
  })
}
