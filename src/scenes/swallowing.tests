// What a player is asked before they swallow a rake without a word.
import random
import test_tabs { BrowserTab, css }
import server/scenarios
import /share/tree { Rake }
import ../main { play }
import ./table { aim, new_table }

with scenarios

const usual_detail = "You score nothing this turn. They stay in your stomach for a later word."

fn last_detail(cost: Str) -> Text {
  "This is the last rake. You score nothing this turn, and {cost}."
}

// Presses the button, and returns what the dialog says below its title.
fn ask_to_swallow(tab: BrowserTab) -> Text {
  tab.click("Swallow without a word")
  tab.texts(css("dialog p")).join(" ")
}

test "the question before the last swallow gives its cost, with what's in the stomach already"
    with test_tabs {
  play(() => {
    (first_word, cost, score) = each(
      (9, "your 9 leftovers cost you 18 points", -4),
      (5, "your 13 leftovers cost you 26 points", -20),
    )

    table = new_table(["ann", "bo"])
    table.play(0, 1, 3, 9)
    table.play(1, 1, 3, first_word)
    rival = table.open(0)
    aim(rival, 2, 3)
    expect ask_to_swallow(rival) == usual_detail
    rival.click("Cancel")
    table.play(0, 1, 3, 9)

    (tab, before) = (table.open(1), table.game())
    aim(tab, 2, 3)
    expect ask_to_swallow(tab) == last_detail(cost)
    tab.click("Cancel")
    expect table.game() == before

    _ = ask_to_swallow(tab)
    tab.click("Swallow them")
    expect tab.texts(css(".score")) == ["28", "{score}"]
  })
}

// A player spells one word, and then swallows on every turn. The rakes are drawn, so games end with
// all kinds of tree and stomach.
test "whatever the rake, the question agrees with what the server then does" with test_tabs {
  set_time_limit(120s)
  play(() => {
    var rng = random.new(each(0..24))
    table = new_table(["ann"])
    table.play(0, rng.below(4), 3, 2 + rng.below(8))
    tab = table.open(0)
    while table.game().phase is :raking(_) {
      rakes = List.filled_by(12, i => Rake { top: i / 3, depth: 1 + i % 3 })
      tree = table.game().tree
      allowed = rakes.filter(rake => tree.allows(rake))
      rake = allowed[rng.below(allowed.size)]
      aim(tab, rake.top + 1, rake.depth)
      asked = ask_to_swallow(tab)
      tab.click("Swallow them")

      game = table.game()
      eater = game.players[0]
      cost = "your {eater.stomach.size} leftovers cost you {eater.penalty} points"
      expect asked == if game.phase is :last_call { last_detail(cost) } else { usual_detail }
    }
  })
}
