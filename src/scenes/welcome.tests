// What a newcomer sees.
import test_tabs { css, open_tab }
import server/scenarios
import ../account { join_by_form, joined }
import ../main { play }
import ./table { aim, announcement, gathered, letters, lobby_of }

with scenarios

test "a visitor can read the scoring and try the claw" with test_tabs {
  play(() => {
    tab = open_tab("/")
    expect tab.texts(css(".scale strong")) == ["2", "3", "4", "6", "8", "10", "12", "14"]
    expect letters(tab, ".demonstration .leaves .leaf") == "GARDEN"
    aim(tab, 5, 1)
    expect letters(tab, ".demonstration .leaves .leaf") == "NSP"
  })
}

test "a newcomer scores a first word by the steps in README.md" with test_tabs {
  play(() => {
    tab = open_tab("/")
    join_by_form(tab, "Ann")
    tab.click("Host a game")
    tab.click("Practice alone")
    aim(tab, 0, 1)
    word = letters(tab, ".composer .leaf")
    tab.type("Your word", word)
    tab.click("Rake and spell")
    expect announcement(tab) == ["Your turn", "Ann spelled {word} for 3 points."]
  })
}

test "someone with no account follows an invitation, signs up and is seated" with test_tabs {
  play(() => {
    ann = joined("ann")
    id = gathered(ann, [])
    tab = open_tab("/join/{lobby_of(ann, id).code}")
    join_by_form(tab, "bo")
    tab.click("Join the game")
    expect tab.address() == "/games/{id}" and tab.texts(css(".herd strong")) == ["ann", "bo"]
  })
}

test "the help explains matches" with test_tabs {
  play(() => {
    tab = joined("ann").open_tab("/how-to-play")
    expect tab.has_text(css(".steps"), "It has a game for each player to lead")
    expect tab.has_text(css(".steps"), "If you leave a game, you leave the match")
  })
}
