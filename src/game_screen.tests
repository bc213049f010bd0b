// What a game's screen shows, and taking a turn on it.
import test_tabs { BrowserTab, css }
import server/scenarios { becomes_true }
import /share/leaves
import ./main { play }
import ./table { new_table }

with scenarios

// The letters in the elements that match, run together.
pub fn letters(tab: BrowserTab, selector: Str) -> Text { tab.texts(css(selector)).join("") }

// Points at a leaf, which is `depth` from the tip of `branch`.
pub fn aim(tab: BrowserTab, branch: Int, depth: Int) {
  tab.click(css("#leaf-{branch}-{depth} button"))
}

test "the screen follows a rival's rake, with their score and their stomach" with test_tabs {
  play(() => {
    table = new_table(["ann", "bo"])
    (tab, raked) = (table.open(1), table.letters(2, 3))
    table.play(0, 2, 3, 6)
    expect becomes_true(5s, () => tab.texts(css(".score")) == ["8", "0"])
    expect letters(tab, ".player.seat-0 .stomach .leaf") == raked[6..]
    expect tab.texts(css(".player.seat-1 .stomach")) == ["Empty stomach"]
    expect tab.texts(css(".player.current .name")) == [table.names[1]]
    for i, branch in table.game().tree.branches {
      expect letters(tab, ".branch:nth-child({i + 1}) .leaf") == leaves.to_text(branch)
      expect tab.count(css(".branch:nth-child({i + 1}) .stub.seat-0")) == [0, 0, 3, 3, 3, 0][i]
    }
  })
}

test "pointing at a leaf puts the claw round its branch and the two beside it" with test_tabs {
  play(() => {
    table = new_table(["ann"])
    tab = table.open(0)
    for branch, top in [0, 0, 1, 2, 3, 3] {
      aim(tab, branch, 2)
      expect letters(tab, ".branch .raked .leaf") == table.letters(top, 2)
      expect tab.count(css(".branch .talon")) == 3
    }
  })
}

test "only the leaves that a rake can reach are offered" with test_tabs {
  play(() => {
    table = new_table(["ann"])
    for depth in [3, 3, 3, 2] { table.play(0, 0, depth, 0) }
    tab = table.open(0)
    expect [0, 1, 2, 3, 4, 5].map(i => tab.count(css(".branch:nth-child({i + 1}) button")))
      == [1, 1, 1, 3, 3, 3]

    // The branch above is too short for this, so the claw moves down.
    aim(tab, 3, 2)
    expect letters(tab, ".branch .raked .leaf") == table.letters(3, 2)
  })
}
