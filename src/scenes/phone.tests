// During a turn, a phone shows the scores along with the tree. A name can be 100 characters long.
import test_tabs { BrowserTab, css }
import server/scenarios
import ../main { play }
import ./table { new_match, new_table }

with scenarios

// Whether all of this is on the screen, clear of the bar along its bottom.
fn is_in_view(tab: BrowserTab, selector: Str) -> Bool {
  (box, bar) = (tab.bounding_box(css(selector)), tab.bounding_box(css(".shell > header nav")))
  box.height > 0.0
    and 0.0 <= box.y
    and box.y + box.height <= bar.y
    and 0.0 <= box.x
    and box.x + box.width <= 390.0
}

test "a single game's scores are shown with the tree, and only on a narrow screen" with test_tabs {
  set_time_limit(120s)
  play(() => {
    table = new_table(["ann", "bo"])
    table.play(0, 0, 2, 5)
    tab = table.open(1)
    expect not tab.is_visible(css(".score-strip"))
    tab.resize(390, 800)
    expect tab.texts(css(".score-strip .who")) == table.names
    expect tab.texts(css(".score-strip strong")) == ["6", "0"] and tab.count(css(".so-far")) == 0
    expect is_in_view(tab, ".score-strip") and is_in_view(tab, ".scene")
  })
}

test "in game 3 of 4, the tree and every score and total fit, even with long names" with test_tabs {
  set_time_limit(5m)
  play(() => {
    length = each(3, 50)
    names = ["W", "M", "N", "H"].map(letter => letter.repeat(length))
    first = new_match(names.map(name => name[..]))
    first.finish()
    second = first.next()
    second.strip(word_size: 9)
    second.finish()
    third = second.next()

    for seat in [0, 1] {
      tab = third.open(seat)
      tab.resize(390, 800)
      expect tab.texts(css(".score-strip strong")) == ["0", "0", "0", "0"]
      expect tab.texts(css(".so-far")) == ["Total 19", "Total 5", "Total -4", "Total 10"]
      expect is_in_view(tab, ".score-strip") and is_in_view(tab, ".scene")
      for part in ["html", ".score-strip", ".match-table"] {
        expect not tab.overflows_horizontally(css(part))
      }
    }

    third.finish()
    last = third.next()
    last.finish()
    ending = last.open(0)
    ending.resize(390, 800)
    for part in ["html", ".match-table"] { expect not ending.overflows_horizontally(css(part)) }
  })
}
