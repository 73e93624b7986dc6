import test_tabs { BrowserTab, css }
import ../steps { open_game, open_puzzle, send }

with test_tabs

fn labels(tab: BrowserTab) -> List<Text> { tab.texts(css(".bar b")) }

test "case 7: on a phone Domino's four minutes show its initial, and Apple's six its name" {
  tab = open_puzzle("Meet them all")
  expect labels(tab) == ["Apple", "Biscuit", "Clover", "Domino"]
  tab.resize(390, 800)
  expect labels(tab) == ["Apple", "Biscuit", "Clover", "D"]
}

test "on a phone of any width, each bar of three minutes or more has one label, which fits it" {
  set_time_limit(2m)
  tab = open_game("Play against Dot")
  for (enters, leaves) in [(0, 3), (3, 7), (7, 12), (12, 18), (18, 28), (28, 30), (30, 31)] {
    send(tab, enters, leaves)
  }

  width = each(320, 360, 390, 430)
  tab.resize(width, 800)
  expect labels(tab) == ["A", "B", "C", if width < 390 { "D" } else { "Domino" }, "Ember"]
  for i, text in labels(tab) {
    bar = tab.bounding_box(css(".bar:nth-child({i + 1})"))
    label = tab.bounding_box(css(".bar b", text: text))
    expect bar.x <= label.x and label.x + label.width <= bar.x + bar.width
  }
}
