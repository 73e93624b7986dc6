import test_tabs { BrowserTab, css, wait }
import ../lineup { name_of }
import ../steps { open_game, open_puzzle, prompt, send, with_peaks }

with test_tabs

fn labels(tab: BrowserTab) -> List<Text> { tab.texts(css(".bar b")) }

test "on a phone, a name that has no room gives way to its initial" {
  tab = open_puzzle("Meet them all")
  expect labels(tab) == ["Apple", "Biscuit", "Clover", "Domino"]
  tab.resize(390, 800)
  expect labels(tab) == ["Apple", "Biscuit", "Clover", "D"]
}

test "on a phone of any width, each bar of three minutes or more has one label, which fits it" {
  set_time_limit(2m)
  tab = open_game("Play against Dot")
  for (enters, leaves) in [(0, 3), (3, 7), (7, 12), (12, 18), (18, 28), (28, 30), (30, 31)] {
    send(tab, enters, leaves)
  }

  width = each(320, 360, 390, 430)
  tab.resize(width, 800)
  expect labels(tab) == ["A", "B", "C", if width < 390 { "D" } else { "Domino" }, "Ember"]
  for i, text in labels(tab) {
    bar = tab.bounding_box(css(".bar:nth-child({i + 1})"))
    label = tab.bounding_box(css(".bar b", text: text))
    expect bar.x <= label.x and label.x + label.width <= bar.x + bar.width
  }
}

test "on a tablet, a blamed horse of one minute shows its initial, and has no peak" {
  tab = open_puzzle("Meet them all")
  tab.resize(1024, 768)
  send(tab, 20, 21)
  tab.click("With hindsight")
  expect prompt(tab)[2] == "No coat had to change." and with_peaks(tab) == []
  expect prompt(tab)[3].starts_with("The win slipped away with Ember.")
  expect tab.texts(css(".bar.marked b")) == ["E"]
}

// The narrowest charts are at 640 and, since the legend widens there, at 900.
test "from 640 pixels up, every short bar has its label within it, and an initial hides under half" {
  set_time_limit(4m)
  (minutes, horses) = each((1, 40), (2, 40), (3, 36))
  tab = open_game("Play against Dot")
  for i in 0..horses { send(tab, i * minutes % 36, i * minutes % 36 + minutes) }

  tab.click("As painted")
  for width in [640, 667, 680, 720, 768, 820, 899, 900, 960, 1024, 1100, 1280, 1920] {
    tab.resize(width, 600)
    wait(1s)
    shown = labels(tab)
    expect shown.size == horses
    boxes = tab.bounding_boxes(css(".bar b"))
    for i, bar in tab.bounding_boxes(css(".bar")) {
      label = boxes[i]
      expect bar.x <= label.x and label.x + label.width <= bar.x + bar.width
      expect bar.y <= label.y and label.y + label.height <= bar.y + bar.height
      if shown[i] == name_of(i) { continue }
      expect shown[i] == initial_of(i) and label.width * label.height < bar.width * bar.height / 2.0
    }
  }
}
