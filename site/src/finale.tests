import test_tabs { BrowserTab, css, wait }
import ./steps {
  bars, open_game, open_puzzle, paint, paint_topmost, painting_on_show, prompt, ring, send, tally,
  wait_for_repainting_to_start,
}

with test_tabs

const as_dot_painted: List<Text> = [
  "Apple, 0 to 2, Dapple",
  "Biscuit, 6 to 9, Dapple",
  "Clover, 1 to 4, Leopard",
  "Domino, 3 to 7, Stars",
]

const with_hindsight: List<Text> = [
  "Apple, 0 to 2, Dapple",
  "Biscuit, 6 to 9, Leopard",
  "Clover, 1 to 4, Leopard",
  "Domino, 3 to 7, Dapple",
]

// Four horses in a chain, which cost Dot three patterns though only two are ever in the ring.
// It's the first parade in README.md, which quotes the verdict.
fn send_chain(tab: BrowserTab) {
  for (enters, leaves) in [(0, 2), (6, 9), (1, 4), (3, 7)] { send(tab, enters, leaves) }
}

fn finished_chain() -> BrowserTab {
  tab = open_game("Play against Dot")
  send_chain(tab)
  tab.click("End parade")
  tab
}

test "the verdict gives both counts, and the horses that prove the lower" {
  tab = finished_chain()
  expect tally(tab) == ["4 of 40", "3", "2"]
  expect prompt(tab) == [
    "The parade is over. You forced 3 patterns.",
    "With hindsight 2 are enough. No fewer will do, since Apple and Clover meet in minute 1.",
    "2 coats had to change.",
  ]
}

test "the coats that change are washed and then repainted in order of entry, all by itself" {
  tab = finished_chain()
  expect bars(tab) == as_dot_painted
  wait(2700ms)
  expect bars(tab) == [
    "Apple, 0 to 2, Dapple",
    "Biscuit, 6 to 9, unpainted",
    "Clover, 1 to 4, Leopard",
    "Domino, 3 to 7, unpainted",
  ]
  wait(10s)
  expect bars(tab) == with_hindsight
  expect ring(tab) == "In the ring: Apple in Dapple, Clover in Leopard"
  expect tab.texts(css(".pot:not(.sealed) .name")) == ["Dapple", "Leopard"]
}

test "the two paintings can be compared at any minute" {
  tab = finished_chain()
  tab.click("As painted")
  tab.type("Minute in the ring", "6")
  wait(10s)
  expect bars(tab) == as_dot_painted
  expect ring(tab) == "In the ring: Domino in Stars, Biscuit in Dapple"
  tab.click("With hindsight")
  expect ring(tab) == "In the ring: Domino in Dapple, Biscuit in Leopard"
  tab.type("Minute in the ring", "9")
  expect ring(tab) == "The ring is empty" and tally(tab) == ["4 of 40", "3", "2"]
}

test "a replay can be cut short" {
  tab = finished_chain()
  wait(15s)
  tab.click("Replay")
  expect tab.texts(css(".bar.washed")) == ["Biscuit", "Domino"]
  tab.click("With hindsight")
  expect bars(tab) == with_hindsight
}

test "playing again in the middle of the repainting starts clean" {
  tab = finished_chain()
  wait(3s)
  tab.click("Play again")
  send(tab, 10, 12)
  wait(15s)
  expect bars(tab) == ["Apple, 10 to 12, Dapple"] and ring(tab) == "In the ring: Apple in Dapple"
  tab.click("End parade")
  expect prompt(tab) == [
    "The parade is over. You forced 1 pattern.",
    "No two horses meet, so with hindsight 1 is enough.",
    "No coat had to change.",
  ]
}

test "the next game isn't shown with hindsight" {
  tab = finished_chain()
  tab.click("With hindsight")
  tab.click("Play again")
  send_chain(tab)
  expect bars(tab) == as_dot_painted
}

test "the bars lie over their minutes and in their patterns' rows" {
  tab = finished_chain()
  tab.click("As painted")
  track = tab.bounding_box(css(".track"))
  domino = tab.bounding_box(css(".bar", text: "Domino"))
  stars = tab.bounding_box("Stars")
  expect ((domino.x - track.x) * 36.0 / track.width).round() == 3.0
  expect (domino.width * 36.0 / track.width).round() == 4.0
  expect stars.y <= domino.y and domino.y + domino.height <= stars.y + stars.height
  tab.point_at(css(".lens"), 3.5, 0.5)
  expect ring(tab) == "In the ring: Clover in Leopard, Domino in Stars"
  wait(1s)
  expect (tab.bounding_box(css(".playhead")).x - domino.x).abs() < 1.0
  leader = tab.bounding_box(css(".performer text", text: "Clover"))
  expect leader.x > tab.bounding_box(css(".performer text", text: "Domino")).x
}

test "a press on the chart stops the repainting at that minute, and changes neither painting" {
  tab = finished_chain()
  wait(2700ms)
  tab.point_at(css(".lens"), 6.5, 0.5)
  tab.pointer_down()
  tab.pointer_up()
  expect bars(tab) == with_hindsight
  expect ring(tab) == "In the ring: Domino in Dapple, Biscuit in Leopard"
  tab.click("Moons")
  tab.press("4")
  tab.click("As painted")
  expect bars(tab) == as_dot_painted
}

test "scrolling the page with a finger on the chart doesn't stop the repainting" {
  tab = finished_chain()
  tab.resize(390, 500)
  wait_for_repainting_to_start()
  tab.finger_down(css(".lens"), 20.5, 0.1)
  tab.finger_move(css(".lens"), 20.5, -0.4)
  tab.finger_up()
  expect bars(tab)[1] == "Biscuit, 6 to 9, unpainted"
  wait(10s)
  expect bars(tab) == with_hindsight and tab.value("Minute in the ring") == "1"
}

test "a failed puzzle comes to rest as it was painted, and a replay with hindsight" {
  tab = open_puzzle("Meet them all")
  send(tab, 9, 16)
  wait(3s)
  expect painting_on_show(tab) == ["With hindsight"]
  wait(15s)
  expect painting_on_show(tab) == ["As painted"] and tab.value("Minute in the ring") == "5"
  expect tab.texts(css(".bar.marked")) == ["Ember"] and tab.texts(css(".better")) == ["8 to 15"]
  tab.click("With hindsight")
  expect bars(tab)[3..] == ["Domino, 14 to 18, Dapple", "Ember, 9 to 16, Leopard"]
  tab.click("Replay")
  wait(15s)
  expect painting_on_show(tab) == ["With hindsight"] and tab.value("Minute in the ring") == "5"
}

test "a failed painter is left with their own coats and the better one, until they solve it" {
  tab = open_puzzle("Two pots")
  paint(tab, "Hearts")
  painted = bars(tab)
  wait(15s)
  expect bars(tab) == painted and tab.count(css(".better.row-leopard")) == 1
  expect prompt(tab)[2] == "1 coat had to change." and tab.count(css(".trace")) == 0
  tab.click("Try again")
  paint(tab, "Leopard")
  paint_topmost(tab)
  wait(15s)
  expect painting_on_show(tab) == ["With hindsight"]
}

test "a puzzle that's given up rests as painted, unless Replay is pressed before or on the way" {
  tab = open_puzzle("Over the wall")
  tab.click("End parade")
  pause: Duration? = each(none, some(1s), some(3s))
  if pause is some(time) {
    wait(time)
    tab.click("Replay")
  }

  wait(15s)
  expect painting_on_show(tab) == [if pause is none { "As painted" } else { "With hindsight" }]
}

test "a click on the chart before a failed puzzle is repainted rests there, with hindsight" {
  tab = open_puzzle("Two pots")
  tab.click("Hearts")
  wait(1s)
  expect painting_on_show(tab) == ["As painted"]
  tab.point_at(css(".lens"), 15.5, 0.5)
  tab.pointer_down()
  tab.pointer_up()
  wait(10s)
  expect painting_on_show(tab) == ["With hindsight"] and tab.value("Minute in the ring") == "15"
  expect bars(tab)[3] == "Domino, 14 to 20, Dapple" and tab.texts(css(".bar.marked")) == ["Domino"]
  expect tab.texts(css(".bar[aria-description]")) == ["Domino"]
  expect tab.attribute(css(".bar.marked"), "aria-description") == "Its coat had to change"
}
