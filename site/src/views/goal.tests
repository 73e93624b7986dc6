// The puzzles as they're played on the page.
import test_tabs { BrowserTab, css, open_tab, wait }
import ../steps {
  bars, open_game, open_puzzle, paint, paint_topmost, prompt, send, tally, to_puzzles,
  wait_for_either_role, wait_for_painter, wait_for_ringmaster,
}

with test_tabs

fn strip(tab: BrowserTab) -> List<Text> { tab.texts(css(".goal > *")) }

const walled: List<Text> = [
  "Apple, 2 to 8, Dapple",
  "Biscuit, 5 to 11, Leopard",
  "Clover, 7 to 16, Stars",
]

test "the opening screen leads to twelve puzzles, all open, and back" {
  tab = open_game(to_puzzles)
  expect tab.count(css("section:first-of-type .puzzle:enabled")) == 6
  expect tab.count(css("section:last-of-type .puzzle:enabled")) == 6
  expect tab.texts(css(".puzzle small"))[5..7]
    == ["Force 7 with 3 horses", "Keep to 3 with 2 horses"]
  tab.click("New game")
  expect tab.is_visible("Play against Dot")
}

test "a crowded stay costs no horse, and forcing the number solves a ringmaster's puzzle" {
  tab = open_puzzle("Meet them all")
  expect bars(tab) == [
    "Apple, 0 to 6, Dapple",
    "Biscuit, 3 to 9, Leopard",
    "Clover, 5 to 12, Stars",
    "Domino, 14 to 18, Dapple",
  ]
  send(tab, 4, 16)
  expect prompt(tab)[1] == "The ring already holds three in minute 5. Keep out of the red."
  expect strip(tab) == ["Meet them all", "Force 4", "1 horse left"]
  send(tab, 8, 15)
  expect bars(tab)[4] == "Ember, 8 to 15, Hearts"
  expect prompt(tab)[0] == "Puzzle solved! You forced 4 patterns."
  expect tally(tab) == ["5 of 5", "4", "3"]
}

test "The Automaton, as a painter who can't win, holds out for all three horses" {
  tab = open_puzzle("Over the wall")
  expect strip(tab)[1..] == ["Force 4", "3 horses left"]
    and tab.texts(css(".person b")) == ["You", "The Automaton"]
  for (enters, leaves) in [(14, 20), (11, 15), (8, 12)] { send(tab, enters, leaves) }

  expect bars(tab)
    == walled + ["Domino, 14 to 20, Leopard", "Ember, 11 to 15, Dapple", "Fable, 8 to 12, Hearts"]
  expect prompt(tab)[0] == "Puzzle solved! You forced 4 patterns."
}

test "a clash costs no horse, and keeping to the number solves a painter's puzzle" {
  tab = open_puzzle("Two pots")
  paint(tab, "Stars")
  expect bars(tab) == walled + ["Domino, 14 to 20, unpainted"]
  expect strip(tab)[1..] == ["Keep to 3", "2 horses left"]
  paint(tab, "Leopard")
  expect strip(tab)[2] == "1 horse left"
  paint_topmost(tab)
  expect prompt(tab)[0] == "Puzzle solved! You used 3 patterns."
}

test "leaving a puzzle asks only once the player has moved" {
  tab = open_puzzle("Over the wall")
  tab.click("Puzzles")
  tab.click("Two pots")
  tab.reload()
  expect tab.browser_messages() == []
  tab.click(to_puzzles)
  tab.click("Over the wall")
  send(tab, 14, 20)
  tab.click("Puzzles")
  expect tab.is_visible("It isn't finished, so it won't be kept or win a star.")
  tab.click("Keep playing")
  expect bars(tab).size == 4
  tab.reload()
  expect tab.browser_messages() == ["Leave site?"]
}

test "Try again has just the given horses, and Next puzzle goes on until the last" {
  tab = open_puzzle("The whole paintbox")
  given = bars(tab)
  send(tab, 0, 1)
  tab.click("End parade")
  tab.click("Try again")
  wait(5s)
  expect bars(tab) == given
  tab.click("End parade")
  for _ in 0..6 {
    tab.click("Next puzzle")
    paint(tab, "Moons")
    expect prompt(tab)[0].starts_with("Puzzle failed.")
  }

  expect strip(tab)[0] == "The masterpiece"
  expect tab.is_visible("Try again") and not tab.is_visible("Next puzzle")
}

test "on a small phone the goal stays in view while a finger sends a horse" {
  tab = open_game(to_puzzles)
  tab.resize(360, 560)
  expect not tab.overflows_horizontally(css("html"))
  tab.tap("Meet them all")
  tab.type("Leaves", "20")
  expect tab.bounding_box(css("h1")).y < 0.0 and tab.bounding_box(css(".goal")).y == 0.0
  tab.finger_down(css(".pad"), 8.5, 0.5)
  tab.finger_move(css(".pad"), 14.5, 0.5)
  tab.finger_up()
  tab.tap("Send in")
  wait_for_painter()
  expect prompt(tab)[0] == "Puzzle solved! You forced 4 patterns."
  expect not tab.overflows_horizontally(css(".tent"))
}

test "Suggest shows the ringmaster a stay without sending it, and following it solves the puzzle" {
  tab = open_puzzle("Over the wall")
  for sent in 0..3 {
    tab.click("Suggest")
    wait(2s)
    expect prompt(tab)[1].starts_with("This stay still wins.")
    expect tab.count(css(".sketch")) == 1 and bars(tab).size == 3 + sent
    tab.click("Send in")
    wait_for_painter()
  }

  expect prompt(tab)[0] == "Puzzle solved! You forced 4 patterns."
}

test "a suggested stay that's been changed isn't said to win" {
  tab = open_puzzle("Meet them all")
  tab.click("Suggest")
  expect prompt(tab)[0] == "Ember would stay from 8 to 15"
  tab.press_in("Enters", "right")
  expect prompt(tab) == ["Ember would stay from 9 to 15", "Meets Dapple and Stars."]
}

test "Suggest shows the painter a pattern without painting it, for that horse alone" {
  tab = open_puzzle("Two pots")
  tab.click("Stars")
  tab.click("Suggest")
  wait(2s)
  expect prompt(tab) == ["Paint Domino, who stays from 14 to 20", "Leopard still wins."]
  expect tab.texts(css(".pot.advised .name")) == ["Leopard"]
  expect tab.count(css(".offer.advised.row-leopard")) == 1
  tab.click("Leopard")
  tab.click("Suggest")
  wait_for_ringmaster()
  expect tab.count(css(".advised, .advice, .trouble")) == 0
}

test "Suggest says in either role when no move wins, and forgets that for the next attempt" {
  is_painter = each(false, true)
  tab = open_puzzle(if is_painter { "Two pots" } else { "Over the wall" })
  if is_painter { paint(tab, "Dapple") } else { send(tab, 20, 24) }
  if not is_painter { tab.type("Leaves", "30") }
  tab.click("Suggest")
  expect prompt(tab)[1] == "No move wins now." and tab.count(css(".sketch, .advised")) == 0
  tab.click(if is_painter { "Hearts" } else { "End parade" })
  tab.click("Try again")
  expect not tab.is_visible("No move wins now.")
}

test "a painter has no Suggest outside a puzzle" {
  tab = open_game("Play against Bertie")
  wait_for_ringmaster()
  expect not tab.is_visible("Suggest")
}

// Tabs to the control with this label, and presses Enter.
fn key_in(tab: BrowserTab, label: Str) {
  for _ in 0..30 {
    if not tab.is_focused(label) { tab.press("tab") }
  }

  expect tab.is_focused(label)
  tab.press("enter")
  wait_for_either_role()
}

test "the keyboard alone can open, solve and go on from a puzzle in each role" {
  tab = open_tab("/")
  for label in [to_puzzles, "Meet them all", "Suggest", "Leaves"] { key_in(tab, label) }

  expect prompt(tab)[0] == "Puzzle solved! You forced 4 patterns."
  for label in ["Next puzzle", "Puzzles", "Two pots", "Suggest", "Leopard"] { key_in(tab, label) }

  paint_topmost(tab)
  expect prompt(tab)[0] == "Puzzle solved! You used 3 patterns."
}
