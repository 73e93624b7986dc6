// The puzzles as they're played on the page. play.tests plays them through a Game's own moves.
import test_tabs { BrowserTab, css, open_tab, wait }
import ../steps {
  bars, open_game, open_puzzle, paint, paint_topmost, prompt, send, tally, to_puzzles,
  wait_for_either_role, wait_for_painter,
}

with test_tabs

fn strip(tab: BrowserTab) -> List<Text> { tab.texts(css(".goal > *")) }

const walled: List<Text> = [
  "Apple, 2 to 8, Dapple",
  "Biscuit, 5 to 11, Leopard",
  "Clover, 7 to 16, Stars",
]

test "the opening screen leads to twelve puzzles, all open, and back" {
  tab = open_game(to_puzzles)
  expect tab.count(css("section:first-of-type .puzzle:enabled")) == 6
  expect tab.count(css("section:last-of-type .puzzle:enabled")) == 6
  expect tab.texts(css(".puzzle small"))[5..7]
    == ["Force 7 with 3 horses", "Keep to 3 with 2 horses"]
  tab.click("New game")
  expect tab.is_visible("Play against Dot")
}

test "a crowded stay costs no horse, and forcing the number solves a ringmaster's puzzle" {
  tab = open_puzzle("Meet them all")
  expect bars(tab) == [
    "Apple, 0 to 6, Dapple",
    "Biscuit, 3 to 9, Leopard",
    "Clover, 5 to 12, Stars",
    "Domino, 14 to 18, Dapple",
  ]
  send(tab, 4, 16)
  expect prompt(tab)[1] == "The ring already holds three in minute 5. Keep out of the red."
  expect strip(tab) == ["Meet them all", "Force 4", "1 horse left"]
  send(tab, 8, 15)
  expect bars(tab)[4] == "Ember, 8 to 15, Hearts"
  expect prompt(tab)[0] == "Puzzle solved! You forced 4 patterns."
  expect tally(tab) == ["5 of 5", "4", "3"]
}

test "The Automaton, as a painter who can't win, holds out for all three horses" {
  tab = open_puzzle("Over the wall")
  expect strip(tab)[1..] == ["Force 4", "3 horses left"]
    and tab.texts(css(".person b")) == ["You", "The Automaton"]
  for (enters, leaves) in [(14, 20), (11, 15), (8, 12)] { send(tab, enters, leaves) }

  expect bars(tab)
    == walled + ["Domino, 14 to 20, Leopard", "Ember, 11 to 15, Dapple", "Fable, 8 to 12, Hearts"]
  expect prompt(tab)[0] == "Puzzle solved! You forced 4 patterns."
}

test "a clash costs no horse, and keeping to the number solves a painter's puzzle" {
  tab = open_puzzle("Two pots")
  paint(tab, "Stars")
  expect bars(tab) == walled + ["Domino, 14 to 20, unpainted"]
  expect strip(tab)[1..] == ["Keep to 3", "2 horses left"]
  paint(tab, "Leopard")
  expect strip(tab)[2] == "1 horse left"
  paint_topmost(tab)
  expect prompt(tab)[0] == "Puzzle solved! You used 3 patterns."
}

test "Try again has just the given horses, and Next puzzle goes on until the last" {
  tab = open_puzzle("The whole paintbox")
  given = bars(tab)
  send(tab, 0, 1)
  tab.click("End parade")
  tab.click("Try again")
  wait(5s)
  expect bars(tab) == given
  tab.click("End parade")
  for _ in 0..6 {
    tab.click("Next puzzle")
    paint(tab, "Moons")
    expect prompt(tab)[0].starts_with("Puzzle failed.")
  }

  expect strip(tab)[0] == "The masterpiece"
  expect tab.is_visible("Try again") and not tab.is_visible("Next puzzle")
}

test "on a small phone the goal stays in view while a finger sends a horse" {
  tab = open_game(to_puzzles)
  tab.resize(360, 560)
  expect not tab.overflows_horizontally(css("html"))
  tab.tap("Meet them all")
  tab.type("Leaves", "20")
  expect tab.bounding_box(css("h1")).y < 0.0 and tab.bounding_box(css(".goal")).y == 0.0
  tab.finger_down(css(".pad"), 8.5, 0.5)
  tab.finger_move(css(".pad"), 14.5, 0.5)
  tab.finger_up()
  tab.tap("Send in")
  wait_for_painter()
  expect prompt(tab)[0] == "Puzzle solved! You forced 4 patterns."
  expect not tab.overflows_horizontally(css(".tent"))
}

// Tabs to the control with this label, and presses Enter.
fn key_in(tab: BrowserTab, label: Str) {
  for _ in 0..30 {
    if not tab.is_focused(label) { tab.press("tab") }
  }

  expect tab.is_focused(label)
  tab.press("enter")
  wait_for_either_role()
}

test "the keyboard alone can open, solve and go on from a puzzle in each role" {
  tab = open_tab("/")
  for label in [to_puzzles, "Meet them all", "Suggest", "Leaves"] { key_in(tab, label) }

  expect prompt(tab)[0] == "Puzzle solved! You forced 4 patterns."
  for label in ["Next puzzle", "Puzzles", "Two pots", "Suggest", "Leopard"] { key_in(tab, label) }

  paint_topmost(tab)
  expect prompt(tab)[0] == "Puzzle solved! You used 3 patterns."
}
