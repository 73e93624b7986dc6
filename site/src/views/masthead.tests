import test_tabs { css, wait }
import ../steps { bars, open_game, open_puzzle, send, sketch, to_puzzles, wait_for_ringmaster }

with test_tabs

test "leaving an unfinished parade asks first" {
  tab = open_game("Play against Dot")
  send(tab, 0, 4)
  tab.click("New game")
  tab.click("Keep playing")
  expect bars(tab) == ["Apple, 0 to 4, Dapple"]
  tab.click("New game")
  tab.click("Leave")
  tab.click("Play against Dot")
  expect bars(tab) == []
}

test "the page's move goes on behind the question, but keys that are pressed over it paint nothing" {
  tab = open_game("Play against The Great Trotter")
  wait_for_ringmaster()
  tab.press("3")
  tab.click("New game")
  wait_for_ringmaster()
  tab.press("4")
  tab.click("Keep playing")
  expect bars(tab) == ["Apple, 2 to 3, Stars", "Biscuit, 4 to 5, unpainted"]
}

test "a page that's left while it's thinking makes no move in the next game" {
  just_before_the_first_horse = 700ms
  tab = open_game("Watch the page play itself")
  wait(just_before_the_first_horse)
  expect bars(tab) == []
  tab.click("New game")
  tab.click("Play against Dot")
  wait(5s)
  expect bars(tab) == []
}

test "the browser asks before a reload loses an unfinished parade, in any role" {
  opponent = each("Play against Dot", "Play against Bertie", "Two players, one screen")
  tab = open_game(opponent)
  if opponent == "Play against Bertie" { wait_for_ringmaster() } else { send(tab, 0, 4) }
  tab.press("1")
  tab.reload()
  expect tab.browser_messages() == ["Leave site?"]
}

test "it doesn't ask about a parade that's empty, finished, already left or only watched" {
  tab = open_game("Play against Dot")
  tab.reload()
  tab.click("Play against Dot")
  send(tab, 0, 4)
  tab.click("End parade")
  tab.reload()
  tab.click("Play against Dot")
  send(tab, 0, 4)
  tab.click("New game")
  tab.click("Leave")
  tab.reload()
  tab.click("Watch the page play itself")
  wait(3s)
  tab.reload()
  expect tab.browser_messages() == []
}

test "leaving a puzzle asks only once the player has moved" {
  tab = open_puzzle("Over the wall")
  tab.click("Puzzles")
  tab.click("Two pots")
  tab.reload()
  expect tab.browser_messages() == []
  tab.click(to_puzzles)
  tab.click("Over the wall")
  send(tab, 14, 20)
  tab.click("Puzzles")
  expect tab.is_visible("It isn't finished, so it won't be kept or win a star.")
  tab.click("Keep playing")
  expect bars(tab).size == 4
  tab.reload()
  expect tab.browser_messages() == ["Leave site?"]
}

test "neither a reload nor New game asks until a horse has been painted" {
  tab = open_game("Two players, one screen")
  send(tab, 0, 5)
  expect bars(tab) == ["Apple, 0 to 5, unpainted"]
  if each(false, true) { tab.reload() } else { tab.click("New game") }
  expect tab.is_visible("Two players, one screen") and tab.browser_messages() == []

  tab.click("Two players, one screen")
  send(tab, 0, 5)
  tab.click("Moons")
  tab.click("New game")
  expect tab.is_visible("It isn't finished, so it won't be kept or win a ribbon.")
  tab.click("Keep playing")
  tab.reload()
  expect tab.browser_messages() == ["Leave site?"]
}

test "a puzzle that's solved behind the question about leaving keeps its star" {
  tab = open_puzzle("Meet them all")
  sketch(tab, 8, 15)
  tab.click("Send in")
  tab.click("Puzzles")
  wait(2s)
  expect tab.is_visible("Leave this parade?") and tab.texts(css(".award")) == ["Gold star!"]
  tab.click("Leave")
  expect tab.attribute("Meet them all", "title") == "Your best: Gold"
}
