import test_tabs { css, wait }
import ../steps { bars, open_game, send, wait_for_ringmaster }

with test_tabs

test "leaving an unfinished parade asks first" {
  tab = open_game("Play against Dot")
  send(tab, 0, 4)
  tab.click("New game")
  tab.click("Keep playing")
  expect bars(tab) == ["Apple, 0 to 4, Dapple"]
  tab.click("New game")
  tab.click("Leave")
  tab.click("Play against Dot")
  expect bars(tab) == []
}

test "the page's move goes on behind the question, but keys that are pressed over it paint nothing" {
  tab = open_game("Play against The Great Trotter")
  wait_for_ringmaster()
  tab.press("3")
  tab.click("New game")
  wait_for_ringmaster()
  tab.press("4")
  tab.click("Keep playing")
  expect bars(tab) == ["Apple, 2 to 3, Stars", "Biscuit, 4 to 5, unpainted"]
}

test "a page that's left while it's thinking makes no move in the next game" {
  just_before_the_first_horse = 700ms
  tab = open_game("Watch the page play itself")
  wait(just_before_the_first_horse)
  expect bars(tab) == []
  tab.click("New game")
  tab.click("Play against Dot")
  wait(5s)
  expect bars(tab) == []
}

test "keys that are pressed over the rules paint nothing" {
  tab = open_game("Play against The Great Trotter")
  wait_for_ringmaster()
  tab.click("How to play")
  tab.press("3")
  tab.click("Got it")
  expect bars(tab) == ["Apple, 2 to 3, unpainted"]
}

test "the example's pictures have the patterns that their captions count" {
  tab = open_game("How to play")
  coats = ["dapple", "leopard", "stars"]
  expect coats.map(coat => tab.count(css("figure:first-child .coat-{coat}"))) == [2, 1, 1]
  expect coats.map(coat => tab.count(css("figure:last-child .coat-{coat}"))) == [2, 2, 0]
}

test "the spoiler's recipe forces seven patterns from Dot" {
  set_time_limit(2m)
  tab = open_game("Play against Dot")
  for start in [0, 8, 16, 24] {
    for (enters, leaves) in [(0, 1), (2, 3), (4, 5), (6, 7), (0, 2), (5, 7), (1, 4), (3, 6)] {
      send(tab, start + enters, start + leaves)
    }
  }

  for (enters, leaves) in [(0, 8), (23, 31), (7, 16), (15, 24)] { send(tab, enters, leaves) }

  expect tab.is_visible("The paintbox is empty! You forced 7 patterns.")
  expect tab.is_visible("Gold ribbon!")
}

test "the browser asks before a reload loses an unfinished parade, in any role" {
  opponent = each("Play against Dot", "Play against Bertie", "Two players, one screen")
  tab = open_game(opponent)
  if opponent == "Play against Bertie" { wait_for_ringmaster() } else { send(tab, 0, 4) }
  tab.press("1")
  tab.reload()
  expect tab.browser_messages() == ["Leave site?"]
}

test "it doesn't ask about a parade that's empty, finished, already left or only watched" {
  tab = open_game("Play against Dot")
  tab.reload()
  tab.click("Play against Dot")
  send(tab, 0, 4)
  tab.click("End parade")
  tab.reload()
  tab.click("Play against Dot")
  send(tab, 0, 4)
  tab.click("New game")
  tab.click("Leave")
  tab.reload()
  tab.click("Watch the page play itself")
  wait(3s)
  tab.reload()
  expect tab.browser_messages() == []
}

test "the help explains the puzzles and their stars" {
  tab = open_game("How to play")
  expect tab.texts(css(".help h3")).has("Puzzles")
  expect tab.has_text(
    css(".help"),
    "Suggest shows a move that still wins, and makes the star silver.",
  )
}
