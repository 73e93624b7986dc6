import test_tabs { css }
import ../steps { bars, open_game, send, send_four_pattern_trap, wait_for_ringmaster }

with test_tabs

test "keys that are pressed over the rules paint nothing" {
  tab = open_game("Play against The Great Trotter")
  wait_for_ringmaster()
  tab.click("How to play")
  tab.press("3")
  tab.click("Got it")
  expect bars(tab) == ["Apple, 2 to 3, unpainted"]
}

test "the example's pictures have the patterns that their captions count" {
  tab = open_game("How to play")
  coats = ["dapple", "leopard", "stars"]
  expect coats.map(coat => tab.count(css("figure:first-child .coat-{coat}"))) == [2, 1, 1]
  expect coats.map(coat => tab.count(css("figure:last-child .coat-{coat}"))) == [2, 2, 0]
}

test "the spoiler's recipe forces seven patterns from Dot" {
  set_time_limit(2m)
  tab = open_game("Play against Dot")
  for start in [0, 8, 16, 24] { send_four_pattern_trap(tab, start: start) }

  for (enters, leaves) in [(0, 8), (23, 31), (7, 16), (15, 24)] { send(tab, enters, leaves) }

  expect tab.is_visible("The paintbox is empty! You forced 7 patterns.")
  expect tab.is_visible("Gold ribbon!")
}

test "the help explains the puzzles and their stars" {
  tab = open_game("How to play")
  expect tab.texts(css(".help h3")).has("Puzzles")
  expect tab.has_text(
    css(".help"),
    "Suggest shows a move that still wins, and makes the star silver.",
  )
}
