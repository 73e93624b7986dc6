// Suggest, as a puzzle's player sees it on the page.
import test_tabs { css, wait }
import ../steps {
  bars, open_game, open_puzzle, paint, prompt, send, wait_for_painter, wait_for_ringmaster,
}

with test_tabs

test "Suggest shows the ringmaster a stay without sending it, and following it solves the puzzle" {
  tab = open_puzzle("Over the wall")
  for sent in 0..3 {
    tab.click("Suggest")
    wait(2s)
    expect prompt(tab)[1].starts_with("This stay still wins.")
    expect tab.count(css(".sketch")) == 1 and bars(tab).size == 3 + sent
    tab.click("Send in")
    wait_for_painter()
  }

  expect prompt(tab)[0] == "Puzzle solved! You forced 4 patterns."
}

test "a suggested stay that's been changed isn't said to win" {
  tab = open_puzzle("Meet them all")
  tab.click("Suggest")
  expect prompt(tab)[0] == "Ember would stay from 8 to 15"
  tab.press_in("Enters", "right")
  expect prompt(tab) == ["Ember would stay from 9 to 15", "Meets Dapple and Stars."]
}

test "Suggest shows the painter a pattern without painting it, for that horse alone" {
  tab = open_puzzle("Two pots")
  tab.click("Stars")
  tab.click("Suggest")
  wait(2s)
  expect prompt(tab) == ["Paint Domino, who stays from 14 to 20", "Leopard still wins."]
  expect tab.texts(css(".pot.advised .name")) == ["Leopard"]
  expect tab.count(css(".offer.advised.row-leopard")) == 1
  tab.click("Leopard")
  tab.click("Suggest")
  wait_for_ringmaster()
  expect tab.count(css(".advised, .advice, .trouble")) == 0
}

test "Suggest says in either role when no move wins, and forgets that for the next attempt" {
  is_painter = each(false, true)
  tab = open_puzzle(if is_painter { "Two pots" } else { "Over the wall" })
  if is_painter { paint(tab, "Dapple") } else { send(tab, 20, 24) }
  if not is_painter { tab.type("Leaves", "30") }
  tab.click("Suggest")
  expect prompt(tab)[1] == "No move wins now." and tab.count(css(".sketch, .advised")) == 0
  tab.click(if is_painter { "Hearts" } else { "End parade" })
  tab.click("Try again")
  expect not tab.is_visible("No move wins now.")
}

test "a painter has no Suggest outside a puzzle" {
  tab = open_game("Play against Bertie")
  wait_for_ringmaster()
  expect not tab.is_visible("Suggest")
}
