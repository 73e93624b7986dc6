import test_tabs { css, wait }
import ./steps {
  best_against, open_game, open_pots, paint_the_rest, prompt, send, send_four_pattern_trap, tally,
  wait_for_ringmaster,
}

with test_tabs

test "forcing five patterns wins bronze, which is still there after a reload" {
  tab = open_game("Play against Dot")
  expect tab.texts(css(".goals li")) == ["Force 7", "Force 6", "Force 5"]
  send_four_pattern_trap(tab)
  expect tab.texts(css(".goals .held")) == []
  send(tab, 0, 7)
  expect tab.texts(css(".goals .held")) == ["Force 5"]
  tab.click("End parade")
  expect tab.is_visible("Bronze ribbon!")
  tab.reload()
  expect best_against(tab, "Dot") == "Your best: Bronze" and best_against(tab, "Pip") is none
}

test "lasting all 36 horses wins gold, and a worse game doesn't take it away" {
  set_time_limit(2m)
  tab = open_game("Play against The Great Trotter")
  paint_the_rest(tab)
  expect tally(tab) == ["36 of 36", "7", "3"] and tab.is_visible("Gold ribbon!")
  tab.click("Play again")
  open_pots(tab, 7)
  expect prompt(tab)[0] == "The paintbox is empty! You used 7 patterns."
  expect tab.count(css(".award")) == 0
  tab.click("New game")
  expect best_against(tab, "The Great Trotter") == "Your best: Gold"
}

test "a painter's ribbon goes by the patterns used, and slips as they're opened" {
  tab = open_game("Play against Bertie")
  var held = List<Text>()
  for key in ["1", "2", "3", "4", "5", "6"] {
    wait_for_ringmaster()
    tab.press(key)
    held.push(tab.texts(css(".goals .held")).join(""))
  }

  expect held == ["Keep to 3", "Keep to 3", "Keep to 3", "Keep to 4", "Keep to 5", ""]
  paint_the_rest(tab)
  expect prompt(tab)[0] == "That was the last horse. You used 6 patterns."
}

test "a parade that's left unfinished wins nothing, however well it was going" {
  tab = open_game("Play against Bertie")
  wait_for_ringmaster()
  tab.press("1")
  expect tab.texts(css(".goals .held")) == ["Keep to 3"]
  tab.click("New game")
  tab.click("Leave")
  wait(30s)
  expect best_against(tab, "Bertie") is none and tab.stored(:unsent, "ribbons") is none
}

test "there are no ribbons for two players" {
  expect open_game("Two players, one screen").count(css(".goals")) == 0
}

test "each ringmaster has goals of their own" {
  expect open_game("Play against Madame Vex").texts(css(".goals li"))
    == ["Keep to 4", "Keep to 5", "Keep to 6"]
  expect open_game("Play against The Great Trotter").texts(css(".goals li"))
    == ["36 horses", "28 horses", "20 horses"]
}
