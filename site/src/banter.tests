import test_tabs { BrowserTab, css }
import ./steps {
  open_game, open_puzzle, paint_topmost, prompt, send, send_four_pattern_trap, wait_for_ringmaster,
}

with test_tabs

// The ringmaster's corner comes first, and then the painter's.
fn corners(tab: BrowserTab) -> List<Text> { tab.texts(css(".person b")) }

fn speeches(tab: BrowserTab) -> List<Text> { tab.texts(css(".speech")) }

test "a painter grumbles only when a pot has to be opened" {
  tab = open_game("Play against Dot")
  expect corners(tab) == ["You", "Dot"]
  send(tab, 0, 4)
  send(tab, 2, 6)
  expect speeches(tab) == ["Bother. None of them fits."]
  send(tab, 5, 8)
  expect speeches(tab) == ["First that fits. Next!"]
}

test "a ringmaster gloats only over a horse that forces a new pattern" {
  tab = open_game("Play against The Great Trotter")
  for key in ["1", "2", "3"] {
    wait_for_ringmaster()
    expect not tab.is_visible("Behold! Another pot, please.")
    tab.press(key)
  }

  wait_for_ringmaster()
  expect tab.is_visible("Behold! Another pot, please.")
  expect tab.texts(css(".active b")) == ["You"]
}

test "The Automaton has a puzzle's other role, and gives nothing away until the end" {
  tab = open_puzzle("Two pots")
  expect corners(tab) == ["The Automaton", "You"]
  expect speeches(tab) == ["Tick, tock. I make no mistakes."]
  expect tab.count(css(".figure.look-tin_master, .figure.look-painter")) == 2
  tab.click("Leopard")
  expect prompt(tab) == ["The Automaton is choosing the next stay…"]
  wait_for_ringmaster()
  paint_topmost(tab)
  expect speeches(tab) == ["Whirr. Nor, it seems, do you."]
  tab.click("Try again")
  tab.click("Hearts")
  expect speeches(tab) == ["Click. Wind me up again?"]
}

test "The Automaton speaks from the painter's corner in a ringmaster's puzzle" {
  tab = open_puzzle("Meet them all")
  expect tab.texts(css(".painter .speech")) == ["Tick, tock. I make no mistakes."]
  expect speeches(tab).size == 1
  expect tab.count(css(".figure.look-ringmaster, .figure.look-tin_painter")) == 2
}

test "two people go by their roles, and neither speaks" {
  tab = open_game("Two players, one screen")
  expect corners(tab) == ["Ringmaster", "Painter"] and speeches(tab) == []
}

test "when the page plays itself, both players are named and both speak" {
  tab = open_game("Watch the page play itself")
  expect corners(tab) == ["The Great Trotter", "Pip"]
  expect speeches(tab) == ["You will use all seven. Everybody does.", "I like all the patterns!"]
}

test "a painter is pleased to end on four patterns, and beaten at five, which wins a ribbon" {
  is_beaten = each(false, true)
  tab = open_game("Play against Dot")
  send_four_pattern_trap(tab)
  if is_beaten { send(tab, 0, 7) }
  tab.click("End parade")
  expect (prompt(tab)[0], tab.texts(css(".award")), speeches(tab))
    == if is_beaten {
      (
        "The parade is over. You forced 5 patterns.",
        ["Bronze ribbon!"],
        ["That's a lot of brushes to wash."],
      )
    } else {
      ("The parade is over. You forced 4 patterns.", [], ["Quick and tidy, see?"])
    }
}
