import test_tabs { css }
import ./steps { open_game, send, wait_for_ringmaster }

with test_tabs

test "a painter grumbles only when a pot has to be opened" {
  tab = open_game("Play against Dot")
  expect tab.texts(css(".person b")) == ["You", "Dot"]
  send(tab, 0, 4)
  send(tab, 2, 6)
  expect tab.texts(css(".speech")) == ["Bother. None of them fits."]
  send(tab, 5, 8)
  expect tab.texts(css(".speech")) == ["First that fits. Next!"]
}

test "a ringmaster gloats only over a horse that forces a new pattern" {
  tab = open_game("Play against The Great Trotter")
  for key in ["1", "2", "3"] {
    wait_for_ringmaster()
    expect not tab.is_visible("Behold! Another pot, please.")
    tab.press(key)
  }

  wait_for_ringmaster()
  expect tab.is_visible("Behold! Another pot, please.")
  expect tab.texts(css(".active b")) == ["You"]
}
