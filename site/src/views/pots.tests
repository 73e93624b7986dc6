import test_tabs { BrowserTab, css, open_tab }
import ../steps {
  bars, open_game, paint, prompt, ring, send, tally, two_player_parade, wait_for_ringmaster,
}

with test_tabs

// The Great Trotter's schedule has no chance in it, so these tests know what he'll send.
fn against_trotter(patterns: [Str]) -> BrowserTab {
  tab = open_game("Play against The Great Trotter")
  wait_for_ringmaster()
  for pattern in patterns { paint(tab, pattern) }

  tab
}

test "a horse can be painted by its pot, by its row or by a key" {
  tab = against_trotter([])
  expect prompt(tab) == ["Paint Apple, who stays from 2 to 3", "Meets no other horse."]
  expect ring(tab) == "In the ring: Apple in no pattern" and tally(tab) == ["1 of 36", "0"]
  paint(tab, "Hearts")
  tab.click(css(".offer.row-moons"))
  wait_for_ringmaster()
  tab.press("4")
  expect bars(tab) == ["Apple, 2 to 3, Hearts", "Biscuit, 4 to 5, Moons", "Clover, 6 to 7, Hearts"]
  expect tally(tab) == ["3 of 36", "2"]
  expect tab.texts(css(".pot:not(.sealed) .name")) == ["Hearts", "Moons"]
}

test "a pattern that the horse meets is refused, with the reason" {
  tab = against_trotter(["Hearts", "Moons", "Stars"])
  expect prompt(tab)[1] == "Meets Stars, Hearts and Moons. That forces a new pattern!"
  expect tab.texts(css(".pot.offered .name")) == ["Dapple", "Leopard", "Harlequin", "Daisies"]
  expect tab.texts(css(".preview")) == ["+1", "+1", "+1", "+1"]
  tab.click("Moons")
  expect prompt(tab)[1] == "Domino meets Biscuit, who already wears Moons."
  expect bars(tab)[3] == "Domino, 2 to 7, unpainted"
  paint(tab, "Dapple")
  expect prompt(tab) == ["Paint Ember, who stays from 8 to 9", "Meets no other horse."]
}

test "the ring shows the waiting horse with as much company as it will have" {
  tab = two_player_parade([(0, 3, "Stars"), (5, 9, "Hearts"), (7, 12, "Moons")])
  send(tab, 2, 10)
  expect ring(tab) == "In the ring: Domino in no pattern, Biscuit in Hearts, Clover in Moons"
  expect tab.texts(css(".performer:not(.away) text")) == ["Biscuit", "Clover", "Domino"]
  coats = ["stars", "hearts", "moons", "blank"]
  expect coats.map(coat => tab.count(css(".performer:not(.away) .coat-{coat}"))) == [0, 1, 1, 1]
  expect coats.map(coat => tab.count(css(".bar .coat-{coat}"))) == [1, 1, 1, 1]
}

test "choosing again doesn't repaint a horse, or paint the next one unseen" {
  tab = against_trotter([])
  tab.double_click("Stars")
  tab.click("Moons")
  tab.press("2")
  wait_for_ringmaster()
  expect bars(tab) == ["Apple, 2 to 3, Stars", "Biscuit, 4 to 5, unpainted"]
}

test "the pots do nothing while the page is the painter" {
  tab = open_tab("/")
  tab.click("Watch the page play itself")
  wait_for_ringmaster()
  tab.click("Moons")
  expect prompt(tab)[0] == "Pip is painting Apple…" and bars(tab) == ["Apple, 2 to 3, unpainted"]
}

test "a key that's held down paints only one horse" {
  tab = against_trotter([])
  tab.key_down("3")
  wait_for_ringmaster()
  tab.key_repeat("3")
  expect bars(tab) == ["Apple, 2 to 3, Stars", "Biscuit, 4 to 5, unpainted"]
}

test "on a phone every pot shows its name, within its own row and clear of the chart" {
  tab = against_trotter(["Harlequin"])
  tab.resize(360, 740)
  track = tab.bounding_box(css(".track"))
  for pattern in Pattern.all {
    target = css(".pot .name", text: pattern.label)
    (name, pot) = (tab.bounding_box(target), tab.bounding_box(pattern.label))
    expect tab.is_visible(target) and 0.0 <= name.x and name.x + name.width <= track.x
    expect pot.y <= name.y and name.y + name.height <= pot.y + pot.height
  }
}
