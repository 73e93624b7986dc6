// Hindsight keeps the painter's coats wherever it can, and the finale shows which had to change.
import test_tabs { BrowserTab, css, wait }
import ./steps {
  bars, open_game, open_puzzle, paint, paint_the_rest, paint_topmost, painting_on_show, prompt,
  ring, send, tally, two_player_parade, wait_for_repainting_to_start, with_peaks,
}

with test_tabs

// Whether just these horses are on the chart and at the ring, none washed and with no outlines.
fn is_untouched(tab: BrowserTab, coats: [Str]) -> Bool {
  for i, coat in coats {
    if tab.count(css(".bar:nth-child({i + 1}).row-{coat} .coat-{coat}")) != 1 { return false }
    if tab.count(css(":nth-child({i + 1} of .performer) .coat-{coat}")) != 1 { return false }
  }

  tab.count(css(".bar")) == coats.size and tab.count(css(".washed, .trace")) == 0
}

test "good coats stay in their own rows, all through a replay" {
  tab = two_player_parade([(0, 5, "Moons"), (3, 8, "Hearts"), (6, 10, "Moons")])
  tab.click("End parade")
  wait(10s)
  expect painting_on_show(tab) == ["With hindsight"]
  expect is_untouched(tab, ["moons", "hearts", "moons"])
  expect tally(tab) == ["3 of 40", "2", "2"] and prompt(tab)[2] == "No coat had to change."

  var minutes = Set<Text>()
  tab.click("Replay")
  for _ in 0..100 {
    minutes.add(tab.value("Minute in the ring"))
    expect is_untouched(tab, ["moons", "hearts", "moons"])
    wait(50ms)
  }

  expect minutes.size == 36
}

test "hindsight agrees with Dot, though her first horse isn't the first to enter" {
  tab = open_game("Play against Dot")
  for (enters, leaves) in [(4, 10), (0, 6), (8, 12)] { send(tab, enters, leaves) }

  tab.click("End parade")
  expect is_untouched(tab, ["dapple", "leopard", "leopard"])
  tab.click("With hindsight")
  expect is_untouched(tab, ["dapple", "leopard", "leopard"])
  expect prompt(tab)[2] == "No coat had to change."
}

test "a full ring keeps the last three patterns in the box" {
  tab = two_player_parade([(0, 36, "Daisies"), (0, 36, "Harlequin"), (0, 36, "Moons")])
  expect prompt(tab)[0].starts_with("The ring is full.")
  wait(10s)
  expect painting_on_show(tab) == ["With hindsight"]
  expect ring(tab) == "In the ring: Apple in Daisies, Biscuit in Harlequin, Clover in Moons"
}

test "a painter who solves a puzzle without a slip keeps every coat" {
  tab = open_puzzle("Two pots")
  paint(tab, "Leopard")
  paint_topmost(tab)
  expect prompt(tab)[0].starts_with("Puzzle solved!") and tab.is_visible("Gold star!")
  painted = bars(tab)
  wait(15s)
  expect painting_on_show(tab) == ["With hindsight"] and bars(tab) == painted and painted.size == 5
  expect prompt(tab)[2] == "No coat had to change." and tab.count(css(".trace")) == 0
}

test "only the one horse that changes is washed, in the chart and the ring, and leaves an outline" {
  tab = two_player_parade([
    (0, 5, "Moons"), (3, 12, "Hearts"), (9, 15, "Daisies"), (13, 20, "Hearts"), (18, 24, "Moons"),
  ])
  tab.click("End parade")
  expect prompt(tab)[2] == "1 coat had to change." and tab.count(css(".trace")) == 0
  wait_for_repainting_to_start()
  expect tab.texts(css(".bar.washed.row-daisies")) == ["Clover"]
  expect tab.count(css(".bar .coat-blank")) == 1 and tab.count(css(".performer .coat-blank")) == 1
  wait(10s)
  expect bars(tab)[2] == "Clover, 9 to 15, Moons" and tab.count(css(".washed, .coat-blank")) == 0
  expect tab.count(css(".trace")) == 1 and tab.count(css(".trace.row-daisies .coat-daisies")) == 1
}

test "a changed horse's bar has a peak, though another bar covers its outline" {
  tab = two_player_parade([
    (0, 20, "Stars"), (2, 5, "Dapple"), (7, 10, "Leopard"), (12, 15, "Leopard"),
    (16, 19, "Leopard"), (22, 26, "Dapple"), (28, 32, "Dapple"),
  ])
  tab.click("End parade")
  wait(15s)
  expect prompt(tab)[2] == "2 coats had to change."
  expect bars(tab)[..2] == ["Apple, 0 to 20, Dapple", "Biscuit, 2 to 5, Leopard"]
  expect with_peaks(tab) == ["Apple", "Biscuit"] and tab.count(css(".trace")) == 2
  tab.click("As painted")
  expect with_peaks(tab) == []
}

// Many paintings change just 24 of these coats, so this holds hindsight to its choice among them.
test "of the paintings that tie, hindsight always takes the same one" {
  set_time_limit(2m)
  tab = open_game("Play against The Great Trotter")
  paint_the_rest(tab)
  painted = bars(tab)
  tab.click("With hindsight")
  kept = bars(tab).filter(bar => painted.has(bar))
  wearing = ["Dapple", "Leopard", "Stars"].map(coat => {
    kept.filter(bar => bar.ends_with(coat)).map(bar => "{bar.cut(',').0}").join(" ")
  })

  expect kept.size == 12
  expect wearing
    == ["Biscuit Domino Indigo Kipper Rhubarb Toffee Yarrow Acorn", "Maple Comet", "Ginger Willow"]
  tab.type("Minute in the ring", "2")
  expect ring(tab) == "In the ring: Apple in Stars, Ember in Dapple, Gumdrop in Leopard"
}
