import test_tabs { BrowserTab, css, open_tab }
import ./puzzles/book { puzzles }
import ./steps {
  open_puzzle, paint, prompt, send, to_puzzles, wait_for_either_role, wait_for_painter,
}

with test_tabs

// Reloads the page, and reads each star in the list as "Two pots: Gold".
fn stars_after_reload(tab: BrowserTab) -> List<Text> {
  tab.reload()
  tab.click(to_puzzles)
  puzzles.filter_map(puzzle => {
    tab.attribute(puzzle.title, "title").map(best => best.replace("Your best", puzzle.title))
  })
}

fn follow_suggestions(tab: BrowserTab) {
  while not tab.is_visible("Try again") {
    tab.click("Suggest")
    tab.click(if tab.is_visible("Send in") { "Send in" } else { css(".pot.advised") })
    wait_for_either_role()
  }
}

test "a puzzle that's solved unaided has a gold star and its lesson after a reload" {
  tab = open_puzzle("Meet them all")
  expect tab.texts(css(".goals .held")) == ["Unaided"]
  send(tab, 8, 15)
  expect tab.texts(css(".award")) == ["Gold star!"]
  expect stars_after_reload(tab) == ["Meet them all: Gold"] and tab.count(css(".star-gold")) == 1
  expect tab.texts(css(".lesson"))
    == ["Enter once the ring has room, and stay until you've met every pattern."]
}

test "Suggest makes the star silver, and a gold one that was held stays gold" {
  has_gold = each(false, true)
  tab = open_puzzle("Meet them all")
  if has_gold {
    send(tab, 8, 15)
    tab.click("Try again")
  }

  send(tab, 9, 16)
  expect tab.count(css(".award")) == 0
  tab.click("Try again")
  follow_suggestions(tab)
  expect tab.texts(css(".award")) == ["Silver star!"]
  expect stars_after_reload(tab) == ["Meet them all: {if has_gold { "Gold" } else { "Silver" }}"]
}

test "a suggestion counts even if it's ignored, but only in its own attempt" {
  tab = open_puzzle("Meet them all")
  tab.click("Suggest")
  expect tab.texts(css(".goals .held")) == ["With help"]
  send(tab, 6, 30)
  expect tab.texts(css(".award")) == ["Silver star!"]
  tab.click("Try again")
  send(tab, 6, 30)
  expect stars_after_reload(tab) == ["Meet them all: Gold"]
}

test "a puzzle that's given up, failed or left wins no star" {
  tab = open_puzzle("Over the wall")
  send(tab, 14, 20)
  tab.click("End parade")
  tab.click("Puzzles")
  tab.click("Two pots")
  paint(tab, "Hearts")
  tab.click("Try again")
  paint(tab, "Leopard")
  tab.click("Puzzles")
  tab.click("Leave")
  expect stars_after_reload(tab) == [] and tab.count(css(".lesson")) == 0
}

test "forcing seven in a puzzle wins a star and no ribbon, and leaves an old ribbon as it was" {
  tab = open_tab("/")
  tab.store(:local, "ribbons", `{"best":{"hasty":"bronze"}}`)
  tab.click(to_puzzles)
  tab.click("The whole paintbox")
  follow_suggestions(tab)
  expect prompt(tab)[0] == "Puzzle solved! You forced 7 patterns."
  expect stars_after_reload(tab) == ["The whole paintbox: Silver"]
  tab.click("New game")
  expect tab.attribute("Play against Dot", "title") == "Your best: Bronze"
  expect tab.count(css(".rosette:not(.ribbon-none)")) == 1
  expect tab.stored(:local, "ribbons") == `{"best":{"hasty":"bronze"}}`
}

test "tabs that finish together keep each other's stars, and the better of two for one puzzle" {
  tabs = [open_puzzle("Meet them all"), open_puzzle("Meet them all"), open_puzzle("Mind the gap")]
  send(tabs[2], 5, 18)
  for i, (enters, leaves) in [(8, 15), (7, 15), (16, 31)] {
    if i == 1 { tabs[i].click("Suggest") }
    tabs[i].type("Leaves", "{leaves}")
    tabs[i].type("Enters", "{enters}")
  }

  for tab in tabs { tab.click("Send in") }

  wait_for_painter()
  expect stars_after_reload(tabs[1]) == ["Meet them all: Gold", "Mind the gap: Gold"]
}

test "following Suggest on the page wins all twelve stars, and no ribbon" {
  set_time_limit(3m)
  tab = open_puzzle("Meet them all")
  for i in 0..12 {
    follow_suggestions(tab)
    if i < 11 { tab.click("Next puzzle") }
  }

  expect stars_after_reload(tab) == puzzles.map(puzzle => "{puzzle.title}: Silver")
  expect tab.stored(:unsent, "ribbons") is none
}
