import test_tabs { BrowserTab, css, open_tab, wait }
import ./steps {
  open_game, open_pots, paint_the_rest, paint_topmost, prompt, send, tally, to_puzzles,
  wait_for_ringmaster,
}

with test_tabs

fn best_against(tab: BrowserTab, name: Str) -> Text? {
  tab.attribute("Play against {name}", "title")
}

test "forcing five patterns wins bronze, which is still there after a reload" {
  tab = open_game("Play against Dot")
  expect tab.texts(css(".goals li")) == ["Force 7", "Force 6", "Force 5"]
  for (enters, leaves) in [(0, 1), (2, 3), (4, 5), (6, 7), (0, 2), (5, 7), (1, 4), (3, 6)] {
    send(tab, enters, leaves)
  }

  expect tab.texts(css(".goals .held")) == []
  send(tab, 0, 7)
  expect tab.texts(css(".goals .held")) == ["Force 5"]
  tab.click("End parade")
  expect tab.is_visible("Bronze ribbon!")
  tab.reload()
  expect best_against(tab, "Dot") == "Your best: Bronze" and best_against(tab, "Pip") is none
}

test "lasting all 36 horses wins gold, and a worse game doesn't take it away" {
  set_time_limit(2m)
  tab = open_game("Play against The Great Trotter")
  paint_the_rest(tab)
  expect tally(tab) == ["36 of 36", "7", "3"] and tab.is_visible("Gold ribbon!")
  tab.click("Play again")
  open_pots(tab, 7)
  expect prompt(tab)[0] == "The paintbox is empty! You used 7 patterns."
  expect tab.count(css(".award")) == 0
  tab.click("New game")
  expect best_against(tab, "The Great Trotter") == "Your best: Gold"
}

test "a painter's ribbon goes by the patterns used, and slips as they're opened" {
  tab = open_game("Play against Bertie")
  var held = List<Text>()
  for key in ["1", "2", "3", "4", "5", "6"] {
    wait_for_ringmaster()
    tab.press(key)
    held.push(tab.texts(css(".goals .held")).join(""))
  }

  expect held == ["Keep to 3", "Keep to 3", "Keep to 3", "Keep to 4", "Keep to 5", ""]
  paint_the_rest(tab)
  expect prompt(tab)[0] == "That was the last horse. You used 6 patterns."
}

test "a lesser ribbon doesn't replace a saved one, and a better one does" {
  (saved, kept) = each(("gold", "Gold"), ("bronze", "Silver"))
  tab = open_tab("/")
  tab.store(:local, "ribbons", "\{\"best\":\{\"carefree\":\"{saved}\",\"hasty\":\"bronze\"}}")
  tab.click("Play against Bertie")
  open_pots(tab, 4)
  paint_the_rest(tab)
  expect tab.is_visible("Silver ribbon!")
  tab.reload()
  expect ["Bertie", "Dot", "Madame Vex"].map(name => best_against(tab, name))
    == ["Your best: {kept}", "Your best: Bronze", none]
}

// A browser in which an earlier version of the page has saved a ribbon and a star.
fn earlier_profile() -> BrowserTab {
  tab = open_tab("/")
  tab.store(:local, "ribbons", `{"best":{"carefree":"silver"}}`, is_heard: false)
  tab.store(:unsent, "stars", `{"best":{"meet":"gold"}}`)
  tab
}

test "an earlier page's prizes are on show, even if nothing more can be saved" {
  tab = earlier_profile()
  tab.set_storage_full(each(false, true))
  tab.reload()
  expect best_against(tab, "Bertie") == "Your best: Silver"
  tab.click(to_puzzles)
  expect tab.attribute("Meet them all", "title") == "Your best: Gold"
}

test "an earlier page's silver outlasts a bronze, and gives way to a gold" {
  set_time_limit(2m)
  (opened, award, kept) = each((5, "Bronze", "Silver"), (0, "Gold", "Gold"))
  tab = earlier_profile()
  tab.reload()
  tab.click("Play against Bertie")
  loop {
    // Bertie's horses come at random, so the ribbon may take a few games.
    open_pots(tab, opened)
    paint_the_rest(tab)
    if tab.is_visible("{award} ribbon!") { break }
    tab.click("Play again")
  }

  tab.reload()
  expect best_against(tab, "Bertie") == "Your best: {kept}"
}

test "a ribbon that an earlier page wins in another tab joins the shelf, and spoils none there" {
  tab = open_tab("/")
  tab.store(:unsent, "ribbons", `{"best":{"grand":"gold","sly":"bronze"}}`)
  tab.store(:local, "ribbons", `{"best":{"grand":"bronze","sly":"silver","hasty":"bronze"}}`)

  // This is what a killed browser may do to that tab's save.
  tab.store(:local, "ribbons", none)
  tab.reload()
  expect ["The Great Trotter", "Madame Vex", "Dot", "Pip"].map(name => best_against(tab, name))
    == ["Your best: Gold", "Your best: Silver", "Your best: Bronze", none]
}

test "a parade that's left unfinished wins nothing, however well it was going" {
  tab = open_game("Play against Bertie")
  wait_for_ringmaster()
  tab.press("1")
  expect tab.texts(css(".goals .held")) == ["Keep to 3"]
  tab.click("New game")
  tab.click("Leave")
  wait(30s)
  expect best_against(tab, "Bertie") is none and tab.stored(:unsent, "ribbons") is none
}

test "two tabs that finish together both keep their ribbons" {
  tabs = [open_game("Play against Bertie"), open_game("Play against Madame Vex")]
  for _ in 0..15 {
    wait_for_ringmaster()
    for tab in tabs { paint_topmost(tab) }
  }

  awards = tabs.map(tab => tab.texts(css(".award")).join("").replace(" ribbon!", ""))
  tabs[0].reload()
  expect ["Bertie", "Madame Vex"].map(name => best_against(tabs[0], name))
    == awards.map(award => some("Your best: {award}"))
}

test "there are no ribbons for two players" {
  expect open_game("Two players, one screen").count(css(".goals")) == 0
}

test "each ringmaster has goals of their own" {
  expect open_game("Play against Madame Vex").texts(css(".goals li"))
    == ["Keep to 4", "Keep to 5", "Keep to 6"]
  expect open_game("Play against The Great Trotter").texts(css(".goals li"))
    == ["36 horses", "28 horses", "20 horses"]
}
