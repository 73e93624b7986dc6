// The ribbons that are saved, beside those of an earlier version of the page and of other tabs.
import test_tabs { BrowserTab, css, open_tab }
import ./steps {
  best_against, open_game, open_pots, paint_the_rest, paint_topmost, send, send_four_pattern_trap,
  to_puzzles, two_player_parade, wait_for_ringmaster,
}

with test_tabs

test "a lesser ribbon doesn't replace a saved one, and a better one does" {
  (saved, kept) = each(("gold", "Gold"), ("bronze", "Silver"))
  tab = open_tab("/")
  tab.store(:local, "ribbons", "\{\"best\":\{\"carefree\":\"{saved}\",\"hasty\":\"bronze\"}}")
  tab.click("Play against Bertie")
  open_pots(tab, 4)
  paint_the_rest(tab)
  expect tab.is_visible("Silver ribbon!")
  tab.reload()
  expect ["Bertie", "Dot", "Madame Vex"].map(name => best_against(tab, name))
    == ["Your best: {kept}", "Your best: Bronze", none]
}

// A browser in which an earlier version of the page has saved a ribbon and a star.
fn earlier_profile() -> BrowserTab {
  tab = open_tab("/")
  tab.store(:local, "ribbons", `{"best":{"carefree":"silver"}}`, is_heard: false)
  tab.store(:unsent, "stars", `{"best":{"meet":"gold"}}`)
  tab
}

test "an earlier page's prizes are on show, even if nothing more can be saved" {
  tab = earlier_profile()
  tab.set_storage_full(each(false, true))
  tab.reload()
  expect best_against(tab, "Bertie") == "Your best: Silver"
  tab.click(to_puzzles)
  expect tab.attribute("Meet them all", "title") == "Your best: Gold"
}

test "an earlier page's silver outlasts a bronze, and gives way to a gold" {
  set_time_limit(2m)
  (opened, award, kept) = each((5, "Bronze", "Silver"), (0, "Gold", "Gold"))
  tab = earlier_profile()
  tab.reload()
  tab.click("Play against Bertie")
  loop {
    // Bertie's horses come at random, so the ribbon may take a few games.
    open_pots(tab, opened)
    paint_the_rest(tab)
    if tab.is_visible("{award} ribbon!") { break }
    tab.click("Play again")
  }

  tab.reload()
  expect best_against(tab, "Bertie") == "Your best: {kept}"
}

test "a ribbon that an earlier page wins in another tab joins the shelf, and spoils none there" {
  tab = open_tab("/")
  tab.store(:unsent, "ribbons", `{"best":{"grand":"gold","sly":"bronze"}}`)
  tab.store(:local, "ribbons", `{"best":{"grand":"bronze","sly":"silver","hasty":"bronze"}}`)

  // This is what a killed browser may do to that tab's save.
  tab.store(:local, "ribbons", none)
  tab.reload()
  expect ["The Great Trotter", "Madame Vex", "Dot", "Pip"].map(name => best_against(tab, name))
    == ["Your best: Gold", "Your best: Silver", "Your best: Bronze", none]
}

test "unreadable old ribbons do no harm, and taking some in awards nothing in mid-game" {
  tab = open_tab("/")
  tab.store(:unsent, "ribbons", `{"best":{"grand":"gold"}}`)
  tab.store(:local, "ribbons", "not json")
  tab.reload()
  expect best_against(tab, "The Great Trotter") == "Your best: Gold"
  tab.click("Play against Bertie")
  open_pots(tab, 1)
  expect tab.texts(css(".goals .held")) == ["Keep to 3"]
  tab.store(:local, "ribbons", `{"best":{"hasty":"bronze"}}`)
  tab.click("New game")
  tab.click("Leave")
  expect ["The Great Trotter", "Dot", "Bertie"].map(name => best_against(tab, name))
    == ["Your best: Gold", "Your best: Bronze", none]
}

test "an earlier page's ribbon that this tab didn't hear of is taken in when a game ends" {
  tab = two_player_parade([(0, 5, "Moons")])
  tab.store(:local, "ribbons", `{"best":{"hasty":"bronze"}}`, is_heard: false)
  tab.click("End parade")
  tab.click("New game")
  expect best_against(tab, "Dot") == "Your best: Bronze"
}

test "two tabs that finish together both keep their ribbons" {
  tabs = [open_game("Play against Bertie"), open_game("Play against Madame Vex")]
  for _ in 0..15 {
    wait_for_ringmaster()
    for tab in tabs { paint_topmost(tab) }
  }

  awards = tabs.map(tab => tab.texts(css(".award")).join("").replace(" ribbon!", ""))
  tabs[0].reload()
  expect ["Bertie", "Madame Vex"].map(name => best_against(tabs[0], name))
    == awards.map(award => some("Your best: {award}"))
}

test "a ribbon that's just been won is put back if another tab saves over it" {
  tab = open_game("Play against Dot")
  send_four_pattern_trap(tab)
  send(tab, 0, 7)
  tab.click("End parade")
  tab.store(:unsent, "ribbons", `{"best":{"grand":"gold"}}`)
  tab.reload()
  expect ["The Great Trotter", "Dot"].map(name => best_against(tab, name))
    == ["Your best: Gold", "Your best: Bronze"]
}
