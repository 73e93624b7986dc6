import test_tabs { becomes_true, css, open_tab, wait }
import ./steps { bars, open_game, open_puzzle, prompt, ring, send }

with test_tabs

test "the page opens on three horses in the ring" {
  expect ring(open_tab("/")) == "In the ring: Apple in Hearts, Biscuit in Stars, Clover in Leopard"
}

test "the page plays both roles, a move at a time, until seven patterns are open" {
  set_time_limit(2m)
  tab = open_tab("/")
  tab.click("Watch the page play itself")
  wait(1s)
  expect bars(tab) == ["Apple, 2 to 3, unpainted"]
  wait(500ms)
  expect bars(tab) == ["Apple, 2 to 3, Dapple"] and ring(tab) == "In the ring: Apple in Dapple"
  expect tab.count(css(".pot.sealed")) == 6
  expect becomes_true(50s, () => tab.count(css(".pot.sealed")) == 0)
  expect prompt(tab)[0] == "The paintbox is empty! Pip used 7 patterns."
}

test "every screen fits a phone" {
  tab = open_tab("/")
  tab.resize(360, 740)
  expect not tab.overflows_horizontally(css("html"))
  tab.click("Two players, one screen")
  expect tab.bounding_box(css("h1")).y >= 0.0
  send(tab, 30, 36)
  tab.click("Moons")
  expect not tab.overflows_horizontally(css(".tent"))
  tab.click("End parade")
  expect not tab.overflows_horizontally(css(".tent"))
}

test "pressing things at random breaks nothing" {
  set_time_limit(2m)
  open_game("Play against Pip").run_random_steps(60)
}

test "pressing things at random in a puzzle breaks nothing" {
  set_time_limit(2m)
  open_puzzle(each("Over the wall", "Good neighbors")).run_random_steps(40)
}
