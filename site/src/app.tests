import test_tabs { becomes_true, css, open_tab, wait }
import ./steps { bars, prompt, ring }

with test_tabs

test "the page opens on three horses in the ring" {
  expect ring(open_tab("/")) == "In the ring: Apple in Hearts, Biscuit in Stars, Clover in Leopard"
}

test "the page plays both roles, a move at a time, until seven patterns are open" {
  tab = open_tab("/")
  tab.click("Watch the page play itself")
  wait(1s)
  expect bars(tab) == ["Apple, 2 to 3, unpainted"]
  wait(500ms)
  expect bars(tab) == ["Apple, 2 to 3, Dapple"] and ring(tab) == "In the ring: Apple in Dapple"
  expect tab.count(css(".pot.sealed")) == 6
  expect becomes_true(50s, () => tab.count(css(".pot.sealed")) == 0)
  expect prompt(tab)[0] == "The paintbox is empty! Pip used 7 patterns."
}
