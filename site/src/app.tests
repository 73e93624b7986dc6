import test_tabs { css, open_tab, wait }
import ./steps { bars, ring }

with test_tabs

test "the page opens on three horses in the ring" {
  expect ring(open_tab("/")) == "In the ring: Apple in Hearts, Biscuit in Stars, Clover in Leopard"
}

test "the page plays both roles, a move at a time, until seven patterns are open" {
  tab = open_tab("/")
  tab.click("Watch the page play itself")
  wait(1s)
  expect bars(tab) == ["Apple, 2 to 3, unpainted"]
  wait(500ms)
  expect bars(tab) == ["Apple, 2 to 3, Dapple"] and ring(tab) == "In the ring: Apple in Dapple"
  expect tab.count(css(".pot.sealed")) == 6
  wait(50s)
  expect tab.count(css(".pot.sealed")) == 0
}
