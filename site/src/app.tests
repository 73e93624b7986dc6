import test_tabs { css, open_tab }

test "the page opens on three horses in the ring" with test_tabs {
  tab = open_tab("/")
  expect tab.attribute(css(".ring"), "aria-label")
    == "In the ring: Apple in Hearts, Biscuit in Stars, Clover in Leopard"
}
