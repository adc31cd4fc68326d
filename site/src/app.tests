import test_tabs { css, open_tab }

with test_tabs

test "each tab opens its motion" {
  tab = open_tab("/")
  expect tab.texts(css(".order-paper em")) == ["at least one came horned"]
  expect tab.texts(css(".sentence"))
    == ["When one with a horn meets anyone, the second grows a wing."]
  tab.click(css("[role=tab]:nth-child(7)"))
  expect tab.texts(css(".order-paper h2"))
    == ["Make everyone grow a wing exactly when the horned outnumber the hoofed."]
}
