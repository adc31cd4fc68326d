import test_tabs { css, open_tab, role }
import ./helpers { sentences }

with test_tabs

test "each tab opens its motion" {
  tab = open_tab("/")
  expect tab.texts(css(".order-paper em")) == ["at least one came horned"]
  expect tab.texts(css(".sentence"))
    == ["When one with a horn meets anyone, the second grows a wing."]
  tab.click(css("[role=tab]:nth-child(7)"))
  expect tab.texts(css(".order-paper h2"))
    == ["Make everyone grow a wing exactly when the horned outnumber the hoofed."]
}

test "the shortcuts work, but not behind the help" {
  tab = open_tab("/")
  tab.click("Delete rule 1")
  tab.click("How to play")
  expect tab.is_visible(role(:dialog))
  tab.press("ctrl+z")
  tab.press("escape")
  expect not tab.is_visible(role(:dialog)) and sentences(tab).is_empty()
  tab.press("ctrl+z")
  tab.press("p")
  tab.press("t")
  expect sentences(tab).size == 1 and tab.is_visible("Play") and tab.is_visible("In session…")
}
