import test_tabs { BrowserTab, css, open_tab }
import ./helpers { choose }

with test_tabs

test "each motion brings its own crowd to the square" {
  tab = open_tab("/")
  expect tab.name_of(css("#crowd")) == "9 creatures in the square"
  choose(tab, :majority)
  expect tab.name_of(css("#crowd")) == "10 creatures in the square"
}
