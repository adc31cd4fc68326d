import test_tabs { BrowserTab, css, open_blank_tab, open_tab, wait }
import ./clerk
import ./helpers { choose, color_at, counts, meetings, open_crowd, open_paused }

with test_tabs

test "each motion brings its own crowd to the square" {
  tab = open_tab("/")
  expect tab.name_of(css("#crowd")) == "9 creatures in the square"
  choose(tab, :majority)
  expect tab.name_of(css("#crowd")) == "10 creatures in the square"
}

// Positions are in the picture's own units, of which it's 800 wide.
fn paint_at(tab: BrowserTab, x: F64, y: F64) -> Text {
  scale = tab.bounding_box(css("#crowd")).width / 800.0
  color_at(tab, "#crowd", x * scale, y * scale)
}

test "changing a rule starts the same crowd over" {
  tab = open_paused(:rumor, [])
  tab.click("More horned")
  tab.click("Skip 100 meetings")
  tab.click("Add a rule")
  expect meetings(tab) == "0 meetings" and counts(tab) == ["2 horned", "8 plain"]
}

test "each creature is painted with its own body" {
  set_time_limit(2m)

  // The horned one stands on the left, and the plain one on the right.
  tab = open_crowd(:rumor, clerk.draft(:rumor), 1, 1, pace: 1)
  wait(1s)
  expect (paint_at(tab, 125.0, 210.0), paint_at(tab, 675.0, 210.0)) == ("#b57d1f", "#6c5fb5")
  tab.click("Skip 100 meetings")
  wait(1s)
  expect (paint_at(tab, 125.0, 210.0), paint_at(tab, 675.0, 210.0)) == ("#b57d1f", "#c5bbff")
  expect paint_at(tab, 696.0, 180.0) == "#d3f2ff" and paint_at(tab, 104.0, 180.0) != "#d3f2ff"
}

test "the square starts paused for someone who prefers less motion" {
  tab = open_blank_tab()
  tab.set_reduced_motion(true)
  tab.visit("/")
  expect tab.is_visible("Play")
}
