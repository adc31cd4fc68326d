import test_tabs { BrowserTab, css, open_blank_tab, open_tab, wait }
import ./clerk
import ./helpers {
  choose, color_at, counts, legend, meetings, open_crowd, open_paused, press_bodies, right_answer,
  uses,
}
import ./rules { Role, Rule }

with test_tabs

test "each motion brings its own crowd to the square" {
  tab = open_tab("/")
  expect tab.name_of(css("#crowd")) == "9 creatures in the square"
  choose(tab, :majority)
  expect tab.name_of(css("#crowd")) == "10 creatures in the square"
}

// Positions are in the picture's own units, of which it's 800 wide.
fn press_at(tab: BrowserTab, x: F64, y: F64) {
  scale = tab.bounding_box(css("#crowd")).width / 800.0
  tab.point_at(css("#crowd"), x * scale, y * scale)
  tab.pointer_down()
  tab.pointer_up()
}

fn paint_at(tab: BrowserTab, x: F64, y: F64) -> Text {
  scale = tab.bounding_box(css("#crowd")).width / 800.0
  color_at(tab, "#crowd", x * scale, y * scale)
}

// The horned one stands at x = 125, and the plain one at x = 675.
fn open_with_two() -> BrowserTab { open_crowd(:rumor, clerk.draft(:rumor), 1, 1, pace: 1) }

test "the right answer follows who came, and not the limbs that are left" {
  tab = open_paused(:seconder, [Rule(Role(sheds: [:horn]), Role(sheds: [:horn]))])
  tab.click("Skip 100 meetings")
  expect counts(tab) == ["3 horned", "6 plain"]
  expect right_answer(tab) == "all wings"
  tab.click("Fewer horned")
  tab.click("Fewer horned")
  expect right_answer(tab) == "no wings"
  expect legend(tab) == ["7 plain"] and meetings(tab) == "98 meetings"
}

test "time can be paused, stepped, skipped and played" {
  set_time_limit(2m)
  tab = open_paused(:rumor, [Rule(Role(has: [:tail]), Role()), Rule {}])
  wait(3s)
  expect meetings(tab) == "0 meetings"
  tab.click("One meeting")
  tab.click("One meeting")
  wait(6s)
  expect meetings(tab) == "2 meetings"
  tab.click("Skip 100 meetings")
  expect meetings(tab) == "102 meetings"
  expect uses(tab) == ["used 0 times", "used 102 times"]
  tab.click("Play")
  wait(3s)
  expect meetings(tab) != "102 meetings"
}

test "changing a rule starts the same crowd over" {
  tab = open_paused(:rumor, [])
  tab.click("More horned")
  tab.click("Skip 100 meetings")
  tab.click("Add a rule")
  expect meetings(tab) == "0 meetings" and counts(tab) == ["2 horned", "8 plain"]
}

test "each creature is painted with its own body" {
  set_time_limit(2m)
  tab = open_with_two()
  wait(1s)
  expect (paint_at(tab, 125.0, 210.0), paint_at(tab, 675.0, 210.0)) == ("#b57d1f", "#6c5fb5")
  tab.click("Skip 100 meetings")
  wait(1s)
  expect (paint_at(tab, 125.0, 210.0), paint_at(tab, 675.0, 210.0)) == ("#b57d1f", "#c5bbff")
  expect paint_at(tab, 696.0, 180.0) == "#d3f2ff" and paint_at(tab, 104.0, 180.0) != "#d3f2ff"
}

test "pressing two creatures introduces them, but pressing one twice or the ground doesn't" {
  set_time_limit(2m)
  tab = open_with_two()
  for x in [125.0, 125.0, 125.0, 400.0, 675.0] { press_at(tab, x, 200.0) }
  wait(4s)
  expect meetings(tab) == "0 meetings" and tab.is_visible("Now press the one that it should meet.")
  press_at(tab, 125.0, 200.0)
  wait(4s)
  expect meetings(tab) == "1 meeting"
}

test "a creature that's pressed in the square stays picked, and comes with the body that it has" {
  set_time_limit(2m)
  tab = open_with_two()
  press_at(tab, 675.0, 200.0)
  tab.click("Skip 100 meetings")
  expect tab.texts(css(".legend [aria-pressed=true]")) == ["1 winged"]
  press_bodies(tab, ["horned"])
  wait(4s)
  expect meetings(tab) == "101 meetings"
}

test "a new crowd forgets who was picked" {
  tab = open_with_two()
  press_at(tab, 675.0, 200.0)
  tab.click("More plain")
  expect tab.is_visible("Press two creatures to introduce them.")
}

test "the square starts paused for someone who prefers less motion" {
  tab = open_blank_tab()
  tab.set_reduced_motion(true)
  tab.visit("/")
  expect tab.is_visible("Play")
}

test "a finger that scrolls the page from a creature doesn't pick it, but a tap does" {
  tab = open_with_two()
  scale = tab.bounding_box(css("#crowd")).width / 800.0
  tab.finger_down(css("#crowd"), 125.0 * scale, 200.0 * scale)
  tab.cancel_touch()
  expect tab.is_visible("Press two creatures to introduce them.")
  tab.finger_down(css("#crowd"), 125.0 * scale, 200.0 * scale)
  tab.finger_up()
  expect tab.is_visible("Now press the one that it should meet.")
}

test "a right click on a creature doesn't pick it, and nor does a drag that only ends there" {
  set_time_limit(2m)
  tab = open_with_two()
  scale = tab.bounding_box(css("#crowd")).width / 800.0
  is_drag = each(false, true)
  if is_drag {
    tab.hover(css(".order-paper h2"))
    tab.pointer_down()
  }

  tab.point_at(css("#crowd"), 125.0 * scale, 200.0 * scale)
  if is_drag { tab.pointer_up() } else { tab.right_click(css("#crowd")) }
  expect tab.is_visible("Press two creatures to introduce them.")
}

test "at ten times the speed, two creatures meet many times in three seconds" {
  set_time_limit(2m)

  // A meeting takes from 0.8 to about 2 seconds, with the walk.
  tab = open_with_two()
  tab.click("10×")
  tab.click("Play")
  wait(3s)
  expect meetings(tab).cut(' ').0.to_int() is some(14..=38)
}
