// Meetings that the player asks for, by pressing creatures in the square or their body types.
import random
import test_tabs { BrowserTab, becomes_true, css, wait }
import ./clerk
import ./helpers { legend, meetings, mood, open_crowd, open_paused, press_bodies, text_of, uses }
import ./minutes_helpers { open_tie }
import ./rules { Role, Rule }
import ./sample_rules { fidget, wag }

with test_tabs

// The horned one stands at x = 125, and the plain one at x = 675.
fn open_with_two() -> BrowserTab { open_crowd(:rumor, clerk.draft(:rumor), 1, 1, pace: 1) }

// Positions are in the picture's own units, of which it's 800 wide.
fn press_at(tab: BrowserTab, x: F64, y: F64) {
  scale = tab.bounding_box(css("#crowd")).width / 800.0
  tab.point_at(css("#crowd"), x * scale, y * scale)
  tab.pointer_down()
  tab.pointer_up()
}

fn pressed(tab: BrowserTab) -> Text { text_of(tab, ".legend [aria-pressed=true]") }

test "pressing two creatures introduces them, but pressing one twice or the ground doesn't" {
  set_time_limit(2m)
  tab = open_with_two()
  for x in [125.0, 125.0, 125.0, 400.0, 675.0] { press_at(tab, x, 200.0) }
  wait(4s)
  expect meetings(tab) == "0 meetings" and tab.is_visible("Now press the one that it should meet.")
  press_at(tab, 125.0, 200.0)
  wait(4s)
  expect meetings(tab) == "1 meeting"
}

test "a creature that's pressed in the square stays picked, and comes with the body that it has" {
  set_time_limit(2m)
  tab = open_with_two()
  press_at(tab, 675.0, 200.0)
  tab.click("Skip 100 meetings")
  expect tab.texts(css(".legend [aria-pressed=true]")) == ["1 winged"]
  press_bodies(tab, ["horned"])
  wait(4s)
  expect meetings(tab) == "101 meetings"
}

test "a new crowd forgets who was picked" {
  tab = open_with_two()
  press_at(tab, 675.0, 200.0)
  tab.click("More plain")
  expect tab.is_visible("Press two creatures to introduce them.")
}

test "a finger that scrolls the page from a creature doesn't pick it, but a tap does" {
  tab = open_with_two()
  scale = tab.bounding_box(css("#crowd")).width / 800.0
  tab.finger_down(css("#crowd"), 125.0 * scale, 200.0 * scale)
  tab.cancel_touch()
  expect tab.is_visible("Press two creatures to introduce them.")
  tab.finger_down(css("#crowd"), 125.0 * scale, 200.0 * scale)
  tab.finger_up()
  expect tab.is_visible("Now press the one that it should meet.")
}

test "a right click on a creature doesn't pick it, and nor does a drag that only ends there" {
  set_time_limit(2m)
  tab = open_with_two()
  scale = tab.bounding_box(css("#crowd")).width / 800.0
  is_drag = each(false, true)
  if is_drag {
    tab.hover(css(".order-paper h2"))
    tab.pointer_down()
  }

  tab.point_at(css("#crowd"), 125.0 * scale, 200.0 * scale)
  if is_drag { tab.pointer_up() } else { tab.right_click(css("#crowd")) }
  expect tab.is_visible("Press two creatures to introduce them.")
}

test "two creatures can be introduced by the keyboard" {
  set_time_limit(2m)
  tab = open_paused(:rumor, clerk.draft(:rumor))
  tab.press_in("1 horned", "enter")
  tab.press_in("8 plain", "enter")
  wait(4s)
  expect legend(tab) == ["1 winged", "1 horned", "7 plain"]
}

test "the keyboard can arrange any meeting, in either order, but none of a creature with itself" {
  set_time_limit(2m)

  // The first grows a tail and the second a wing, which shows who took which part.
  tab = open_paused(:veto, [Rule(Role(grows: [:tail]), Role(grows: [:wing]))])
  (first, second) = (each("horned", "hoofed"), each("horned", "hoofed"))
  for name in [first, second] { tab.press_in(css(".legend button", showing: name), "space") }
  wait(4s)
  if first == "hoofed" and second == "hoofed" {
    expect legend(tab) == ["1 hoofed", "9 horned"]
  } else {
    expect legend(tab)[..2] == ["1 {second}, winged", "1 {first}, tailed"]
  }

  expect tab.is_visible("Press two creatures to introduce them.")
}

test "a second introduction is of the bodies pressed, however soon it follows the first" {
  set_time_limit(2m)
  tab = open_tie(pace: 1)
  press_bodies(tab, ["horned", "hoofed", "horned"])
  expect meetings(tab) == "0 meetings" and pressed(tab) == "2 horned"
  if each(false, true) {
    wait(4s)
    expect meetings(tab) == "1 meeting" and pressed(tab) == "1 horned"
  }

  press_bodies(tab, ["hoofed"])
  wait(6s)
  expect legend(tab) == ["4 plain"] and meetings(tab) == "2 meetings"
  expect uses(tab) == ["used 2 times", "used 0 times", "used 0 times"]
  expect mood(tab) == "Agreed, and right."
}

test "an introduction is dropped once nobody has one of its bodies" {
  set_time_limit(2m)
  tab = open_crowd(:majority, clerk.solution(:division), 1, 2, pace: 1)
  press_bodies(tab, ["horned", "hoofed", "horned", "hoofed"])
  wait(6s)
  expect legend(tab) == ["1 hoofed", "2 plain"]
  expect meetings(tab) == "1 meeting" and not tab.is_visible("Two are on their way…")
  expect uses(tab) == ["used 1 time", "used 0 times", "used 0 times"]
}

test "a second introduction of two alike is dropped if just one is left to come" {
  set_time_limit(2m)
  tab = open_crowd(:odd, clerk.solution(:odd), 3, 1, pace: 1)
  press_bodies(tab, ["horned", "horned", "horned", "horned"])
  expect meetings(tab) == "0 meetings"
  wait(8s)
  expect legend(tab) == ["1 tailed", "1 horned", "2 plain"] and meetings(tab) == "1 meeting"
  expect pressed(tab) == "" and not tab.is_visible("Two are on their way…")
}

test "a second introduction of two alike is held if two others can stand in" {
  set_time_limit(2m)
  tab = open_crowd(:odd, clerk.solution(:odd), 4, 1, pace: 1)
  press_bodies(tab, ["horned", "horned", "horned", "horned"])
  expect meetings(tab) == "0 meetings"
  wait(8s)
  expect legend(tab) == ["2 tailed", "3 plain"] and meetings(tab) == "2 meetings"
  expect uses(tab) == ["used 2 times", "used 0 times", "used 0 times"]
}

test "a dropped introduction doesn't come back when its bodies do" {
  set_time_limit(2m)
  tab = open_crowd(:seconder, wag, 1, 1, pace: 1)
  press_bodies(tab, ["horned", "plain", "horned", "plain"])
  expect meetings(tab) == "0 meetings"
  wait(8s)
  expect legend(tab) == ["1 horned, tailed", "1 plain"] and meetings(tab) == "1 meeting"
  tab.click("One meeting")
  wait(8s)
  expect legend(tab) == ["1 horned", "1 plain"] and meetings(tab) == "2 meetings"
}

test "a pressed body type is let go once nobody has it" {
  set_time_limit(2m)
  tab = open_crowd(:rumor, clerk.solution(:rumor), 1, 1)
  press_bodies(tab, ["horned"])
  tab.click("One meeting")
  wait(1s)
  expect meetings(tab) == "1 meeting" and pressed(tab) == ""
  press_bodies(tab, ["winged"])
  wait(1s)
  expect meetings(tab) == "1 meeting" and pressed(tab) == "1 winged"
}

test "an introduction keeps its bodies while the square plays, and through a pause or a skip" {
  set_time_limit(3m)
  tab = open_tie(pace: 1)
  press_bodies(tab, ["horned", "hoofed", "horned", "hoofed"])
  for button in each<List<Text>>(["Play"], ["Play", "Pause", "Play"], ["Skip 100 meetings"]) {
    tab.click(button)
  }

  expect becomes_true(8s, () => mood(tab) == "Agreed, and right.")
  expect text_of(tab, ".lines .heading") == "The start | Meeting 1 Rule 1 | Meeting 2 Rule 1"
}

// The square itself checks each meeting, and the pick, against the bodies that were pressed.
test "no hurried presses bring other bodies, through play, pauses, steps and skips" {
  set_time_limit(3m)
  var rng = random.new(each(0..3))

  // Every meeting changes someone, so a body that's pressed is soon gone.
  tab = open_crowd(:rumor, fidget, 2, 2)
  tab.click("3×")
  for _ in 0..20 {
    for _ in 0..1 + rng.below(5) {
      tab.click(css(".legend li:nth-child({1 + rng.below(legend(tab).size)}) button"))
    }

    match rng.below(5) {
      0 => tab.click(if tab.is_visible("Play") { "Play" } else { "Pause" })
      1 => tab.click("One meeting")
      2 => tab.click("Skip 100 meetings")
      else => {}
    }

    wait(200ms * rng.below(4))
  }

  // Each introduction is held or dropped in the end.
  if tab.is_visible("Pause") { tab.click("Pause") }
  for at in [1, 2, 1, 2, 1, 2] { tab.click(css(".legend li:nth-child({at}) button")) }
  expect tab.is_visible("Two are on their way…")
  expect becomes_true(10s, () => not tab.is_visible("Two are on their way…"))
}
