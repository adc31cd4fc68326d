import random
import test_tabs { BrowserTab, becomes_true, css, wait }
import ./clerk
import ./helpers {
  color_at, legend, meetings, mood, open_crowd, open_paused, press_bodies, store_rules, text_of,
  uses,
}
import ./rules { Role, Rule }
import ./sample_rules { fidget, wag }
import ./slow_model { drawn_rules }

with test_tabs

fn skip_to_the_end(tab: BrowserTab) {
  for _ in 0..8 { tab.click("Skip 100 meetings") }
}

// The chart's colors from top to bottom, for a crowd of nine, this far across it.
fn bands(tab: BrowserTab, across: F64) -> List<Text> {
  box = tab.bounding_box(css("#chart"))
  List.filled_by(
    9,
    row => color_at(tab, "#chart", box.width * across, box.height * (F64(row) + 0.5) / 9.0),
  )
}

test "the chart, its legend and the tally follow the draft to its stall" {
  tab = open_paused(:rumor, clerk.draft(:rumor))
  expect mood(tab) == "Debating." and tab.texts(css(".tally")) == ["0 of 9 winged"]
  expect legend(tab) == ["1 horned", "8 plain"]
  expect bands(tab, 0.04).join("") == "#b57d1f" + "#6c5fb5".repeat(8)

  skip_to_the_end(tab)
  expect mood(tab) == "Stalled." and tab.texts(css(".tally")) == ["8 of 9 winged"]
  expect legend(tab) == ["8 winged", "1 horned"]
  expect bands(tab, 0.95).join("") == "#c5bbff".repeat(8) + "#b57d1f"
}

test "a new chart has room for meetings 0 to 11, and its axis says so" {
  tab = open_paused(:rumor, [])
  expect tab.texts(css(".axis span")) == ["meeting 0", "pale bands are winged", "11"]
}

test "the bands end where the axis puts the latest meeting, from the first to the hundreds" {
  set_time_limit(3m)

  // Every meeting changes someone, so the chart never stops, and comes to forget its start.
  tab = open_paused(:rumor, wag)
  tab.click("10×")
  width = tab.bounding_box(css("#chart")).width
  var held = 0
  for count in List.filled(13, 1) + [100, 100, 100] {
    tab.click(if count == 1 { "One meeting" } else { "Skip 100 meetings" })
    wait(600ms)
    held += count
    ends = tab.texts(css(".axis span")).filter_map(text => text.replace("meeting ", "").to_int())
    column = width / F64(ends[1] + 1 - ends[0])
    latest = column * (F64(held - ends[0]) + 0.5)
    expect tab.color_at(css("#chart"), latest, 20.0).a == 255
    expect held == ends[1] or tab.color_at(css("#chart"), latest + column, 20.0).a == 0
  }
}

test "an agreement is right or wrong by the starting counts" {
  set_time_limit(2m)
  tab = open_paused(:seconder, clerk.solution(:rumor))
  skip_to_the_end(tab)
  expect mood(tab) == "Agreed, and right."
  tab.click("Fewer horned")
  tab.click("Fewer horned")
  skip_to_the_end(tab)
  expect mood(tab) == "Agreed, but wrong."
}

test "a crowd that can't stop is called restless, and its chart runs on" {
  tab = open_paused(:rumor, [Rule(Role(grows: [:wing]), Role(sheds: [:wing]))])
  tab.click("Skip 100 meetings")
  expect mood(tab) == "Restless."
  expect tab.texts(css(".axis span")) == ["meeting 0", "pale bands are winged", "100"]
}

test "a restless crowd with hundreds of futures is called restless" {
  set_time_limit(2m)

  // This crowd starts with 6,876 censuses ahead of it, and goes on wandering among 914.
  tab = open_paused(:majority, drawn_rules(912))
  skip_to_the_end(tab)
  expect becomes_true(2s, () => mood(tab) == "Restless.")

  tab.click("10×")
  tab.click("Play")
  always(() => mood(tab) == "Restless.", () => wait(2s))
}

const all_rise = Rule(Role(lacks: [:wing], grows: [:wing]), Role())
const horns_rise = Rule(Role(has: [:horn], lacks: [:wing], grows: [:wing]), Role())
const horns_sit = Rule(Role(has: [:horn, :hoof, :tail, :wing], sheds: [:wing]), Role())

test "the chart names each kind of ending in a crowd with thousands of futures, as its rules change" {
  set_time_limit(3m)
  tab = open_paused(:seconder, fidget)
  expect becomes_true(2s, () => mood(tab) == "Agreed, but wrong.")

  stories: List<(List<Rule>, Text)> = [
    ([all_rise], "Agreed, and right."),
    ([horns_rise], "Stalled."),
    ([horns_rise, horns_sit], "Restless."),
  ]
  for (voting, heading) in stories {
    store_rules(tab, :seconder, voting + fidget)
    wait(1s)
    expect mood(tab) == if heading == "Restless." { heading } else { "Debating." }
    tab.click("Skip 100 meetings")
    expect mood(tab) == heading
  }
}

test "the chart follows as many futures as the trial does, and says so when there are more" {
  set_time_limit(5m)
  tab = open_paused(:seconder, fidget)

  // These crowds have nearly 400 censuses, nearly 700 and nearly 19,800.
  for _ in 0..3 { tab.click("Fewer plain") }
  expect legend(tab) == ["3 horned", "3 plain"]
  expect mood(tab) == "Agreed, but wrong."
  tab.click("More plain")
  expect becomes_true(2s, () => mood(tab) == "Agreed, but wrong.")
  for _ in 0..4 { tab.click("More plain") }
  for _ in 0..4 { tab.click("More horned") }
  expect legend(tab) == ["7 horned", "8 plain"]
  expect becomes_true(2s, () => mood(tab) == "Agreed, but wrong.")

  tab.click("More horned")
  expect becomes_true(2s, () => mood(tab) == "Hard to tell.")
}

test "two creatures can be introduced by the keyboard" {
  set_time_limit(2m)
  tab = open_paused(:rumor, clerk.draft(:rumor))
  tab.press_in("1 horned", "enter")
  tab.press_in("8 plain", "enter")
  wait(4s)
  expect legend(tab) == ["1 winged", "1 horned", "7 plain"]
}

test "the keyboard can arrange any meeting, in either order, but none of a creature with itself" {
  set_time_limit(2m)

  // The first grows a tail and the second a wing, which shows who took which part.
  tab = open_paused(:veto, [Rule(Role(grows: [:tail]), Role(grows: [:wing]))])
  (first, second) = (each("horned", "hoofed"), each("horned", "hoofed"))
  for name in [first, second] { tab.press_in(css(".legend button", showing: name), "space") }
  wait(4s)
  if first == "hoofed" and second == "hoofed" {
    expect legend(tab) == ["1 hoofed", "9 horned"]
  } else {
    expect legend(tab)[..2] == ["1 {second}, winged", "1 {first}, tailed"]
  }

  expect tab.is_visible("Press two creatures to introduce them.")
}

fn pressed(tab: BrowserTab) -> Text { text_of(tab, ".legend [aria-pressed=true]") }

test "a second introduction is of the bodies pressed, however soon it follows the first" {
  set_time_limit(2m)
  tab = open_crowd(:majority, clerk.solution(:division), 2, 2, pace: 1)
  press_bodies(tab, ["horned", "hoofed", "horned"])
  expect meetings(tab) == "0 meetings" and pressed(tab) == "2 horned"
  if each(false, true) {
    wait(4s)
    expect meetings(tab) == "1 meeting" and pressed(tab) == "1 horned"
  }

  press_bodies(tab, ["hoofed"])
  wait(6s)
  expect legend(tab) == ["4 plain"] and meetings(tab) == "2 meetings"
  expect uses(tab) == ["used 2 times", "used 0 times", "used 0 times"]
  expect mood(tab) == "Agreed, and right."
}

test "an introduction is dropped once nobody has one of its bodies" {
  set_time_limit(2m)
  tab = open_crowd(:majority, clerk.solution(:division), 1, 2, pace: 1)
  press_bodies(tab, ["horned", "hoofed", "horned", "hoofed"])
  wait(6s)
  expect legend(tab) == ["1 hoofed", "2 plain"]
  expect meetings(tab) == "1 meeting" and not tab.is_visible("Two are on their way…")
  expect uses(tab) == ["used 1 time", "used 0 times", "used 0 times"]
}

test "a pressed body type is let go once nobody has it" {
  set_time_limit(2m)
  tab = open_crowd(:rumor, clerk.solution(:rumor), 1, 1)
  press_bodies(tab, ["horned"])
  tab.click("One meeting")
  wait(1s)
  expect meetings(tab) == "1 meeting" and pressed(tab) == ""
  press_bodies(tab, ["winged"])
  wait(1s)
  expect meetings(tab) == "1 meeting" and pressed(tab) == "1 winged"
}

// The square itself checks each meeting, and the pick, against the bodies that were pressed.
test "no hurried presses bring other bodies, through play, pauses, steps and skips" {
  set_time_limit(3m)
  var rng = random.new(each(0..3))

  // Every meeting changes someone, so a body that's pressed is soon gone.
  tab = open_crowd(:rumor, fidget, 2, 2)
  tab.click("3×")
  for _ in 0..20 {
    for _ in 0..1 + rng.below(5) {
      tab.click(css(".legend li:nth-child({1 + rng.below(legend(tab).size)}) button"))
    }

    match rng.below(5) {
      0 => tab.click(if tab.is_visible("Play") { "Play" } else { "Pause" })
      1 => tab.click("One meeting")
      2 => tab.click("Skip 100 meetings")
      else => {}
    }

    wait(200ms * rng.below(4))
  }

  // Each introduction is held or dropped in the end.
  if tab.is_visible("Pause") { tab.click("Pause") }
  for at in [1, 2, 1, 2, 1, 2] { tab.click(css(".legend li:nth-child({at}) button")) }
  expect tab.is_visible("Two are on their way…")
  expect becomes_true(10s, () => not tab.is_visible("Two are on their way…"))
}

test "an introduction keeps its bodies while the square plays, and through a pause or a skip" {
  set_time_limit(3m)
  tab = open_crowd(:majority, clerk.solution(:division), 2, 2, pace: 1)
  press_bodies(tab, ["horned", "hoofed", "horned", "hoofed"])
  for button in each<List<Text>>(["Play"], ["Play", "Pause", "Play"], ["Skip 100 meetings"]) {
    tab.click(button)
  }

  expect becomes_true(8s, () => mood(tab) == "Agreed, and right.")
  expect text_of(tab, ".lines .heading") == "The start | Meeting 1 Rule 1 | Meeting 2 Rule 1"
}
