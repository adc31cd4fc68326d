import test_tabs { BrowserTab, becomes_true, css, wait }
import ./clerk
import ./helpers { color_at, legend, mood, open_paused, store_rules }
import ./rules { Role, Rule }
import ./sample_rules { fidget, wag }
import ./slow_model { drawn_rules }

with test_tabs

fn skip_to_the_end(tab: BrowserTab) {
  for _ in 0..8 { tab.click("Skip 100 meetings") }
}

// The chart's colors from top to bottom, for a crowd of nine, this far across it.
fn bands(tab: BrowserTab, across: F64) -> List<Text> {
  box = tab.bounding_box(css("#chart"))
  List.filled_by(
    9,
    row => color_at(tab, "#chart", box.width * across, box.height * (F64(row) + 0.5) / 9.0),
  )
}

test "the chart, its legend and the tally follow the draft to its stall" {
  tab = open_paused(:rumor, clerk.draft(:rumor))
  expect mood(tab) == "Debating." and tab.texts(css(".tally")) == ["0 of 9 winged"]
  expect legend(tab) == ["1 horned", "8 plain"]
  expect bands(tab, 0.04).join("") == "#b57d1f" + "#6c5fb5".repeat(8)

  skip_to_the_end(tab)
  expect mood(tab) == "Stalled." and tab.texts(css(".tally")) == ["8 of 9 winged"]
  expect legend(tab) == ["8 winged", "1 horned"]
  expect bands(tab, 0.95).join("") == "#c5bbff".repeat(8) + "#b57d1f"
}

test "a new chart has room for meetings 0 to 11, and its axis says so" {
  tab = open_paused(:rumor, [])
  expect tab.texts(css(".axis span")) == ["meeting 0", "pale bands are winged", "11"]
}

test "the bands end where the axis puts the latest meeting, from the first to the hundreds" {
  set_time_limit(3m)

  // Every meeting changes someone, so the chart never stops, and comes to forget its start.
  tab = open_paused(:rumor, wag)
  tab.click("10×")
  width = tab.bounding_box(css("#chart")).width
  var held = 0
  for count in List.filled(13, 1) + [100, 100, 100] {
    tab.click(if count == 1 { "One meeting" } else { "Skip 100 meetings" })
    wait(600ms)
    held += count
    ends = tab.texts(css(".axis span")).filter_map(text => text.replace("meeting ", "").to_int())
    column = width / F64(ends[1] + 1 - ends[0])
    latest = column * (F64(held - ends[0]) + 0.5)
    expect tab.color_at(css("#chart"), latest, 20.0).a == 255
    expect held == ends[1] or tab.color_at(css("#chart"), latest + column, 20.0).a == 0
  }
}

test "an agreement is right or wrong by the starting counts" {
  set_time_limit(2m)
  tab = open_paused(:seconder, clerk.solution(:rumor))
  skip_to_the_end(tab)
  expect mood(tab) == "Agreed, and right."
  tab.click("Fewer horned")
  tab.click("Fewer horned")
  skip_to_the_end(tab)
  expect mood(tab) == "Agreed, but wrong."
}

test "a crowd that can't stop is called restless, and its chart runs on" {
  tab = open_paused(:rumor, [Rule(Role(grows: [:wing]), Role(sheds: [:wing]))])
  tab.click("Skip 100 meetings")
  expect mood(tab) == "Restless."
  expect tab.texts(css(".axis span")) == ["meeting 0", "pale bands are winged", "100"]
}

test "a restless crowd with hundreds of futures is called restless" {
  set_time_limit(2m)

  // This crowd starts with 6,876 censuses ahead of it, and goes on wandering among 914.
  tab = open_paused(:majority, drawn_rules(912))
  skip_to_the_end(tab)
  expect becomes_true(2s, () => mood(tab) == "Restless.")

  tab.click("10×")
  tab.click("Play")
  always(() => mood(tab) == "Restless.", () => wait(2s))
}

const all_rise = Rule(Role(lacks: [:wing], grows: [:wing]), Role())
const horns_rise = Rule(Role(has: [:horn], lacks: [:wing], grows: [:wing]), Role())
const horns_sit = Rule(Role(has: [:horn, :hoof, :tail, :wing], sheds: [:wing]), Role())

test "the chart names each kind of ending in a crowd with thousands of futures, as its rules change" {
  set_time_limit(3m)
  tab = open_paused(:seconder, fidget)
  expect becomes_true(2s, () => mood(tab) == "Agreed, but wrong.")

  stories: List<(List<Rule>, Text)> = [
    ([all_rise], "Agreed, and right."),
    ([horns_rise], "Stalled."),
    ([horns_rise, horns_sit], "Restless."),
  ]
  for (voting, heading) in stories {
    store_rules(tab, :seconder, voting + fidget)
    wait(1s)
    expect mood(tab) == if heading == "Restless." { heading } else { "Debating." }
    tab.click("Skip 100 meetings")
    expect mood(tab) == heading
  }
}

test "the chart follows as many futures as the trial does, and says so when there are more" {
  set_time_limit(5m)
  tab = open_paused(:seconder, fidget)

  // These crowds have nearly 400 censuses, nearly 700 and nearly 19,800.
  for _ in 0..3 { tab.click("Fewer plain") }
  expect legend(tab) == ["3 horned", "3 plain"]
  expect mood(tab) == "Agreed, but wrong."
  tab.click("More plain")
  expect becomes_true(2s, () => mood(tab) == "Agreed, but wrong.")
  for _ in 0..4 { tab.click("More plain") }
  for _ in 0..4 { tab.click("More horned") }
  expect legend(tab) == ["7 horned", "8 plain"]
  expect becomes_true(2s, () => mood(tab) == "Agreed, but wrong.")

  tab.click("More horned")
  expect becomes_true(2s, () => mood(tab) == "Hard to tell.")
}
