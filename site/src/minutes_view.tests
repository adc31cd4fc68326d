import test_tabs { BrowserTab, becomes_true, css, wait }
import ./clerk
import ./helpers {
  choose, color_at, counts, introduce, legend, meetings, mood, open_crowd, open_paused,
  press_bodies, report, right_answer, store_rules, text_of, try_every_crowd, uses,
}
import ./minutes_helpers {
  every_title, hopeless, in_reach, is_in_sight, marked, next, next_marks, open_tie, press_line,
  stall_the_tie, standing, titled, titles,
}
import ./motions { Motion }
import ./rules { Role, Rule }
import ./sample_rules { fidget, wag }

with test_tabs

// Only the lines near those in sight are drawn, but each is told how many there are.
fn line_count(tab: BrowserTab) -> Int? {
  tab.attribute(css(".lines li:has([aria-current=true])"), "aria-setsize")?.to_int()
}

fn scroll_to_line(tab: BrowserTab, number: Int) {
  for _ in 0..100 {
    if tab.count(css("#line-{number}")) == 1 { return }
    tab.scroll_by(css(".lines"), 0, -400)
    wait(200ms)
  }

  panic("the list has no such line")
}

// A creature is wider and taller than the gaps between these points.
fn picture(tab: BrowserTab) -> List<Text> {
  wait(400ms)
  List.filled_by(
    28 * 9,
    at => color_at(tab, "#crowd", F64(60 + 24 * (at % 28)), F64(100 + 24 * (at / 28))),
  )
}

test "a line gives its meeting's number, its rule, and both bodies before and after" {
  set_time_limit(2m)
  tab = open_tie()
  stall_the_tie(tab)
  expect tab.texts(css(".lines li")) == [
    "The start",
    "Meeting 2 Rule 1 horned to plain and hoofed to plain",
    "Meeting 3 Rule 2 Lost here horned to horned, winged and plain to winged",
    "Meeting 4 Rule 1 horned, winged to winged and hoofed to plain",
  ]
  limbs = [1, 2, 3, 4].map(
    at => ["horn", "hoof", "wing"]
      .filter(limb => {
        tab.count(css("#line-4 svg:nth-of-type({at}) [data-limb={limb}]")) == 1
      })
      .join(" ")
  )
  expect limbs == ["horn wing", "wing", "hoof", ""]
}

test "going back restores the crowd and its figures, and Forward brings back the same creatures" {
  set_time_limit(3m)
  tab = open_tie()
  stall_the_tie(tab)
  stall = picture(tab)
  expect mood(tab) == "Stalled." and tab.is_disabled("Forward")

  press_line(tab, 2)
  expect legend(tab) == ["1 hoofed", "1 horned", "2 plain"]
  expect meetings(tab) == "2 meetings" and mood(tab) == "Debating."
  expect uses(tab) == ["used 1 time", "used 0 times", "used 1 time"]
  expect titles(tab, ".later") == titled(3, 4)
    and titles(tab, "[aria-current=true]") == titled(2, 2)
  expect standing(tab) == in_reach and marked(tab) == titled(3, 3)
  expect picture(tab) != stall

  for _ in 0..2 { tab.click("Forward") }
  expect mood(tab) == "Stalled." and picture(tab) == stall
  for _ in 0..3 { tab.click("Back") }
  expect meetings(tab) == "0 meetings" and tab.is_disabled("Back")
}

test "going back pauses, and drops the meetings under way, a pick and the rest of a replay" {
  set_time_limit(2m)
  tab = open_paused(:rumor, clerk.draft(:rumor))
  try_every_crowd(tab)
  tab.click("1 horned and 8 plain: can stall")
  expect becomes_true(5s, () => titles(tab).size == 2)
  press_bodies(tab, ["horned", "plain", "plain"])
  press_line(tab, 0)
  wait(4s)
  expect tab.is_visible("Play") and tab.is_visible("Press two creatures to introduce them.")
  expect meetings(tab) == "0 meetings" and titles(tab, ".later") == titled(1, 1)
  expect report(tab)[0] == "Not passed"
}

test "the list follows the latest line, says what's left out, and takes the chart back with it" {
  set_time_limit(3m)
  tab = open_crowd(:rumor, wag, 1, 1)
  for _ in 0..2 { tab.click("Skip 100 meetings") }
  expect line_count(tab) == 201 and text_of(tab, ".left-out") == ""
  tab.click("Skip 100 meetings")
  expect line_count(tab) == 241 and is_in_sight(tab, 300)
  expect text_of(tab, ".left-out") == "60 earlier lines are left out."
  for _ in 0..6 { tab.click("Back") }
  expect meetings(tab) == "294 meetings" and is_in_sight(tab, 294)

  tab.press_in(css("#line-294"), "home")
  expect tab.is_focused(css("#line-0")) and titles(tab)[..4] == ["The start"] + titled(61, 63)
  press_line(tab, 61)
  expect text_of(tab, ".axis span") == "meeting 0 | pale bands are winged | 61"
  tab.click("Back")
  expect meetings(tab) == "0 meetings"

  // From the far end the current line isn't drawn, so Tab stops at the list itself.
  tab.scroll_by(css(".lines"), 0, 100_000)
  wait(400ms)
  expect is_in_sight(tab, 300)
  tab.press_in("Forward", "shift+tab")
  expect tab.is_focused(css(".lines"))
  tab.press("down")
  expect tab.is_focused(css("#line-61")) and is_in_sight(tab, 61)

  tab.click("Skip 100 meetings")
  expect line_count(tab) == 101 and text_of(tab, ".left-out") == ""
  expect is_in_sight(tab, 100)
}

test "a meeting after going back lists the last 240 lines of the story as it then stands" {
  set_time_limit(3m)
  (line, oldest, notice) = each((62, 1, ""), (280, 42, "41 earlier lines are left out."))
  tab = open_crowd(:seconder, wag, 1, 1)
  for _ in 0..3 { tab.click("Skip 100 meetings") }
  scroll_to_line(tab, line)
  press_line(tab, line)
  tab.click("One meeting")
  wait(1s)
  expect text_of(tab, ".left-out") == notice and is_in_sight(tab, line + 1)
  expect every_title(tab) == ["The start"] + titled(oldest, line + 1)

  // An odd number of meetings leaves one tail, and an even number none.
  press_line(tab, oldest)
  expect meetings(tab) == oldest.with_noun("meeting", "meetings")
  expect legend(tab).count(row => row.contains("tailed")) == oldest % 2
}

test "the one line that was left out comes back when the story is one line shorter" {
  set_time_limit(3m)
  tab = open_crowd(:seconder, wag, 1, 1)
  for _ in 0..2 { tab.click("Skip 100 meetings") }
  for _ in 0..41 { tab.click("One meeting") }
  expect becomes_true(20s, () => meetings(tab) == "241 meetings")
  expect text_of(tab, ".left-out") == "1 earlier line is left out."
  for button in ["Back", "Back", "One meeting"] { tab.click(button) }
  wait(1s)
  expect meetings(tab) == "240 meetings" and text_of(tab, ".left-out") == ""
  expect every_title(tab) == ["The start"] + titled(1, 240)
}

type Restart = button | count | rule | seat | motion | reload

test "whatever starts the square over clears the minutes" {
  set_time_limit(3m)
  tab = open_paused(:rumor, wag)
  for restart in Restart.all {
    tab.click("Skip 100 meetings")
    expect line_count(tab) is some(101..=241)
    match restart {
      :button => tab.click("Start over")
      :count => for button in ["Play", "More plain", "Pause"] { tab.click(button) }
      :rule => tab.click("Add a rule")
      :seat => tab.click("2 horned and 2 plain: not tried yet")
      :motion => for motion in [Motion.veto, :rumor] { choose(tab, motion) }
      :reload => tab.reload()
    }

    expect titles(tab) == ["The start"]
  }
}

test "the keyboard reaches every line, and Tab stops only at the current one" {
  set_time_limit(2m)
  tab = open_tie()
  stall_the_tie(tab)
  tab.press_in("Back", "shift+tab")
  expect tab.is_focused(css("#line-4")) and tab.count(css(".lines [tabindex='0']")) == 1
  for key in ["home", "down", "down", "up", "enter"] { tab.press(key) }
  expect meetings(tab) == "2 meetings" and tab.is_focused(css("#line-2"))
  tab.press_in("Forward", "space")
  expect meetings(tab) == "3 meetings"
}

test "the meeting that loses the answer is marked at once, while the chart still says Debating" {
  set_time_limit(2m)
  tab = open_tie()
  expect standing(tab) == in_reach
  introduce(tab, "hoofed", "hoofed")
  introduce(tab, "horned", "hoofed")
  expect standing(tab) == in_reach and marked(tab).is_empty()
  introduce(tab, "horned", "plain")
  expect standing(tab) == "The right answer was lost at meeting 3, by rule 2."
  expect marked(tab) == titled(3, 3) and mood(tab) == "Debating."

  // Only the sentence is announced.
  expect tab.count(css("#minutes :is([role=status], [role=log], [role=alert], [aria-live])")) == 1
  expect tab.count(css("[role=status] .lines")) == 0
}

test "a crowd of 24 is worked out while the square moves on, unless it has too many futures" {
  set_time_limit(5m)
  tab = open_crowd(:division, clerk.solution(:division), 12, 12)
  expect becomes_true(2s, () => standing(tab) == in_reach)
  expect next(tab).size == 3 and next_marks(tab) == 0

  landslide = open_crowd(:landslide, clerk.solution(:landslide), 12, 11)
  landslide.click("More hoofed")
  landslide.click("Skip 100 meetings")
  expect standing(landslide) == "Working out whether the right answer is in reach…"
  expect becomes_true(2s, () => standing(landslide) == "Too many futures to tell.")
  expect every_title(landslide).size > 10 and every_title(landslide, "li:has(.mark)").is_empty()
  expect next_marks(landslide) == 0
  press_line(landslide, 0)
  expect legend(landslide) == ["12 hoofed", "12 horned"]
  expect standing(landslide) == "Too many futures to tell."
}

test "the same crowd and rules are worked out afresh for a motion with another answer" {
  set_time_limit(2m)
  tab = open_crowd(:seconder, fidget, 1, 8)
  store_rules(tab, :lone_voice, fidget)
  expect becomes_true(2s, () => standing(tab) == in_reach)
  choose(tab, :lone_voice)
  expect counts(tab) == ["1 horned", "8 plain"] and standing(tab) != in_reach
  expect becomes_true(2s, () => standing(tab) == hopeless)
}

test "rules that passed get no mark, and going back leaves the pass, its stamp and Undo alone" {
  set_time_limit(3m)
  tab = open_crowd(:majority, [], 7, 5)
  tab.click(css(".order-paper summary"))
  tab.click("Replace my rules with the clerk's")
  try_every_crowd(tab)
  tab.click("Skip 100 meetings")
  expect becomes_true(2s, () => standing(tab) == in_reach)
  expect every_title(tab).size > 5 and every_title(tab, "li:has(.mark)").is_empty()
  expect not next(tab).is_empty() and next_marks(tab) == 0

  press_line(tab, 0)
  expect right_answer(tab) == "all wings" and report(tab)[0] == "Passed!"
  expect text_of(tab, ".stamp") == "Passed with 3 rules" and tab.is_disabled("Redo")
  tab.click("Undo")
  expect tab.count(css(".sentence")) == 0 and tab.is_disabled("Undo")
}

test "the minutes fit a phone, and new lines move no panel" {
  set_time_limit(3m)

  // The crowd keeps to two body types, so the chart's legend stays as it is.
  all_but_horn = Role(grows: [:hoof, :tail, :wing])
  flap = Role(has: [:wing], sheds: [:wing])
  tab = open_crowd(:rumor, [Rule(flap, flap), Rule(all_but_horn, all_but_horn)], 1, 1)
  for width in [320, 450, 1366] {
    tab.resize(width, 800)
    tab.click("Start over")
    panels = tab.bounding_boxes(css("main section"))
    for _ in 0..3 { tab.click("Skip 100 meetings") }
    expect tab.bounding_boxes(css("main section")) == panels and line_count(tab) == 241
    expect not tab.overflows_horizontally(css("html, .rows, .meeting, .steps"))
  }
}
