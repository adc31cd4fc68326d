// How page tests read the minutes, and a short story to fill them with.
import test_tabs { BrowserTab, css, wait }
import ./clerk
import ./helpers { introduce, open_crowd, text_of }

pub const in_reach = "The right answer is still in reach."
pub const hopeless = "These rules can never bring this crowd to the right answer."

pub fn standing(tab: BrowserTab) -> Text { text_of(tab, "#minutes [role=status]") }

// The lines that are drawn, or those of them that match `kind`.
pub fn titles(tab: BrowserTab, kind: Str = "li") -> List<Text> { tab.texts(css(".lines {kind} b")) }

pub fn titled(from: Int, to: Int) -> List<Text> {
  List.filled_by(to + 1 - from, at => "Meeting {from + at}")
}

pub fn marked(tab: BrowserTab) -> List<Text> { titles(tab, "li:has(.mark)") }

// Reads the list by scrolling from its end to its start.
pub fn every_title(tab: BrowserTab, kind: Str = "li") -> List<Text> {
  tab.scroll_by(css(".lines"), 0, 100_000)
  var seen = Set<Text>()
  for _ in 0..100 {
    wait(200ms)
    for title in titles(tab, kind).reversed() { seen.add(title) }
    if tab.count(css("#line-0")) == 1 { return seen.keys().reversed() }
    tab.scroll_by(css(".lines"), 0, -400)
  }

  panic("the list never came to its start")
}

pub fn is_in_sight(tab: BrowserTab, number: Int) -> Bool {
  (line, list) = (tab.bounding_box(css("#line-{number}")), tab.bounding_box(css(".lines")))
  list.y - 1.0 <= line.y <= list.y + list.height - line.height + 1.0
}

pub fn press_line(tab: BrowserTab, number: Int) { tab.click(css("#line-{number}")) }

// The rows under "Who could meet next".
pub fn next(tab: BrowserTab) -> List<Text> { tab.texts(css(".next button")) }

pub fn next_marks(tab: BrowserTab) -> Int { tab.count(css(".next .mark")) }

// The Division's rules can lose a tie, which The Majority has to get right.
pub fn open_tie(pace: Int = 10) -> BrowserTab {
  open_crowd(:majority, clerk.solution(:division), 2, 2, pace: pace)
}

// Holds four meetings. The first changes nobody, and the third loses the right answer.
pub fn stall_the_tie(tab: BrowserTab) {
  introduce(tab, "hoofed", "hoofed")
  introduce(tab, "horned", "hoofed")
  introduce(tab, "horned", "plain")
  introduce(tab, "horned, winged", "hoofed")
}
