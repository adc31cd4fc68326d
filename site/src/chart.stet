// Lays out a sitting's record as stacked bands, with the winged bodies on top.
import ./body { Body }
import ./futures { eventful_pairs }
import ./sitting { Entry, Sitting }

// The fewest meetings that the chart spans.
const shortest_span = 12

// The edges are fractions of the chart's size, from its bottom left corner.
pub data Block { body: Body, left: F64, right: F64, bottom: F64, top: F64 }

// Once nobody can change again, the chart stops, so that its story isn't squeezed into a corner.
pub fn last_meeting_shown(sitting: Sitting) -> Int {
  latest = sitting.record.last() else panic("a record begins with the opening census")
  if not eventful_pairs(latest.census, sitting.rules).is_empty() { return sitting.meetings }
  margin = max(shortest_span, (latest.meeting - sitting.record[0].meeting) / 3)
  min(sitting.meetings, latest.meeting + margin)
}

// A new chart leaves room for meetings that haven't been held yet.
pub fn meeting_at_right_edge(record: [Entry], last_meeting: Int) -> Int {
  max(last_meeting, record[0].meeting + shortest_span - 1)
}

pub fn blocks(record: [Entry], last_meeting: Int) -> List<Block> {
  start = record[0].meeting
  span = F64(meeting_at_right_edge(record, last_meeting) + 1 - start)
  var laid = List<Block>()
  for at, entry in record {
    end = record.get(at + 1)?.meeting else (last_meeting + 1)
    (left, right) = (F64(entry.meeting - start) / span, F64(end - start) / span)
    size = F64(entry.census.size)
    var below = 0
    for body in entry.census.bodies() {
      bottom = F64(below) / size
      below += entry.census.count(body)
      laid.push(Block { body, left, right, bottom, top: F64(below) / size })
    }
  }

  laid
}
