// A line of the minutes, and how a meeting comes to be written as one.
import ./meeting { Meeting }
import ./reach { Foresight }
import ./sitting { Sitting }
import ./story { Note }

// A meeting that changed someone, and the whole sitting as it was just afterward. The first line is
// the start, which has no meeting.
pub data Line { meeting: Meeting?, sitting: Sitting }

// The meeting's number, as the square counts it.
pub fn Line.number(self) -> Int { @sitting.meetings }

// How many lines come before this one, including any that are left out.
pub fn Line.ordinal(self) -> Int { @sitting.changes }

pub fn Line.is_start(self) -> Bool { @meeting is none }

pub spec fn Line.has_mark(self, foresight: Foresight) -> Bool {
  @meeting is some(meeting) and foresight.is_lost_by(meeting)
}

pub fn Line.is_marked(self, foresight: Foresight) -> Bool {
  claim result == @has_mark(foresight)

  @meeting is some(meeting) and foresight.marks(meeting)
}

// Holds a meeting, and returns its line if it has one. A line has a copy of the whole sitting, so
// it's only made if it's wanted, by its ordinal and its meeting.
pub fn take_down(edit sitting: Sitting, note: Note, is_wanted: fn(Int, Meeting) -> Bool) -> Line? {
  couple = note.couple
  if not note.is_line {
    sitting.meet(couple)
    return none
  }

  crowd = sitting.crowd
  meeting = Meeting(sitting.rules, crowd.census(), crowd.pair(couple.first, couple.second))
  sitting.meet(couple)
  if is_wanted(sitting.changes, meeting) { Line { meeting, sitting } } else { none }
}

// Holds these meetings in turn, and returns the lines that are wanted.
pub fn write_up(
  edit sitting: Sitting,
  notes: [Note],
  is_wanted: fn(Int, Meeting) -> Bool,
) -> List<Line> {
  claim is_same_case(sitting, old sitting) and sitting.meetings == old sitting.meetings + notes.size
  claim are_in_order(result)
  claim every line in result {
    is_true(line)
      and is_same_case(line.sitting, sitting)
      and old sitting.meetings < line.number() <= sitting.meetings
      and line.meeting is some(meeting)
      and is_wanted(line.ordinal(), meeting)
  }

  var lines = List<Line>()
  for note in notes {
    if take_down(edit sitting, note, is_wanted) is some(line) { lines.push(line) }
  }

  lines
}

// Adds a line where it belongs, unless it's there already.
pub fn put_back(edit lines: List<Line>, take line: Line) {
  proved require are_in_order(lines)
  claim are_in_order(lines)
  claim every other in old lines { lines.has(other) }
  claim every other in lines {
    (old lines).has(other) or (other == line and is_missing(line, old lines))
  }

  at = lines.find_where(other => other.number() >= line.number()) else lines.size
  if lines.get(at)?.number() != line.number() { lines.insert(at, line) }
}

pub spec fn is_true(line: Line) -> Bool {
  match line.meeting {
    some(meeting) => meeting.after == line.sitting.crowd.census()
    none => line.sitting.crowd.bodies == line.sitting.crowd.at_start
  }
}

pub spec fn is_same_case(one: Sitting, other: Sitting) -> Bool {
  one.motion == other.motion and one.turnout == other.turnout and one.rules == other.rules
}

pub spec fn are_in_order(lines: [Line]) -> Bool {
  every later in 0..lines.size {
    every earlier in 0..later { lines[earlier].number() < lines[later].number() }
  }
}

pub spec fn is_missing(line: Line, lines: [Line]) -> Bool {
  every other in lines { other.number() != line.number() }
}
