// A line of the minutes.
import ./meeting { Meeting }
import ./reach { Foresight }
import ./sitting { Sitting }

// A meeting that changed someone, and the whole sitting as it was just afterward. The first line is
// the start, which has no meeting.
pub data Line { meeting: Meeting?, sitting: Sitting }

// The meeting's number, as the square counts it.
pub fn Line.number(self) -> Int { @sitting.meetings }

// How many lines come before this one, including any that are left out.
pub fn Line.ordinal(self) -> Int { @sitting.changes }

pub fn Line.is_start(self) -> Bool { @meeting is none }

pub spec fn Line.has_mark(self, foresight: Foresight) -> Bool {
  @meeting is some(meeting) and foresight.is_lost_by(meeting)
}

pub fn Line.is_marked(self, foresight: Foresight) -> Bool {
  claim result == @has_mark(foresight)

  @meeting is some(meeting) and foresight.marks(meeting)
}

pub spec fn is_true(line: Line) -> Bool {
  match line.meeting {
    some(meeting) => meeting.after == line.sitting.crowd.census()
    none => line.sitting.crowd.bodies == line.sitting.crowd.at_start
  }
}

pub spec fn is_same_case(one: Sitting, other: Sitting) -> Bool {
  one.motion == other.motion and one.turnout == other.turnout and one.rules == other.rules
}

pub spec fn are_in_order(lines: [Line]) -> Bool {
  every later in 0..lines.size {
    every earlier in 0..later { lines[earlier].number() < lines[later].number() }
  }
}

pub spec fn is_missing(line: Line, lines: [Line]) -> Bool {
  every other in lines { other.number() != line.number() }
}
