// A sitting, with the meetings that changed someone in it, to any of which it can go back.
import ./crowd { Couple }
import ./meeting { Meeting }
import ./sitting { Sitting }

pub const recent_lines = 240

pub data Line {
  // The start is line 0, and has no meeting. Lines that are left out still count.
  place: Int,
  meeting: Meeting?,
  // The whole sitting as it was just afterward.
  sitting: Sitting,
}

// The meeting's number, as the square counts it.
pub fn Line.number(self) -> Int { @sitting.meetings }

pub type Minutes {
  pub readonly sitting: Sitting,
  lines: List<Line>,
  // The lines up to this place are no longer recent.
  last_old_place: Int = 0,
}

pub fn Minutes.new(sitting: Sitting) -> Minutes {
  Minutes { sitting, lines: [Line { place: 0, meeting: none, sitting }] }
}

// The line that the crowd's bodies are from. Any after it were gone back on.
pub fn Minutes.current(self) -> Line {
  @lines.last_where(line => line.number() <= @sitting.meetings) else panic("the start always stays")
}

pub fn Minutes.has_later_lines(self) -> Bool { @lines.last()?.place != @current().place }

pub fn Minutes.listed(self) -> List<Line> { @lines }

pub fn Minutes.go_back_to(edit self, number: Int) {
  line = @lines.first_where(it => it.number() == number) else panic("no such line is kept")
  @sitting = line.sitting
}

// Any meeting strikes out the later lines, even one that changes nobody.
pub fn Minutes.hold(edit self, couple: Couple) {
  (place, held) = (@current().place, @sitting.meetings)
  @lines.retain(line => line.number() <= held)
  @last_old_place = min(@last_old_place, place)

  crowd = @sitting.crowd
  meeting = Meeting(@sitting.rules, crowd.census(), crowd.pair(couple.first, couple.second))
  @sitting.meet(couple)
  if not meeting.changes_someone() { return }
  @lines.push(Line { place: place + 1, meeting, sitting: @sitting })
  last_old_place = max(@last_old_place, place + 1 - recent_lines)
  @last_old_place = last_old_place
  @lines.retain(line => line.place == 0 or line.place > last_old_place)
}
