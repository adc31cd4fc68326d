// A sitting, with the meetings that changed someone in it, to any of which it can go back.
import ./census { Census }
import ./crowd { Couple }
import ./meeting { Meeting }
import ./reach { Foresight }
import ./sitting { Sitting }

pub const recent_lines = 240

pub data Line {
  // The start is line 0, and has no meeting. Lines that are left out still count.
  place: Int,
  meeting: Meeting?,
  // The whole sitting as it was just afterward.
  sitting: Sitting,
}

// The meeting's number, as the square counts it.
pub fn Line.number(self) -> Int { @sitting.meetings }

pub fn Line.is_marked(self, foresight: Foresight) -> Bool {
  @meeting is some(meeting) and foresight.marks(meeting)
}

fn Line.stays(self, last_old_place: Int, foresight: Foresight) -> Bool {
  @place == 0 or @place > last_old_place or @is_marked(foresight)
}

// Where the crowd stands with the right answer.
pub type Standing = pending | in_reach | lost(Line) | hopeless | tangled

pub type Minutes {
  pub readonly sitting: Sitting,
  lines: List<Line>,
  // The lines up to this place are no longer recent.
  last_old_place: Int = 0,
}

pub fn Minutes.new(sitting: Sitting) -> Minutes {
  Minutes { sitting, lines: [Line { place: 0, meeting: none, sitting }] }
}

// The line that the crowd's bodies are from. Any after it were gone back on.
pub fn Minutes.current(self) -> Line {
  @lines.last_where(line => line.number() <= @sitting.meetings) else panic("the start always stays")
}

pub fn Minutes.has_later_lines(self) -> Bool { @lines.last()?.place != @current().place }

pub fn Minutes.listed(self, foresight: Foresight) -> List<Line> {
  require foresight.is_for(@sitting.rules, @sitting.answer())

  @lines.filter(line => line.stays(@last_old_place, foresight))
}

pub fn Minutes.standing(self, foresight: Foresight) -> Standing {
  require foresight.is_for(@sitting.rules, @sitting.answer())

  match foresight {
    :pending => :pending
    :tangled => :tangled
    :found(reach) if reach.is_open_to(@sitting.crowd.census()) => :in_reach
    :found(reach) if not reach.is_open_to(Census.of(@sitting.crowd.at_start)) => :hopeless
    :found(_) => :lost(
      @lines.first_where(line => line.is_marked(foresight)) else panic("the marked line stays")
    )
  }
}

pub fn Minutes.go_back_to(edit self, number: Int) {
  line = @lines.first_where(it => it.number() == number) else panic("no such line is kept")
  @sitting = line.sitting
}

// Any meeting strikes out the later lines, even one that changes nobody.
pub fn Minutes.hold(edit self, couple: Couple, foresight: Foresight) {
  require foresight.is_for(@sitting.rules, @sitting.answer())

  (place, held) = (@current().place, @sitting.meetings)
  @lines.retain(line => line.number() <= held)
  @last_old_place = min(@last_old_place, place)

  crowd = @sitting.crowd
  meeting = Meeting(@sitting.rules, crowd.census(), crowd.pair(couple.first, couple.second))
  @sitting.meet(couple)
  if not meeting.changes_someone() { return }
  @lines.push(Line { place: place + 1, meeting, sitting: @sitting })
  last_old_place = max(@last_old_place, place + 1 - recent_lines)
  @last_old_place = last_old_place

  // Until the futures are known, any old line may turn out to be the marked one.
  if foresight is not :pending { @lines.retain(line => line.stays(last_old_place, foresight)) }
}
