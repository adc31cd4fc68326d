// A sitting, with lines to which it can go back. Lines are large, so only the start, the recent
// ones and the marked one are kept. Any other can be written up again from the story.
import ./census { Census }
import ./crowd { Couple }
import ./line {
  Line, are_in_order, is_missing, is_same_case, is_true, put_back, take_down, write_up,
}
import ./meeting { Meeting }
import ./motions { Kind, Shift }
import ./reach { Foresight }
import ./settling { always_settles, can_settle }
import ./sitting { Sitting }
import ./story { Move, Note, retold, who_moves }

pub const recent_lines = 240

// Where the crowd stands with the right answer.
pub type Standing = pending | in_reach | lost(Line) | hopeless | tangled

pub type Minutes {
  pub readonly sitting: Sitting,
  lines: List<Line>,
  // Every meeting from the first, including those whose lines are left out or were gone back on.
  story: List<Note> = [],
}
  // Whichever line it goes back to, the crowd has the same rules and the same starting counts.
  claim every line in @lines { is_same_case(line.sitting, @sitting) }
  claim every line in @lines { is_true(line) }
  claim are_in_order(@lines)

spec fn is_in_reach(sitting: Sitting, census: Census) -> Bool {
  can_settle(sitting.rules, census, sitting.motion.answer(sitting.turnout))
}

pub fn Minutes.new(sitting: Sitting) -> Minutes {
  require sitting.crowd.bodies == sitting.crowd.at_start and sitting.meetings == 0
  claim result.sitting == sitting and result.lines == [Line { meeting: none, sitting }]

  Minutes { sitting, lines: [Line { meeting: none, sitting }] }
}

// The line that the crowd's bodies are from. Any after it were gone back on.
pub fn Minutes.current(self) -> read Line {
  @lines.last_where(line => line.number() <= @sitting.meetings) else panic("the start always stays")
}

fn Minutes.latest(self) -> read Line { @lines.last() else panic("the start always stays") }

pub fn Minutes.has_later_lines(self) -> Bool { @latest().number() > @sitting.meetings }

fn is_recent(ordinal: Int, latest_ordinal: Int) -> Bool { ordinal > latest_ordinal - recent_lines }

fn is_listed(line: Line, latest_ordinal: Int, foresight: Foresight) -> Bool {
  claim result
    == (line.is_start() or line.ordinal() > latest_ordinal - 240 or line.has_mark(foresight))

  line.is_start() or is_recent(line.ordinal(), latest_ordinal) or line.is_marked(foresight)
}

pub fn Minutes.listed(self, foresight: Foresight) -> List<Line> {
  require foresight.is_for(@sitting.rules, @sitting.answer())
  claim every line in result { @lines.has(line) }
  claim every line in @lines {
    if line.is_start() or line.has_mark(foresight) { result.has(line) }
  }

  // A line is marked exactly when the right answer was in reach before that meeting and not after.
  claim every line in result {
    line.has_mark(foresight)
      == (foresight is :found(_)
        and line.meeting is some(meeting)
        and is_in_reach(@sitting, meeting.before)
        and not is_in_reach(@sitting, line.sitting.crowd.census()))
  }

  // Rules that get this crowd right, as they must to pass, are never blamed.
  claim if always_settles(@sitting.rules, Census.of(@sitting.crowd.at_start), @sitting.answer()) {
    every line in result { not line.has_mark(foresight) }
  }

  prove every line in @lines {
    if always_settles(@sitting.rules, line.sitting.crowd.census(), @sitting.answer()) {
      is_in_reach(@sitting, line.sitting.crowd.census())
    }
  } by {
    settling.can_settle_now(@sitting.rules, line.sitting.crowd.census(), @sitting.answer())
  }

  latest = @latest().ordinal()
  @lines.filter(line => is_listed(line, latest, foresight))
}

pub fn Minutes.standing(self, foresight: Foresight) -> Standing {
  require foresight.is_for(@sitting.rules, @sitting.answer())
  spec is_open = is_in_reach(@sitting, @sitting.crowd.census())
  spec was_open = is_in_reach(@sitting, Census.of(@sitting.crowd.at_start))
  claim match result {
    :pending => foresight is :pending
    :tangled => foresight is :tangled
    :in_reach => foresight is :found(_) and is_open
    :hopeless => foresight is :found(_) and not is_open and not was_open
    :lost(line) => was_open and not is_open and @lines.has(line) and line.has_mark(foresight)
  }

  match foresight {
    :pending => :pending
    :tangled => :tangled
    :found(reach) if reach.is_open_to(@sitting.crowd.census()) => :in_reach
    :found(reach) if not reach.is_open_to(Census.of(@sitting.crowd.at_start)) => :hopeless
    :found(_) => :lost(
      @lines.first_where(line => line.is_marked(foresight)) else panic("the marked line stays")
    )
  }
}

pub fn Minutes.go_back_to(edit self, number: Int) {
  claim @sitting.meetings == number
  claim every line in @lines {
    if line.number() == number { @sitting == line.sitting }
  }

  claim @sitting.answer() == old @sitting.answer() and @sitting.rules == old @sitting.rules
  claim @lines == old @lines

  line = @lines.first_where(it => it.number() == number) else panic("no such line is kept")
  @sitting = line.sitting
}

// Any meeting strikes out the later lines, even one that changes nobody.
pub fn Minutes.hold(edit self, couple: Couple, foresight: Foresight) {
  require foresight.is_for(@sitting.rules, @sitting.answer())
  spec was = old @sitting
  claim @sitting == met(was, couple)

  // A meeting that changes someone gets a line, which has the sitting just as it now is.
  claim if @sitting.crowd.bodies != was.crowd.bodies {
    any line in @lines {
      line.sitting == @sitting
        and line.meeting
          == Meeting(was.rules, was.crowd.census(), was.crowd.pair(couple.first, couple.second))
    }
  }

  // No line is rewritten, and the later ones are gone. If there were any, earlier ones may be back.
  claim every line in @lines {
    ((old @lines).has(line) and line.number() <= was.meetings)
      or (old @has_later_lines() and line.number() <= was.meetings and is_missing(line, old @lines))
      or (line.sitting == @sitting and @sitting.crowd.bodies != was.crowd.bodies)
  }

  // Of the rest, the start and the marked line stay, as does any that may yet be marked.
  claim every line in old @lines {
    if line.number() <= was.meetings
        and (line.is_start() or line.has_mark(foresight) or foresight is :pending) {
      @lines.has(line)
    }
  }

  (held, had_later_lines) = (@sitting.meetings, @has_later_lines())
  note = Note(@sitting.rules, @sitting.crowd, couple)
  @lines.retain(line => line.number() <= held)
  @story.truncate(held)
  @story.push(note)
  if take_down(edit @sitting, note, (_, _) => true) is some(line) { @lines.push(line) }
  spec written = @lines
  spec newest = written.size - 1
  prove if note.is_line {
    written.has(written[newest]) and written[newest].sitting == @sitting
  }

  if had_later_lines { @bring_back_recent_lines(held) }

  // Until the futures are known, any old line may turn out to be the marked one.
  if note.is_line and foresight is not :pending { @let_go_of_old_lines(foresight) }

  // The new line outlasts both of those steps.
  prove if note.is_line { @lines.has(written[newest]) }
}

// Once the story is cut short after `meetings`, lines that were left out may be recent again.
fn Minutes.bring_back_recent_lines(edit self, meetings: Int) {
  claim @sitting == old @sitting
  claim every line in old @lines { @lines.has(line) }
  claim every line in @lines {
    (old @lines).has(line) or (is_missing(line, old @lines) and line.number() <= meetings)
  }

  latest = @latest().ordinal()
  if @lines.count(line => is_recent(line.ordinal(), latest)) < min(latest + 1, recent_lines) {
    @bring_back(meetings, (ordinal, _) => is_recent(ordinal, latest))
  }
}

fn Minutes.let_go_of_old_lines(edit self, foresight: Foresight) {
  claim @sitting == old @sitting
  claim every line in @lines { (old @lines).has(line) }
  claim every line in old @lines {
    if line.is_start() or line.ordinal() > @sitting.changes - 240 or line.has_mark(foresight) {
      @lines.has(line)
    }
  }

  latest = @sitting.changes
  @lines.retain(line => is_listed(line, latest, foresight))
}

// The new crowd holds the meetings so far again, so its minutes are as true as any others. The
// later lines are dropped, and so are all but the recent ones, since its futures aren't known yet.
pub fn Minutes.shift_turnout(edit self, kind: Kind, shift: Shift) -> Move {
  claim @sitting.turnout == (old @sitting).turnout.shifted(kind, shift)
  claim @sitting.motion == (old @sitting).motion and @sitting.rules == (old @sitting).rules
  claim @sitting.meetings <= (old @sitting).meetings
  claim every line in @lines { line.number() <= @sitting.meetings }

  (motion, rules) = (@sitting.motion, @sitting.rules)
  turnout = @sitting.turnout.shifted(kind, shift) else panic("the square can't take that crowd")
  var sitting = Sitting(motion, turnout, rules)
  so_far = @story[..@sitting.meetings]
  move = who_moves(so_far, rules, @sitting.turnout, kind, shift)
  story = retold(so_far, rules, sitting.crowd, move)
  latest = story.count(note => note.is_line)
  var lines: List<Line> = [Line { meeting: none, sitting }]
  lines.append(write_up(edit sitting, story, (ordinal, _) => is_recent(ordinal, latest)))
  self = Minutes { sitting, lines, story }
  move
}

// With new counts, the meeting that loses the answer may be one whose line was left out.
pub fn Minutes.recall_marked_line(edit self, foresight: Foresight) {
  require foresight.is_for(@sitting.rules, @sitting.answer())
  claim @sitting == old @sitting
  claim every line in old @lines { @lines.has(line) }
  claim every line in @lines { (old @lines).has(line) or line.has_mark(foresight) }

  :found(reach) = foresight else return
  [start, oldest, ..] = @lines else return
  meeting = oldest.meeting else panic("only the start has no meeting")
  if reach.is_open_to(start.sitting.crowd.census()) and not reach.is_open_to(meeting.before) {
    @bring_back(oldest.number() - 1, (_, earlier) => foresight.marks(earlier))
  }
}

// Holds the story's first `meetings` again, and puts back those of their lines that are wanted.
fn Minutes.bring_back(edit self, meetings: Int, is_wanted: fn(Int, Meeting) -> Bool) {
  claim @sitting == old @sitting
  claim every line in old @lines { @lines.has(line) }
  claim every line in @lines {
    (old @lines).has(line)
      or (is_missing(line, old @lines)
        and line.number() <= meetings
        and line.meeting is some(meeting)
        and is_wanted(line.ordinal(), meeting))
  }

  var rehearsal = Sitting(@sitting.motion, @sitting.turnout, @sitting.rules)
  for line in take write_up(edit rehearsal, @story[..meetings], is_wanted) {
    put_back(edit @lines, line)
  }
}

// The sitting after this meeting, for a claim to name.
fn met(take sitting: Sitting, couple: Couple) -> Sitting {
  sitting.meet(couple)
  sitting
}
