// A sitting, with the meetings that changed someone in it, to any of which it can go back.
import ./census { Census }
import ./crowd { Couple }
import ./line { Line, are_in_order, is_missing, is_same_case, is_true }
import ./meeting { Meeting }
import ./motions { Kind, Shift }
import ./reach { Foresight }
import ./settling { always_settles, can_settle }
import ./sitting { Sitting }
import ./story { Move, Note, retold, who_moves }

pub const recent_lines = 240

fn stays(line: Line, last_old_ordinal: Int, foresight: Foresight) -> Bool {
  claim result == (line.is_start() or line.ordinal() > last_old_ordinal or line.has_mark(foresight))

  line.is_start() or line.ordinal() > last_old_ordinal or line.is_marked(foresight)
}

// Where the crowd stands with the right answer.
pub type Standing = pending | in_reach | lost(Line) | hopeless | tangled

pub type Minutes {
  pub readonly sitting: Sitting,
  lines: List<Line>,
  // The lines up to this ordinal are no longer recent.
  last_old_ordinal: Int = 0,
  // Every meeting from the first, including those whose lines are left out or were gone back on.
  story: List<Note> = [],
}
  // Whichever line it goes back to, the crowd has the same rules and the same starting counts.
  claim every line in @lines { is_same_case(line.sitting, @sitting) }
  claim every line in @lines { is_true(line) }
  claim are_in_order(@lines)

spec fn is_in_reach(sitting: Sitting, census: Census) -> Bool {
  can_settle(sitting.rules, census, sitting.motion.answer(sitting.turnout))
}

pub fn Minutes.new(sitting: Sitting) -> Minutes {
  require sitting.crowd.bodies == sitting.crowd.at_start and sitting.meetings == 0
  claim result.sitting == sitting and result.lines == [Line { meeting: none, sitting }]

  Minutes { sitting, lines: [Line { meeting: none, sitting }] }
}

// The line that the crowd's bodies are from. Any after it were gone back on.
pub fn Minutes.current(self) -> Line {
  @lines.last_where(line => line.number() <= @sitting.meetings) else panic("the start always stays")
}

pub fn Minutes.has_later_lines(self) -> Bool { @lines.last()?.ordinal() != @current().ordinal() }

pub fn Minutes.listed(self, foresight: Foresight) -> List<Line> {
  require foresight.is_for(@sitting.rules, @sitting.answer())
  claim every line in result { @lines.has(line) }
  claim every line in @lines {
    if line.is_start() or line.has_mark(foresight) { result.has(line) }
  }

  // A line is marked exactly when the right answer was in reach before that meeting and not after.
  claim every line in result {
    line.has_mark(foresight)
      == (foresight is :found(_)
        and line.meeting is some(meeting)
        and is_in_reach(@sitting, meeting.before)
        and not is_in_reach(@sitting, line.sitting.crowd.census()))
  }

  // Rules that get this crowd right, as they must to pass, are never blamed.
  claim if always_settles(@sitting.rules, Census.of(@sitting.crowd.at_start), @sitting.answer()) {
    every line in result { not line.has_mark(foresight) }
  }

  prove every line in @lines {
    if always_settles(@sitting.rules, line.sitting.crowd.census(), @sitting.answer()) {
      is_in_reach(@sitting, line.sitting.crowd.census())
    }
  } by {
    settling.can_settle_now(@sitting.rules, line.sitting.crowd.census(), @sitting.answer())
  }

  @lines.filter(line => stays(line, @last_old_ordinal, foresight))
}

pub fn Minutes.standing(self, foresight: Foresight) -> Standing {
  require foresight.is_for(@sitting.rules, @sitting.answer())
  spec is_open = is_in_reach(@sitting, @sitting.crowd.census())
  spec was_open = is_in_reach(@sitting, Census.of(@sitting.crowd.at_start))
  claim match result {
    :pending => foresight is :pending
    :tangled => foresight is :tangled
    :in_reach => foresight is :found(_) and is_open
    :hopeless => foresight is :found(_) and not is_open and not was_open
    :lost(line) => was_open and not is_open and @lines.has(line) and line.has_mark(foresight)
  }

  match foresight {
    :pending => :pending
    :tangled => :tangled
    :found(reach) if reach.is_open_to(@sitting.crowd.census()) => :in_reach
    :found(reach) if not reach.is_open_to(Census.of(@sitting.crowd.at_start)) => :hopeless
    :found(_) => :lost(
      @lines.first_where(line => line.is_marked(foresight)) else panic("the marked line stays")
    )
  }
}

pub fn Minutes.go_back_to(edit self, number: Int) {
  claim @sitting.meetings == number
  claim every line in @lines {
    if line.number() == number { @sitting == line.sitting }
  }

  claim @sitting.answer() == old @sitting.answer() and @sitting.rules == old @sitting.rules
  claim @lines == old @lines and @last_old_ordinal == old @last_old_ordinal

  line = @lines.first_where(it => it.number() == number) else panic("no such line is kept")
  @sitting = line.sitting
}

// Any meeting strikes out the later lines, even one that changes nobody.
pub fn Minutes.hold(edit self, couple: Couple, foresight: Foresight) {
  require foresight.is_for(@sitting.rules, @sitting.answer())
  spec was = old @sitting
  claim @sitting == met(was, couple)

  // A meeting that changes someone gets a line, which has the sitting just as it now is.
  claim if @sitting.crowd.bodies != was.crowd.bodies {
    any line in @lines {
      line.sitting == @sitting
        and line.meeting
          == Meeting(was.rules, was.crowd.census(), was.crowd.pair(couple.first, couple.second))
    }
  }

  // No line is rewritten, and the later ones are gone. If there were any, earlier ones may be back.
  claim every line in @lines {
    ((old @lines).has(line) and line.number() <= was.meetings)
      or (old @has_later_lines() and line.number() <= was.meetings and is_missing(line, old @lines))
      or (line.sitting == @sitting and @sitting.crowd.bodies != was.crowd.bodies)
  }

  // Of the rest, the start and the marked line stay, as does any that may yet be marked.
  claim every line in old @lines {
    if line.number() <= was.meetings
        and (line.is_start() or line.has_mark(foresight) or foresight is :pending) {
      @lines.has(line)
    }
  }

  crowd = @sitting.crowd
  meeting = Meeting(@sitting.rules, crowd.census(), crowd.pair(couple.first, couple.second))
  ordinal = @sitting.changes + Int(meeting.changes_someone())
  last_old_ordinal = max(0, ordinal - recent_lines)
  @strike_out_later_lines(last_old_ordinal)

  @sitting.meet(couple)
  @story.push(Note { arrived: meeting.arrived, couple, is_line: meeting.changes_someone() })
  if not meeting.changes_someone() { return }
  @lines.push(Line { meeting, sitting: @sitting })
  spec newest = @lines[@lines.size - 1]

  // Until the futures are known, any old line may turn out to be the marked one.
  if foresight is not :pending { let_go(edit @lines, last_old_ordinal, foresight) }
  prove @lines.has(newest)
}

// In the shorter story, some lines that were left out may be recent again.
fn Minutes.strike_out_later_lines(edit self, last_old_ordinal: Int) {
  claim @sitting == old @sitting and @last_old_ordinal == last_old_ordinal
  claim every line in old @lines { line.number() > @sitting.meetings or @lines.has(line) }
  claim every line in @lines {
    line.number() <= @sitting.meetings
      and ((old @lines).has(line) or (old @has_later_lines() and is_missing(line, old @lines)))
  }

  has_gap = @has_later_lines() and last_old_ordinal < @last_old_ordinal
  held = @sitting.meetings
  @lines.retain(line => line.number() <= held)
  @story.truncate(held)
  @last_old_ordinal = last_old_ordinal
  if not has_gap { return }

  start = Sitting(@sitting.motion, @sitting.turnout, @sitting.rules)
  for line in take written_up(start, @story, last_old_ordinal, :pending).lines {
    put_back(edit @lines, line)
  }
}

fn put_back(edit lines: List<Line>, take line: Line) {
  proved require are_in_order(lines)
  claim are_in_order(lines)
  claim every other in old lines { lines.has(other) }
  claim every other in lines {
    (old lines).has(other) or (other == line and is_missing(line, old lines))
  }

  at = lines.find_where(other => other.number() >= line.number()) else lines.size
  if lines.get(at)?.number() != line.number() { lines.insert(at, line) }
}

// The new crowd holds the meetings so far again, so its minutes are as true as any others. The
// later lines are dropped. Once its futures are known, `recall_marked_line` has to follow.
pub fn Minutes.shift_turnout(edit self, kind: Kind, shift: Shift) -> Move {
  claim @sitting.turnout == (old @sitting).turnout.shifted(kind, shift)
  claim @sitting.motion == (old @sitting).motion and @sitting.rules == (old @sitting).rules
  claim @sitting.meetings <= (old @sitting).meetings
  claim every line in @lines { line.number() <= @sitting.meetings }

  (motion, rules) = (@sitting.motion, @sitting.rules)
  turnout = @sitting.turnout.shifted(kind, shift) else panic("the square can't take that crowd")
  start = Sitting(motion, turnout, rules)
  so_far = @story[..@sitting.meetings]
  move = who_moves(so_far, rules, @sitting.turnout, kind, shift)
  story = retold(so_far, rules, start.crowd, move)
  last_old_ordinal = max(0, story.count(note => note.is_line) - recent_lines)
  self = written_up(start, story, last_old_ordinal, :pending)
  move
}

// With new counts, the meeting that loses the answer may be one whose line was left out.
pub fn Minutes.recall_marked_line(edit self, foresight: Foresight) {
  require foresight.is_for(@sitting.rules, @sitting.answer())
  claim @sitting == old @sitting
  claim every line in old @lines { @lines.has(line) }
  claim every line in @lines { (old @lines).has(line) or line.has_mark(foresight) }

  :found(reach) = foresight else return
  [start, oldest, ..] = @lines else return
  meeting = oldest.meeting else panic("only the start has no meeting")
  if reach.is_open_to(meeting.before) or not reach.is_open_to(start.sitting.crowd.census()) {
    return
  }

  between = @story[start.number()..oldest.number() - 1]
  left_out = written_up(start.sitting, between, oldest.ordinal(), foresight)
  marked = left_out.lines.first_where(line => line.is_marked(foresight))
    else panic("some meeting lost the answer")
  @lines.insert(1, marked)
}

// The minutes of a whole story, with only the lines that stay.
fn written_up(
  start: Sitting,
  story: [Note],
  last_old_ordinal: Int,
  foresight: Foresight,
) -> Minutes {
  require start.crowd.bodies == start.crowd.at_start
  claim is_same_case(result.sitting, start)
  claim result.sitting.meetings == start.meetings + story.size
  claim every line in result.lines {
    line.number() <= result.sitting.meetings
      and (line.meeting is none or line.number() > start.meetings)
  }

  var line = Line { meeting: none, sitting: start }
  var lines: List<Line> = [line]
  for note in story {
    couple = note.couple
    if not note.is_line {
      line.sitting.meet(couple)
      continue
    }

    crowd = line.sitting.crowd
    line.meeting = Meeting(start.rules, crowd.census(), crowd.pair(couple.first, couple.second))
    line.sitting.meet(couple)
    if stays(line, last_old_ordinal, foresight) { lines.push(line) }
  }

  Minutes { sitting: line.sitting, lines, last_old_ordinal, story }
}

fn let_go(edit lines: List<Line>, last_old_ordinal: Int, foresight: Foresight) {
  proved require are_in_order(lines)
  claim are_in_order(lines)
  claim every line in lines { (old lines).has(line) }
  claim every line in old lines {
    if line.is_start() or line.ordinal() > last_old_ordinal or line.has_mark(foresight) {
      lines.has(line)
    }
  }

  lines.retain(line => stays(line, last_old_ordinal, foresight))
}

// The sitting after this meeting, for a claim to name.
fn met(take sitting: Sitting, couple: Couple) -> Sitting {
  sitting.meet(couple)
  sitting
}
