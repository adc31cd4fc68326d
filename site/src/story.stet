// A crowd's meetings, noted briefly enough that none need be left out, and how a crowd with one
// more or one fewer would hold them.
import ./body { Pair }
import ./crowd { Couple, Crowd }
import ./motions { Kind, Shift, Turnout }
import ./rules { Rule, outcome }
import ./salvage { lines_to_keep, step_limit }

// A meeting has a line in the minutes if it changed someone.
pub data Note { arrived: Pair, couple: Couple, is_line: Bool }

// The note of a meeting that this crowd is about to hold.
pub fn Note.new(rules: [Rule], crowd: Crowd, couple: Couple) -> Note {
  arrived = crowd.pair(couple.first, couple.second)
  Note { arrived, couple, is_line: outcome(rules, arrived) != arrived }
}

// A place in the crowd that's taken or given up. Those after it move along.
pub type Move = comes(Size) | goes(Size)

fn Move.new_place(self, creature: Size) -> Size? {
  match self {
    :comes(place) => if creature < place { creature } else { creature + 1 }
    :goes(place) if creature == place => none
    :goes(place) => if creature < place { creature } else { creature - 1 }
  }
}

// A newcomer joins the end of its kind. The one to go is whoever kept the body that it came with
// for longest, or of several the last to come.
pub fn who_moves(story: [Note], rules: [Rule], turnout: Turnout, kind: Kind, shift: Shift) -> Move {
  // The horned have the first places in the crowd.
  claim match result {
    :comes(place) => shift == :more
      and place == if kind == :horned { Int(turnout.horned) } else { turnout.size() }
    :goes(place) =>
      shift == :fewer and place < turnout.size() and (place < turnout.horned) == (kind == :horned)
  }

  first = if kind == :horned { 0 } else { Int(turnout.horned) }
  if shift == :more { return :comes(first + turnout.count(kind)) }
  places = List.filled_by(turnout.count(kind), at => Size(first + at))
  leaver = places.max_by(place => (first_change(story, rules, place) else story.size, place))
  :goes(leaver else panic("nobody came as that kind"))
}

fn first_change(story: [Note], rules: [Rule], creature: Size) -> Int? {
  story.find_where(note => {
    if not note.is_line { return false }
    couple = note.couple
    (couple.first == creature and outcome(rules, note.arrived).first != note.arrived.first)
      or (couple.second == creature and outcome(rules, note.arrived).second != note.arrived.second)
  })
}

// The story as `crowd`, which is the starting crowd after the move, would hold it, with as many of
// its lines as can stay. If finding those would take more than `limit` steps, each line stays that
// the crowd has the bodies for when its turn comes.
pub fn retold(
  story: [Note],
  rules: [Rule],
  crowd: Crowd,
  move: Move,
  limit: Int = step_limit,
) -> List<Note> {
  claim result.size <= story.size

  lines = story.filter(note => note.is_line).map(note => note.arrived)
  in_turn = held_again(story, rules, crowd, move, List.filled(lines.size, true))
  if in_turn.count(note => note.is_line) == lines.size { return in_turn }
  best = lines_to_keep(rules, crowd.census(), lines, limit) else return in_turn
  held_again(story, rules, crowd, move, best)
}

// A meeting stays exactly when the crowd then has its two bodies, unless it's an unwanted line.
fn held_again(
  story: [Note],
  rules: [Rule],
  take crowd: Crowd,
  move: Move,
  is_wanted: [Bool],
) -> List<Note> {
  claim result.size <= story.size

  var kept = List<Note>(), lines = 0
  for note in story {
    if note.is_line {
      lines += 1
      if not is_wanted[lines - 1] { continue }
    }

    (first, second) = (move.new_place(note.couple.first), move.new_place(note.couple.second))
    couple = crowd.couple_for(note.arrived, first, second) else continue
    if note.is_line { crowd.meet(rules, couple.first, couple.second) }
    kept.push(Note { ..note, couple })
  }

  kept
}
