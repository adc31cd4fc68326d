// A crowd's meetings, noted briefly enough that none need be left out, and how a crowd with one
// more or one fewer would hold them.
import ./body { Pair }
import ./crowd { Couple, Crowd, recast }
import ./motions { Kind, Shift, Turnout }
import ./rules { Rule, outcome }
import ./salvage { lines_to_keep, step_limit }

// If the meeting changed nobody, it doesn't matter who held it, and there's no couple.
pub data Note { arrived: Pair, couple: Couple? }

// A place in the crowd that's taken or given up. Those after it move along.
pub type Move = comes(Size) | goes(Size)

fn Move.new_place(self, creature: Size) -> Size? {
  match self {
    :comes(place) => if creature < place { creature } else { creature + 1 }
    :goes(place) if creature == place => none
    :goes(place) => if creature < place { creature } else { creature - 1 }
  }
}

// A newcomer joins the end of its kind. The one to go is whoever kept the body that it came with
// for longest, or of several the last to come.
pub fn who_moves(story: [Note], rules: [Rule], turnout: Turnout, kind: Kind, shift: Shift) -> Move {
  // The horned have the first places in the crowd.
  claim match result {
    :comes(place) => shift == :more
      and place == if kind == :horned { Int(turnout.horned) } else { turnout.size() }
    :goes(place) =>
      shift == :fewer and place < turnout.size() and (place < turnout.horned) == (kind == :horned)
  }

  first = if kind == :horned { 0 } else { Int(turnout.horned) }
  if shift == :more { return :comes(first + turnout.count(kind)) }
  places = List.filled_by(turnout.count(kind), at => Size(first + at))
  leaver = places.max_by(place => (first_change(story, rules, place) else story.size, place))
  :goes(leaver else panic("nobody came as that kind"))
}

fn first_change(story: [Note], rules: [Rule], creature: Size) -> Int? {
  story.find_where(note => {
    couple = note.couple else return false
    (couple.first == creature and outcome(rules, note.arrived).first != note.arrived.first)
      or (couple.second == creature and outcome(rules, note.arrived).second != note.arrived.second)
  })
}

// The story as `crowd`, which is the starting crowd after the move, would hold it, with as many of
// its lines as can stay. If finding those would take more than `limit` steps, each line stays that
// the crowd has the bodies for when its turn comes.
pub fn retold(
  story: [Note],
  rules: [Rule],
  crowd: Crowd,
  move: Move,
  limit: Int = step_limit,
) -> List<Note> {
  claim result.size <= story.size

  lines = story.filter(note => note.couple is not none).map(note => note.arrived)
  in_turn = held_again(story, rules, crowd, move, List.filled(lines.size, true))
  if in_turn.count(note => note.couple is not none) == lines.size { return in_turn }
  best = lines_to_keep(rules, crowd.census(), lines, limit) else return in_turn
  held_again(story, rules, crowd, move, best)
}

// A line is struck out if it isn't wanted, or if the crowd lacks the bodies for it. From there on
// the story is another, so any meeting that it lacks the bodies for is struck out.
fn held_again(
  story: [Note],
  rules: [Rule],
  take crowd: Crowd,
  move: Move,
  is_wanted: [Bool],
) -> List<Note> {
  claim result.size <= story.size

  var kept = List<Note>(), lines = 0, has_parted = false
  for note in story {
    usual = note.couple else {
      if not has_parted or recast(crowd.bodies, note.arrived, none, none) is not none {
        kept.push(note)
      }

      continue
    }

    lines += 1
    (first, second) = (move.new_place(usual.first), move.new_place(usual.second))
    if is_wanted[lines - 1] and recast(crowd.bodies, note.arrived, first, second) is some(couple) {
      crowd.meet(rules, couple.first, couple.second)
      kept.push(Note { ..note, couple })
    } else {
      has_parted = true
    }
  }

  kept
}
