// A crowd's meetings, noted briefly enough that none need be left out, and how a crowd with one
// more or one fewer would hold them.
import ./body { Body, Pair }
import ./crowd { Couple, Crowd }
import ./motions { Kind, Shift, Turnout }
import ./rules { Rule, outcome }

// If the meeting changed nobody, it doesn't matter who held it, and there's no couple.
pub data Note { arrived: Pair, couple: Couple? }

// A place in the crowd that's taken or given up. Those after it move along.
pub type Move = comes(Size) | goes(Size)

fn Move.new_place(self, creature: Size) -> Size? {
  match self {
    :comes(place) => if creature < place { creature } else { creature + 1 }
    :goes(place) if creature == place => none
    :goes(place) => if creature < place { creature } else { creature - 1 }
  }
}

// A newcomer joins the end of its kind. The one to go is whoever kept the body that it came with
// for longest, or of several the last to come.
pub fn who_moves(story: [Note], rules: [Rule], turnout: Turnout, kind: Kind, shift: Shift) -> Move {
  // The horned have the first places in the crowd.
  claim match result {
    :comes(place) => shift == :more
      and place == if kind == :horned { Int(turnout.horned) } else { turnout.size() }
    :goes(place) =>
      shift == :fewer and place < turnout.size() and (place < turnout.horned) == (kind == :horned)
  }

  first = if kind == :horned { 0 } else { Int(turnout.horned) }
  if shift == :more { return :comes(first + turnout.count(kind)) }
  places = List.filled_by(turnout.count(kind), at => Size(first + at))
  leaver = places.max_by(place => (first_change(story, rules, place) else story.size, place))
  :goes(leaver else panic("nobody came as that kind"))
}

fn first_change(story: [Note], rules: [Rule], creature: Size) -> Int? {
  story.find_where(note => {
    couple = note.couple else return false
    (couple.first == creature and outcome(rules, note.arrived).first != note.arrived.first)
      or (couple.second == creature and outcome(rules, note.arrived).second != note.arrived.second)
  })
}

// The story as `crowd`, which is the starting crowd after the move, would hold it. A change that
// it lacks the bodies for is struck out, since keeping that would leave a crowd that its starting
// counts can't come to. From there on the story is another, so any such meeting is struck out.
pub fn retold(story: [Note], rules: [Rule], take crowd: Crowd, move: Move) -> List<Note> {
  claim result.size <= story.size

  var kept = List<Note>(), has_parted = false
  for note in story {
    usual = note.couple else {
      if not has_parted or recast(crowd.bodies, note.arrived, none, none) is not none {
        kept.push(note)
      }

      continue
    }

    (first, second) = (move.new_place(usual.first), move.new_place(usual.second))
    if recast(crowd.bodies, note.arrived, first, second) is some(couple) {
      crowd.meet(rules, couple.first, couple.second)
      kept.push(Note { ..note, couple })
    } else {
      has_parted = true
    }
  }

  kept
}

// Each of the usual two keeps its part if it's there with the right body. Otherwise another stands
// in.
fn recast(bodies: [Body], pair: Pair, usual_first: Size?, usual_second: Size?) -> Couple? {
  proved require usual_first is none or usual_first != usual_second
  claim if result is some(couple) {
    bodies[couple.first] == pair.first and bodies[couple.second] == pair.second
  }

  // A meeting is given up only when no two creatures could hold it.
  claim if result is none {
    every first in 0..bodies.size {
      every second in 0..bodies.size {
        first == second or bodies[first] != pair.first or bodies[second] != pair.second
      }
    }
  }

  kept_second = if_it_has(bodies, pair.second, usual_second)
  first = if_it_has(bodies, pair.first, usual_first)
    else try anyone_with(bodies, pair.first, but: kept_second)
  second = kept_second else try anyone_with(bodies, pair.second, but: first)
  Couple { first, second }
}

fn if_it_has(bodies: [Body], body: Body, creature: Size?) -> Size? {
  if bodies[try creature] == body { creature } else { none }
}

fn anyone_with(bodies: [Body], body: Body, but: Size? = none) -> Size? {
  for creature, its_body in bodies {
    if its_body == body and but != creature { return creature }
  }

  none
}
