import ./clerk
import ./motions { Motion }

// The couples have the places that they'd have in this turnout. Returns the move and the new story.
fn shift(
  motion: Motion,
  rules: [Rule],
  turnout: Turnout,
  couples: [(Size, Size)],
  kind: Kind,
  way: Shift,
  limit: Int = step_limit,
) -> (Move, Text) {
  var crowd = Crowd(motion.bodies(turnout)), story = List<Note>()
  for (first, second) in couples {
    story.push(Note(rules, crowd, Couple { first, second }))
    crowd.meet(rules, first, second)
  }

  move = who_moves(story, rules, turnout, kind, way)
  start = Crowd(motion.bodies(turnout.shifted(kind, way) else panic("it's within the limits")))
  words = retold(story, rules, start, move, limit: limit).map(note => {
    if note.is_line { "{note.couple.first}+{note.couple.second}" } else { "idle" }
  })

  (move, words.join(" "))
}

// The horned are 0 and 1, and the hoofed 2 and 3.
fn shift_tie(couples: [(Size, Size)], kind: Kind, way: Shift) -> (Move, Text) {
  shift(:majority, clerk.solution(:division), Turnout { horned: 2, others: 2 }, couples, kind, way)
}

test "a newcomer joins the end of its kind, and the same creatures hold the same meetings" {
  expect shift_tie([(2, 3), (3, 1), (0, 2)], :horned, :more) == (:comes(2), "idle 4+1 0+3")
  expect shift_tie([(2, 3), (3, 1), (0, 2)], :others, :more) == (:comes(4), "idle 3+1 0+2")
}

test "one who has never changed is the one to go, and the last of several" {
  expect shift_tie([(1, 3)], :horned, :fewer) == (:goes(0), "0+2")
  expect shift_tie([(0, 1)], :others, :fewer) == (:goes(3), "0+1")
}

test "a meeting that changed nobody stays exactly when the crowd then has its two bodies" {
  expect shift_tie([(2, 3), (0, 2)], :others, :fewer) == (:goes(3), "0+2")

  // With a third hoofed, another stands in, until a horn has cancelled it.
  (rules, turnout) = (clerk.solution(:division), Turnout { horned: 1, others: 3 })
  expect shift(:majority, rules, turnout, [(2, 3), (0, 1), (2, 3)], :others, :fewer)
    == (:goes(3), "idle 0+1")
}

test "another stands in for one who changed others, but never changed itself" {
  turnout = Turnout { horned: 2, others: 2 }
  expect shift(:rumor, clerk.draft(:rumor), turnout, [(0, 2), (3, 1)], :horned, :fewer)
    == (:goes(1), "0+1 2+0")
}

test "when all have changed, the last to do so goes, and takes its line with it" {
  expect shift_tie([(1, 2), (0, 3)], :horned, :fewer) == (:goes(0), "0+1")
}

test "after a line is struck out, only the meetings that the crowd has the bodies for are kept" {
  turnout = Turnout { horned: 3, others: 1 }
  couples: List<(Size, Size)> = [(0, 3), (0, 3), (1, 2), (1, 2), (1, 3)]
  expect shift(:majority, clerk.solution(:division), turnout, couples, :others, :fewer)
    == (:goes(3), "1+2 idle")
}

test "past the limit, each line stays that the crowd has the bodies for when its turn comes" {
  (rules, turnout) = (clerk.solution(:odd), Turnout { horned: 3, others: 3 })
  couples: List<(Size, Size)> = [(0, 1), (2, 3), (2, 4), (0, 3), (2, 5)]
  expect shift(:odd, rules, turnout, couples, :horned, :fewer) == (:goes(2), "0+2 0+3 0+4")
  expect shift(:odd, rules, turnout, couples, :horned, :fewer, limit: 10) == (:goes(2), "0+1")
}
