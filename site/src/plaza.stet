// Where the creatures walk, and who meets whom. An appointment may ask for bodies, but the plaza
// never looks at them, so its lots can't favor any. Positions are in a disc whose radius is 1.
import math { tau }
import random
import ./appointment { Appointment }
import ./crowd { Couple }
import ./story { Move }

const strolling_speed = 0.12
const hurrying_speed = 1.0
const greeting_seconds = 0.8
const greeting_gap = 0.16
const elbow_room = 0.27

pub data Point { x: F64, y: F64 }

pub data Walker { at: Point, goal: Point, faces_left: Bool = false }

// Two creatures on their way to each other. Once they've met, `progress` runs from 0 to 1.
pub data Encounter { appointment: Appointment, progress: F64? = none }

pub fn Encounter.couple(self) -> Couple { @appointment.couple() }

pub type Plaza {
  pub readonly walkers: List<Walker>,
  pub readonly encounters: List<Encounter> = [],
  // Meetings that come next, in order, before chance has its turn again.
  agenda: List<Appointment>,
  // Meetings that the player asked for, which go ahead even during a pause.
  requests: List<Appointment> = [],
  // One decides who meets, and the other where they walk.
  lots: random.Rng,
  whims: random.Rng,
}

pub fn Point.distance_to(self, other: Point) -> F64 { (other.x - @x).hypot(other.y - @y) }

// A negative distance moves away.
fn Point.toward(self, goal: Point, distance: F64) -> Point {
  whole = @distance_to(goal)
  if whole <= max(distance, 0.0) { return goal }
  Point { x: @x + (goal.x - @x) * distance / whole, y: @y + (goal.y - @y) * distance / whole }
}

fn polar(radius: F64, angle: F64) -> Point {
  Point { x: radius * angle.cos(), y: radius * angle.sin() }
}

pub fn Plaza.new(size: Size, agenda: [Couple], seed: Int) -> Plaza {
  walkers = List.filled_by(size, place => {
    at = polar(0.8, tau * (0.25 + (F64(place) + 0.5) / F64(size)))
    Walker { at, goal: at, faces_left: at.x > 0.0 }
  })

  Plaza {
    walkers,
    agenda: agenda.map(couple => Appointment(couple)),
    lots: random.new(seed),
    whims: random.new(~seed),
  }
}

pub fn Plaza.encounter_of(self, creature: Size) -> Encounter? {
  @encounters.first_where(it => it.couple().first == creature or it.couple().second == creature)
}

// Whether any couple has been asked to meet or has set out to, and hasn't met yet.
pub fn Plaza.is_expecting(self) -> Bool {
  not @requests.is_empty() or @encounters.any(it => it.progress is none)
}

// Moves time on, and returns the couples that have just met.
pub fn Plaza.advance(edit self, seconds: F64, is_mingling: Bool) -> List<Appointment> {
  if @requests.first() is some(request) {
    if @try_to_begin(request) { _ = @requests.remove(0) }
  } else if is_mingling and @encounters.size < @walkers.size.ceil_div(4) {
    @begin_next()
  }

  for creature in 0..@walkers.size {
    if is_mingling or not @is_free(creature) { @walk(creature, seconds) }
  }

  @greet(seconds)
}

// The rest of the agenda is dropped, since it was planned for a crowd that's left to itself.
pub fn Plaza.introduce(edit self, appointment: Appointment) {
  @agenda.clear()
  @requests.push(appointment)
}

pub fn Plaza.request_next(edit self) {
  next = if @agenda.is_empty() { @draw_lots() } else { @agenda.remove(0) }
  @requests.push(next)
}

// Changes or drops the meetings that are waiting. Those under way stay, since nobody else can meet
// their two.
pub fn Plaza.revise(edit self, revised: fn(Appointment) -> Appointment?) {
  @requests = @requests.filter_map(revised)
  @agenda = @agenda.filter_map(revised)
}

// Those who haven't reached each other yet go back on the agenda, so a replay loses no meeting.
pub fn Plaza.postpone(edit self) {
  waiting = @encounters.filter(it => it.progress is none).map(it => it.appointment)
  @agenda = waiting + @requests + @agenda
  @requests.clear()
  @encounters.retain(it => it.progress is not none)
}

// Drops the meetings that are under way, and all that were to come.
pub fn Plaza.call_off(edit self) {
  @encounters.clear()
  @requests.clear()
  @agenda.clear()
}

// Everyone else stays where they stand. The meetings to come are called off, since they name
// creatures by places that have now moved along.
pub fn Plaza.make_way(edit self, move: Move) {
  @call_off()
  match move {
    :goes(place) => _ = @walkers.remove(place)
    :comes(place) => {
      var spots = List<Point>()
      for _ in 0..50 { spots.push(@any_spot()) }
      at = spots.max_by(spot => @walkers.map(it => it.at.distance_to(spot)).min() else 0.0)
        else panic("some spots were drawn")
      @walkers.insert(place, Walker { at, goal: at, faces_left: at.x > 0.0 })
    }
  }
}

// Returns the next `count` meetings at once, with no walking.
pub fn Plaza.skip(edit self, count: Size) -> List<Appointment> {
  @postpone()
  @encounters.clear()
  for _ in 0..count { @request_next() }

  replace(edit @requests, [])
}

pub fn Plaza.everyone(self) -> List<Size> {
  List.filled_by(@walkers.size, creature => Size(creature))
}

// Those who are busy are drawn too. Choosing among the free would rule out some runs of meetings,
// and a crowd may need just those to settle.
fn Plaza.draw_lots(edit self) -> Appointment {
  chosen = @lots.sample(@everyone(), 2)
  Appointment(Couple { first: chosen[0], second: chosen[1] })
}

fn Plaza.is_free(self, creature: Size) -> Bool { @encounter_of(creature) is none }

fn Plaza.begin_next(edit self) {
  if @agenda.is_empty() { @agenda.push(@draw_lots()) }
  if @try_to_begin(@agenda[0]) { _ = @agenda.remove(0) }
}

fn Plaza.try_to_begin(edit self, appointment: Appointment) -> Bool {
  couple = appointment.couple()
  if not @is_free(couple.first) or not @is_free(couple.second) { return false }
  (first, second) = (@walkers[couple.first].at, @walkers[couple.second].at)
  spot = @clear_spot(first.toward(second, first.distance_to(second) / 2.0))
  offset = if first.x < second.x { greeting_gap / 2.0 } else { -greeting_gap / 2.0 }
  @walkers[couple.first].goal = Point { ..spot, x: spot.x - offset }
  @walkers[couple.second].goal = Point { ..spot, x: spot.x + offset }
  @encounters.push(Encounter { appointment })
  true
}

// Meeting exactly halfway would soon draw the whole crowd into a heap in the middle.
fn Plaza.clear_spot(edit self, near: Point) -> Point {
  var spots = List<Point>()
  for _ in 0..6 { spots.push(near.toward(@any_spot(), 0.8)) }

  spots.max_by(spot => @walkers.map(it => it.goal.distance_to(spot)).min() else 0.0) else near
}

fn Plaza.any_spot(edit self) -> Point { polar(0.9 * @whims.float().sqrt(), tau * @whims.float()) }

fn Plaza.walk(edit self, creature: Size, seconds: F64) {
  var walker = @walkers[creature]
  is_free = @is_free(creature)
  if is_free and walker.at.distance_to(walker.goal) < elbow_room { walker.goal = @any_spot() }
  if (walker.goal.x - walker.at.x).abs() > 0.05 { walker.faces_left = walker.goal.x < walker.at.x }
  walker.at =
    walker.at.toward(walker.goal, seconds * if is_free { strolling_speed } else { hurrying_speed })
  if is_free { walker.at = @jostled(creature, walker.at, seconds) }
  @walkers[creature] = walker
}

fn Plaza.jostled(self, creature: Size, from: Point, seconds: F64) -> Point {
  var at = from
  for other, neighbor in @walkers {
    overlap = elbow_room - at.distance_to(neighbor.at)
    if other != creature and overlap > 0.0 { at = at.toward(neighbor.at, -4.0 * overlap * seconds) }
  }

  Point { x: 0.0, y: 0.0 }.toward(at, 1.0)
}

fn Plaza.greet(edit self, seconds: F64) -> List<Appointment> {
  var met = List<Appointment>()
  for edit encounter in @encounters {
    couple = encounter.couple()
    (first, second) = (@walkers[couple.first], @walkers[couple.second])
    if encounter.progress is some(progress) {
      encounter.progress = progress + seconds / greeting_seconds
    } else if first.at == first.goal and second.at == second.goal {
      encounter.progress = 0.0
      @walkers[couple.first].faces_left = second.at.x < first.at.x
      @walkers[couple.second].faces_left = first.at.x < second.at.x
      met.push(encounter.appointment)
    }
  }

  @encounters.retain(it => (it.progress else 0.0) < 1.0)
  met
}
