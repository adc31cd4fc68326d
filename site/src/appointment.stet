// A meeting that's still to come, with any bodies that the player asked for.
import ./body { Body, Pair }
import ./crowd { Couple, Crowd }

// One who was picked by its body type has to bring that body. Any other comes as it is.
pub data Guest { creature: Size, body: Body? = none }

pub data Appointment { couple: Couple, first_body: Body? = none, second_body: Body? = none }

pub fn Guest.fits(self, crowd: Crowd) -> Bool { @body is none or @body == crowd.bodies[@creature] }

// Whether its two would now bring exactly the bodies that were asked for.
pub fn Appointment.fits(self, crowd: Crowd) -> Bool {
  Guest { creature: @couple.first, body: @first_body }.fits(crowd)
    and Guest { creature: @couple.second, body: @second_body }.fits(crowd)
}

// If the guest no longer has the body that was asked for, another who has it stands in.
pub fn Guest.recast(self, crowd: Crowd) -> Guest? {
  claim if result is some(guest) { guest.fits(crowd) and guest.body == @body }
  claim if @fits(crowd) { result == self }
  claim (result is none) == (@body is some(body) and not crowd.bodies.has(body))

  body = @body else return self
  if @fits(crowd) { self } else { Guest { creature: try crowd.one_with(body), body } }
}

// The same for both of a couple. There's none if the crowd no longer has the bodies.
pub fn Appointment.recast(self, crowd: Crowd) -> Appointment? {
  require @couple.first < crowd.bodies.size and @couple.second < crowd.bodies.size
  claim if result is some(it) { it.fits(crowd) and it.has_same_terms(self) }
  claim if @fits(crowd) { result == self }

  // It's dropped only when no two creatures could keep it.
  claim if result is none {
    every other: Appointment {
      if other.couple.first < crowd.bodies.size and other.couple.second < crowd.bodies.size {
        not (other.fits(crowd) and other.has_same_terms(self))
      }
    }
  }

  present = crowd.pair(@couple.first, @couple.second)
  asked = Pair { first: @first_body else present.first, second: @second_body else present.second }
  Appointment { ..self, couple: try crowd.couple_for(asked, @couple.first, @couple.second) }
}

// They ask for the same bodies, and nobody stands in for one who was picked as itself.
spec fn Appointment.has_same_terms(self, other: Appointment) -> Bool {
  @first_body == other.first_body
    and @second_body == other.second_body
    and (@first_body is not none or @couple.first == other.couple.first)
    and (@second_body is not none or @couple.second == other.couple.second)
}
