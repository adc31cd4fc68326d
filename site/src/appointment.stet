// A meeting that's still to come, with any bodies that the player asked for.
import ./body { Body, Pair }
import ./crowd { Couple, Crowd }

// One who was picked by its body type has to bring that body. Any other comes as it is.
pub data Guest { creature: Size, body: Body? = none }

pub fn Guest.fits(self, crowd: Crowd) -> Bool { @body is none or @body == crowd.bodies[@creature] }

fn Guest.body_to_bring(self, crowd: Crowd) -> Body { @body else crowd.bodies[@creature] }

// If the guest no longer has the body that was asked for, another who has it stands in.
pub fn Guest.or_stand_in(self, crowd: Crowd) -> Guest? {
  claim if result is some(guest) { guest.fits(crowd) and guest.body == @body }
  claim if @fits(crowd) { result == self }
  claim (result is none) == (@body is some(body) and not crowd.bodies.has(body))

  if @fits(crowd) { return self }
  Guest { ..self, creature: try crowd.one_with(@body_to_bring(crowd)) }
}

// It asks for the same body, and nobody stands in for one who was picked as itself.
spec fn Guest.has_same_terms(self, other: Guest) -> Bool {
  @body == other.body and (@body is not none or @creature == other.creature)
}

pub data Appointment { first: Guest, second: Guest } where first.creature != second.creature

// The two come as they are, unless `bodies` says what they have to bring.
pub fn Appointment.new(couple: Couple, bodies: Pair? = none) -> Appointment {
  Appointment {
    first: Guest { creature: couple.first, body: bodies?.first },
    second: Guest { creature: couple.second, body: bodies?.second },
  }
}

pub fn Appointment.couple(self) -> Couple {
  Couple { first: @first.creature, second: @second.creature }
}

// Whether its two would now bring exactly the bodies that were asked for.
pub fn Appointment.fits(self, crowd: Crowd) -> Bool { @first.fits(crowd) and @second.fits(crowd) }

// Others stand in for either guest that no longer fits. There's none if the crowd lacks the bodies.
pub fn Appointment.with_stand_ins(self, crowd: Crowd) -> Appointment? {
  require @first.creature < crowd.bodies.size and @second.creature < crowd.bodies.size
  claim if result is some(it) { it.fits(crowd) and it.has_same_terms(self) }
  claim if @fits(crowd) { result == self }

  // It's dropped only when no two creatures could keep it.
  claim if result is none {
    every other: Appointment {
      if other.first.creature < crowd.bodies.size and other.second.creature < crowd.bodies.size {
        not (other.fits(crowd) and other.has_same_terms(self))
      }
    }
  }

  asked = Pair { first: @first.body_to_bring(crowd), second: @second.body_to_bring(crowd) }
  couple = try crowd.couple_for(asked, @first.creature, @second.creature)
  Appointment {
    first: Guest { ..@first, creature: couple.first },
    second: Guest { ..@second, creature: couple.second },
  }
}

spec fn Appointment.has_same_terms(self, other: Appointment) -> Bool {
  @first.has_same_terms(other.first) and @second.has_same_terms(other.second)
}
