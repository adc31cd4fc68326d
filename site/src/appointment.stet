// A meeting that's still to come, with any bodies that the player asked for.
import ./body { Body }
import ./crowd { Couple, Crowd }

// One who was picked by its body type has to bring that body. Any other comes as it is.
pub data Guest { creature: Size, body: Body? = none }

pub data Appointment { couple: Couple, first_body: Body? = none, second_body: Body? = none }

pub fn Guest.fits(self, crowd: Crowd) -> Bool { @body is none or @body == crowd.bodies[@creature] }

// Whether its two would now bring exactly the bodies that were asked for.
pub fn Appointment.fits(self, crowd: Crowd) -> Bool {
  Guest { creature: @couple.first, body: @first_body }.fits(crowd)
    and Guest { creature: @couple.second, body: @second_body }.fits(crowd)
}
