// Whether the crowd in the square has come to an ending.
import worker
import ./census { Census }
import ./judge { Ending, endings_ahead }
import ./square
import ./trial { census_limit }

// The crowd's futures are searched after every change, so that search has to fit in a frame.
const glance_limit = 400

type Survey = pending | found(Map<Census, Ending>) | tangled

live rules = square.sitting.rules
live opening = Census.of(square.sitting.crowd.at_start)
live census = square.sitting.crowd.census()
live glance = endings_ahead(@rules, @census, glance_limit)

var survey = Survey.pending

// This starts from the opening census, so that one search serves the whole sitting.
task look_further {
  run while @glance is none
  restart on @rules, @opening

  @survey = :pending
  (etiquette, start) = (copy @rules, copy @opening)
  endings = (await worker.run(() => endings_ahead(etiquette, start, census_limit)))
    else endings_ahead(etiquette, start, census_limit)
  @survey = if endings is some(found) { :found(found) } else { :tangled }
}

pub live ending: Ending? = if @glance is some(endings) {
  endings.get(@census)
} else if @survey is :found(endings) {
  endings.get(@census)
} else {
  none
}

pub live is_tangled = @glance is none and @survey is :tangled
