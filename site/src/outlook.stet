// Whether the crowd in the square has come to an ending, and can still come to the right answer.
import worker
import ./census { Census, Vote }
import ./judge { Ending, Survey, endings_ahead }
import ./reach { Foresight }
import ./rules { Rule }
import ./square
import ./trial { census_limit }

// The crowd's futures may be searched after every change, so that search has to fit in a frame.
const glance_limit = 400

// A survey starts from the opening census, so that one serves the whole sitting.
data Question { rules: List<Rule>, opening: Census, answer: Vote }

fn Question.survey(self, limit: Size) -> Survey? { judge.survey(@rules, @opening, @answer, limit) }

live question = Question {
  rules: square.sitting.rules,
  opening: Census.of(square.sitting.crowd.at_start),
  answer: square.sitting.answer(),
}

live opening_glance = @question.survey(glance_limit)

// A new sitting can hold meetings before the task restarts, so a survey is kept with its question.
var surveyed: Question? = none
var long_survey: Survey? = none

task look_further {
  run while @opening_glance is none
  restart on @question

  asked = copy @question
  found = (await worker.run(() => asked.survey(census_limit))) else asked.survey(census_limit)
  @surveyed = asked
  @long_survey = found
}

live is_surveyed = @surveyed == @question
live survey: Survey? = if @is_surveyed { @long_survey } else { @opening_glance }

pub live foresight: Foresight = match @survey {
  some(found) => :found(found.reach)
  none => if @is_surveyed { :tangled } else { :pending }
}

live census = square.sitting.crowd.census()
live glance = endings_ahead(@question.rules, @census, glance_limit)

pub live ending: Ending? = match @survey {
  some(found) => found.endings.get(@census)
  none => @glance?.get(@census)
}

pub live is_tangled = @foresight is :tangled and @glance is none
