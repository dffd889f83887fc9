// The imaginary walkers that a player is compared with, and what each would answer.
import ./direction { Direction }
import ./home
import ./route { FeltLeg, Route }
import ./walk { Leg, Walk }

const felt_share_of_turn = 2.0 / 3.0
const remembered_legs = 2

pub type Walker = accurate | underturning | forgetful | mirrored

// Returns the route that this walker believes they took.
pub fn Walker.imagine(self, walk: Walk) -> Route {
  match self {
    :accurate => felt_route(walk, 1.0)
    :underturning => felt_route(walk, felt_share_of_turn)
    :forgetful => felt_route(walk.last_items(remembered_legs), 1.0)
    :mirrored => felt_route(walk, -1.0)
  }
}

// Returns the route of these legs, for someone who feels each turn at so many times its size.
pub fn felt_route(legs: [Leg], turn_factor: F64) -> Route {
  Route.of(legs.map(leg => FeltLeg {
    degrees: 45.0 * F64(leg.turn) * turn_factor,
    strides: F64(leg.strides),
  }))
}

// A walk that's fair to ask about, with each walker's answer. The game can't ask about any other.
pub type Question {
  pub readonly walk: Walk,
  pub readonly right_answer: Direction,
  underturning: Direction,
  forgetful: Direction,
  mirrored: Direction,
}
  claim home.is_clearly_toward(@walk, @right_answer)

// Returns none if the walk has no clear answer, for the real route or for an imagined one.
pub fn Question.of(walk: Walk) -> Question? {
  claim if result is some(question) { question.walk == walk }

  Question {
    walk,
    right_answer: try home.direction_after(walk),
    underturning: try Walker.underturning.imagine(walk).way_home(),
    forgetful: try Walker.forgetful.imagine(walk).way_home(),
    mirrored: try Walker.mirrored.imagine(walk).way_home(),
  }
}

pub fn Question.answer_of(self, walker: Walker) -> Direction {
  match walker {
    :accurate => @right_answer
    :underturning => @underturning
    :forgetful => @forgetful
    :mirrored => @mirrored
  }
}
