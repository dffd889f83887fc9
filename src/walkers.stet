// The imaginary walkers that a player is compared with, and what each would answer.
import ./direction { Direction }
import ./home
import ./route { FeltLeg, Route }
import ./walk { Leg, Walk }

const remembered_legs = 2

pub type Walker =
  | accurate
  | underturning
  | forgetful
  | mirrored
  | faces_first_leg
  | points_away
  | feels_third
  | feels_half
  | feels_five_sixths
  | adds_sixth
  | adds_third
  | adds_half

// Every player is compared with the first four, who are each sure of an answer to every question.
pub type MainWalker = Walker where it is :accurate | :underturning | :forgetful | :mirrored

pub const main_walkers: List<MainWalker> = Walker.all.filter_map(walker => MainWalker.of(walker))

// With eight more, one could fit by luck, so each is only a hunch until it has been tested on new
// walks. A tie goes to the earliest.
pub type Hunch = Walker where it is not :accurate | :underturning | :forgetful | :mirrored

pub const hunches: List<Hunch> = Walker.all.filter_map(walker => Hunch.of(walker))

expect main_walkers.size == 4 and hunches.size == 8

// Returns the route that this walker believes they took.
pub fn Walker.imagine(self, walk: Walk) -> Route {
  match self {
    :accurate => felt_route(walk, 1.0)
    :underturning => felt_route(walk, 2.0 / 3.0)
    :forgetful => felt_route(walk.last_items(remembered_legs), 1.0)
    :mirrored => felt_route(walk, -1.0)
    :faces_first_leg => felt_route(walk, 1.0).turned(walk[1..].sum(leg => leg.turn))
    :points_away => felt_route(walk, 1.0).turned(4)
    :feels_third => felt_route(walk, 1.0 / 3.0)
    :feels_half => felt_route(walk, 1.0 / 2.0)
    :feels_five_sixths => felt_route(walk, 5.0 / 6.0)
    :adds_sixth => felt_route(walk, 7.0 / 6.0)
    :adds_third => felt_route(walk, 4.0 / 3.0)
    :adds_half => felt_route(walk, 3.0 / 2.0)
  }
}

// Returns the route of these legs, for someone who feels each turn at so many times its size.
pub fn felt_route(legs: [Leg], turn_factor: F64) -> Route {
  Route.of(legs.map(leg => FeltLeg {
    degrees: 45.0 * F64(leg.turn) * turn_factor,
    strides: F64(leg.strides),
  }))
}

// A walk that's fair to ask about, with each main walker's answer. The game can't ask about any
// other.
pub type Question {
  pub readonly walk: Walk,
  pub readonly right_answer: Direction,
  answers: [Direction; 4],  // in the order of `main_walkers`
}
  claim @answers[0] == @right_answer
  claim home.is_clearly_toward(@walk, @right_answer)

// Returns none if the walk has no clear answer, for the real route or for an imagined one.
pub fn Question.of(walk: Walk) -> Question? {
  claim if result is some(question) { question.walk == walk }

  right_answer = try home.direction_after(walk)
  answers = [
    right_answer,
    try Walker.underturning.imagine(walk).way_home(),
    try Walker.forgetful.imagine(walk).way_home(),
    try Walker.mirrored.imagine(walk).way_home(),
  ]

  Question { walk, right_answer, answers }
}

pub fn Question.answer_of(self, walker: MainWalker) -> Direction { @answers[Int(walker)] }

// Returns none if this walker would be unsure, which only a hunch can be.
pub fn Walker.answer(self, question: Question) -> Direction? {
  if MainWalker.of(self) is some(walker) { return question.answer_of(walker) }
  @imagine(question.walk).way_home()
}
