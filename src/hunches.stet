// Eight more imaginary walkers. With so many, one could fit by luck, so each is only a hunch until
// it has been tested on new walks.
import ./direction { Direction }
import ./route { Route }
import ./walk { Walk }
import ./walkers { Question, Walker, felt_route }

// A tie goes to the earliest.
pub type Hunch =
  | faces_first_leg
  | points_away
  | feels_third
  | feels_half
  | feels_five_sixths
  | adds_sixth
  | adds_third
  | adds_half

// Returns the route that this walker believes they took.
pub fn Hunch.imagine(self, walk: Walk) -> Route {
  match self {
    :faces_first_leg => Walker.accurate.imagine(walk).turned(walk[1..].sum(leg => leg.turn))
    :points_away => Walker.accurate.imagine(walk).turned(4)
    :feels_third => felt_route(walk, 1.0 / 3.0)
    :feels_half => felt_route(walk, 1.0 / 2.0)
    :feels_five_sixths => felt_route(walk, 5.0 / 6.0)
    :adds_sixth => felt_route(walk, 7.0 / 6.0)
    :adds_third => felt_route(walk, 4.0 / 3.0)
    :adds_half => felt_route(walk, 3.0 / 2.0)
  }
}

// Returns none if this walker would be unsure. The first two never are, as a question is fair.
pub fn Hunch.answer(self, question: Question) -> Direction? { @imagine(question.walk).way_home() }
