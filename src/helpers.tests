// Shared by the tests of several modules.
import ./walk { Leg, Strides, Turn, Walk }
import ./walkers { Question }

pub fn walk_of(legs: [(Turn, Strides)]) -> Walk {
  legs.map(((turn, strides)) => Leg { turn, strides })
}

// The accurate walker answers →, the underturning ↘, the forgetful ↓ and the mirrored ←.
pub fn telling_question() -> Question {
  Question.of(walk_of([(0, 6), (2, 1), (1, 3)])) else panic("it has no clear answer")
}
