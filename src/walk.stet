// A walk as the player is shown it: strides and turns, starting from home.

pub const max_strides = 6
pub const max_legs = 4

pub type Strides = Int where 1 <= it <= max_strides

// Eighths of a full turn. Positive is to the right.
pub type Turn = Int where -3 <= it <= 3

// A turn on the spot, and then some strides straight ahead.
pub data Leg { turn: Turn, strides: Strides }

// The first leg's turn is 0, since turning at home makes no difference to the way back.
pub type Walk = List<Leg> where 2 <= it.size <= max_legs

// One flash on the screen.
pub type Cue = at_home | strides(Strides) | turn(Turn)

pub fn cues(walk: Walk) -> List<Cue> {
  // Every turn and every count of strides is shown, in the order that they're walked.
  claim result == [Cue.at_home] + walk.flat_map(leg => cues_of_leg(leg))

  var all: List<Cue> = [:at_home]
  for leg in walk {
    if leg.turn != 0 { all.push(:turn(leg.turn)) }
    all.push(:strides(leg.strides))
  }

  all
}

spec fn cues_of_leg(leg: Leg) -> [Cue] {
  if leg.turn == 0 { [:strides(leg.strides)] } else { [:turn(leg.turn), :strides(leg.strides)] }
}

expect cues([Leg { turn: 0, strides: 3 }, Leg { turn: -2, strides: 1 }])
  == [:at_home, :strides(3), :turn(-2), :strides(1)]
