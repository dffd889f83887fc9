// Where home really is. Every turn is a multiple of 45°, so this is worked out in whole numbers,
// with no rounding.
import ./direction { Direction }
import ./walk { Leg, Walk, max_strides }

// Home has to be at least this many strides away, in the direction of the answer.
const min_fair_distance = 2

// It can be one stride to the side for every four in that direction. That's about 14°, and the
// boundary with the next answer is at 22.5°.
const min_slope = 4

// Returns the direction of home at the end of the walk. Returns none if it wouldn't be fair to ask,
// because home is too close, or too near the boundary between two answers.
pub fn direction_after(walk: Walk) -> Direction? {
  claim if result is some(answer) { is_clearly_toward(walk, answer) }
  claim if result is none {
    every answer in Direction.all { not is_clearly_toward(walk, answer) }
  }

  home = offset_after(walk)
  Direction.all.first_where(answer => home.lies_toward(answer))
}

// The way to home, as a number of strides along each of four lines through the walker.
data Offset { ahead: Int = 0, ahead_right: Int = 0, right: Int = 0, behind_right: Int = 0 }

fn offset_after(walk: Walk) -> Offset {
  claim result.is_within(max_strides * walk.size)
  claim every bearing in 0..8 { result.along(bearing) == distance_along(walk, bearing) }

  var home = Offset {}
  for at, leg in walk {
    invariant home.is_within(max_strides * at)
    invariant every bearing in 0..8 { home.along(bearing) == distance_along(walk[..at], bearing) }

    home = home.after_turn(leg.turn)
    home.ahead -= leg.strides
  }

  home
}

// The same place, once the walker has turned to the right by so many eighths.
fn Offset.after_turn(self, eighths: Int) -> Offset {
  claim every bearing in 0..8 {
    result.along(bearing) == @along((bearing + eighths).floor_mod(8))
  }

  Offset {
    ahead: @strides_toward(eighths),
    ahead_right: @strides_toward(eighths + 1),
    right: @strides_toward(eighths + 2),
    behind_right: @strides_toward(eighths + 3),
  }
}

fn Offset.strides_toward(self, eighths: Int) -> Int {
  match eighths.floor_mod(8) {
    0 => @ahead
    1 => @ahead_right
    2 => @right
    3 => @behind_right
    4 => -@ahead
    5 => -@ahead_right
    6 => -@right
    else => -@behind_right
  }
}

fn Offset.lies_toward(self, answer: Direction) -> Bool {
  claim if @is_within(24) {
    result == is_clear(@along(Int(answer)), @along((Int(answer) + 2) % 8))
  }

  home = @after_turn(answer.eighths())
  ahead = Length { whole: home.ahead, diagonals: home.ahead_right - home.behind_right }
  right = Length { whole: home.right, diagonals: home.ahead_right + home.behind_right }
  ahead.is_at_least(Length { whole: min_fair_distance, diagonals: 0 })
    and ahead.is_at_least(right.times(min_slope))
    and ahead.is_at_least(right.times(-min_slope))
}

// Exactly `whole + diagonals / √2` strides.
data Length { whole: Int, diagonals: Int }

fn Length.times(self, factor: Int) -> Length {
  Length { whole: @whole * factor, diagonals: @diagonals * factor }
}

fn Length.is_at_least(self, other: Length) -> Bool {
  is_nonnegative(@whole - other.whole, @diagonals - other.diagonals)
}

// Says whether `whole + diagonals / √2` is at least 0.
fn is_nonnegative(whole: Int, diagonals: Int) -> Bool {
  claim if -240 <= diagonals <= 240 { result == (whole * stride + diagonals * diagonal >= 0) }

  // If the two parts have opposite signs, their squares say which is larger.
  if diagonals >= 0 {
    whole >= 0 or diagonals * diagonals >= 2 * whole * whole
  } else {
    whole > 0 and 2 * whole * whole >= diagonals * diagonals
  }
}

// The rest says what the claims mean, in plain trigonometry. Distances are in ten-millionths of a
// stride, which `is_nonnegative` claims is fine enough to settle every comparison as √2 would.
const stride = 10_000_000
const diagonal = 7_071_068

// Home is at least 2 strides that way, and at most a quarter as far to either side.
pub spec fn is_clearly_toward(legs: [Leg], answer: Direction) -> Bool {
  is_clear(distance_along(legs, Int(answer)), distance_along(legs, (Int(answer) + 2) % 8))
}

spec fn is_clear(along: Int, aside: Int) -> Bool {
  along >= 2 * stride and -along <= 4 * aside <= along
}

// How far home lies along a bearing, which is in eighths from the way the walker ends up facing.
spec fn distance_along(legs: [Leg], bearing: Int) -> Int {
  last = legs.last() else return 0
  before = distance_along(legs[..legs.size - 1], (bearing + last.turn).floor_mod(8))
  before - projected(last.strides, bearing)
}

// `strides` times the cosine of an angle.
spec fn projected(strides: Int, eighths: Int) -> Int {
  match eighths.floor_mod(8) {
    0 => strides * stride
    1 | 7 => strides * diagonal
    2 | 6 => 0
    3 | 5 => -strides * diagonal
    else => -strides * stride
  }
}

spec fn Offset.along(self, bearing: Int) -> Int {
  projected(@ahead, bearing)
    + projected(@ahead_right, bearing - 1)
    + projected(@right, bearing - 2)
    + projected(@behind_right, bearing - 3)
}

spec fn Offset.is_within(self, strides: Int) -> Bool {
  @ahead.abs() + @ahead_right.abs() + @right.abs() + @behind_right.abs() <= strides
}
