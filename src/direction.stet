// The eight answers. Each is relative to the way the walker faces, and they're listed clockwise.

pub table Direction | arrow: Str | words: Str {
  ahead             | "↑"        | "straight ahead"
  ahead_right       | "↗"        | "ahead and right"
  right             | "→"        | "to the right"
  behind_right      | "↘"        | "behind and right"
  behind            | "↓"        | "straight behind"
  behind_left       | "↙"        | "behind and left"
  left              | "←"        | "to the left"
  ahead_left        | "↖"        | "ahead and left"
}

// Eighths of a full turn, clockwise from straight ahead.
pub fn Direction.eighths(self) -> Int { Int(self) }

pub fn Direction.degrees(self) -> F64 { 45.0 * F64(@eighths()) }

// How many keys apart two answers are, the short way round.
pub fn Direction.steps_to(self, other: Direction) -> Int {
  steps = (@eighths() - other.eighths()).abs()
  min(steps, 8 - steps)
}

expect Direction.ahead.eighths() == 0 and Direction.left.eighths() == 6
expect Direction.ahead_left.steps_to(:ahead_right) == 2 and Direction.left.steps_to(:right) == 4
