// The eight answers. Each is relative to the way the walker faces, and they're listed clockwise.

pub table Direction | arrow: Str | words: Str {
  ahead             | "↑"        | "straight ahead"
  ahead_right       | "↗"        | "ahead and right"
  right             | "→"        | "to the right"
  behind_right      | "↘"        | "behind and right"
  behind            | "↓"        | "straight behind"
  behind_left       | "↙"        | "behind and left"
  left              | "←"        | "to the left"
  ahead_left        | "↖"        | "ahead and left"
}

// Eighths of a full turn, clockwise from straight ahead.
pub fn Direction.eighths(self) -> Int { Int(self) }

pub fn Direction.degrees(self) -> F64 { 45.0 * F64(@eighths()) }

expect Direction.ahead.eighths() == 0 and Direction.left.eighths() == 6
