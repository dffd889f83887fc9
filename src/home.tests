import math { pi }
import ./helpers { walk_of }
import ./walk

test "home is found from the way the walker ends up facing" {
  expect direction_after(walk_of([(0, 1), (0, 2)])) == :behind
  expect direction_after(walk_of([(0, 3), (2, 3)])) == :behind_right
  expect direction_after(walk_of([(0, 3), (-2, 3)])) == :behind_left
  expect direction_after(walk_of([(0, 3), (2, 4), (2, 3)])) == :right
  expect direction_after(walk_of([(0, 3), (-2, 5), (-2, 3), (-2, 2)])) == :ahead
}

test "a walk that ends at home, or a stride from it, has no answer" {
  expect direction_after(walk_of([(0, 3), (2, 3), (2, 3), (2, 3)])) is none
  expect direction_after(walk_of([(0, 3), (2, 3), (2, 3), (2, 2)])) is none
  expect direction_after(walk_of([(0, 3), (2, 3), (2, 3), (2, 1)])) == :ahead
}

test "a walk that ends on or near a boundary has no answer" {
  // Two equal legs with an eighth of a turn between them put home exactly on a boundary.
  expect direction_after(walk_of([(0, 4), (each(-1, 1), 4)])) is none
  expect direction_after(walk_of([(0, 1), (2, 3)])) is none
  expect direction_after(walk_of([(0, 1), (2, 4)])) == :behind
}

// Plots the walk on a map, and returns home's distance and its bearing in degrees.
fn plotted(legs: [Leg]) -> (F64, F64) {
  var east = 0.0, north = 0.0, heading = 0.0
  for leg in legs {
    heading += F64(leg.turn) * pi / 4.0
    east += F64(leg.strides) * heading.sin()
    north += F64(leg.strides) * heading.cos()
  }

  ((east * east + north * north).sqrt(), ((-east).atan2(-north) - heading) * 180.0 / pi)
}

fn check_against_map(legs: Walk) {
  (distance, bearing) = plotted(legs)
  nearest = (bearing / 45.0).round()
  error = (bearing - 45.0 * nearest).abs()
  if direction_after(legs) is some(answer) {
    expect nearest.to_int().map(n => n.floor_mod(8)) == answer.eighths()
    expect distance > 1.999 and error < 14.04
  } else {
    expect distance < 2.07 or error > 14.03
  }
}

fn check_walks_from(start: List<Leg>) {
  if start.size >= 2 { check_against_map(start) }
  if start.size == walk.max_legs { return }
  for turn in -3..=3 {
    for strides in 1..=max_strides { check_walks_from(start + [Leg { turn, strides }]) }
  }
}

test "every walk's answer agrees with a map and a protractor" {
  for strides in 1..=max_strides { check_walks_from([Leg { turn: 0, strides }]) }
}
