import ./helpers { telling_question, walk_of }
import ./route { Point }

fn is_near(point: Point, right: F64, ahead: F64) -> Bool {
  point.minus(Point { right, ahead }).distance() < 0.001
}

test "each walker imagines home in a different place" {
  walk = walk_of([(0, 3), (2, 4), (2, 3)])
  expect is_near(Walker.accurate.imagine(walk).home(), 4.0, 0.0)
  expect is_near(Walker.mirrored.imagine(walk).home(), -4.0, 0.0)
  expect is_near(Walker.forgetful.imagine(walk).home(), 4.0, -3.0)

  // Each right angle feels like 60°.
  expect is_near(Walker.underturning.imagine(walk).home(), 6.062, -3.5)
}

test "a question has each walker's answer" {
  answers = Walker.all.map(walker => telling_question().answer_of(walker))
  expect answers == [:right, :behind_right, :behind, :left]
}

test "a walk isn't a question if a habit would leave a walker between two answers" {
  walk = walk_of([(0, 2), (2, 4), (1, 4)])
  expect home.direction_after(walk) == :behind_right
  expect Walker.forgetful.imagine(walk).way_home() is none
  expect Question.of(walk) is none
}

test "the route that's drawn as true agrees with the exact answer" (walk: Walk) {
  answer = home.direction_after(walk) else return
  expect Walker.accurate.imagine(walk).way_home() == answer
  expect Walker.mirrored.imagine(walk).way_home() == Direction.all[(8 - answer.eighths()) % 8]
}
