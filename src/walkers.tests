import ./helpers { for_each_walk, telling_question, walk_of }
import ./route { Point }

fn is_near(point: Point, right: F64, ahead: F64) -> Bool {
  point.minus(Point { right, ahead }).distance() < 0.001
}

test "each walker imagines home in a different place" {
  walk = walk_of([(0, 3), (2, 4), (2, 3)])
  expect is_near(Walker.accurate.imagine(walk).home(), 4.0, 0.0)
  expect is_near(Walker.mirrored.imagine(walk).home(), -4.0, 0.0)
  expect is_near(Walker.forgetful.imagine(walk).home(), 4.0, -3.0)

  // Each right angle feels like 60°.
  expect is_near(Walker.underturning.imagine(walk).home(), 6.062, -3.5)
}

test "a question has each walker's answer" {
  answers = main_walkers.map(walker => telling_question().answer_of(walker))
  expect answers == [:right, :behind_right, :behind, :left]
}

test "a walk isn't a question if a habit would leave a walker between two answers" {
  walk = walk_of([(0, 2), (2, 4), (1, 4)])
  expect home.direction_after(walk) == :behind_right
  expect Walker.forgetful.imagine(walk).way_home() is none
  expect Question.of(walk) is none
}

test "the route that's drawn as true agrees with the exact answer" (walk: Walk) {
  answer = home.direction_after(walk) else return
  expect Walker.accurate.imagine(walk).way_home() == answer
  expect Walker.mirrored.imagine(walk).way_home() == Direction.all[(8 - answer.eighths()) % 8]
}

// A model of the walkers, from NOTES.md. It walks forward from home, and shares none of their code.
data Sketch { corners: List<(F64, F64)>, heading: F64 }

fn Sketch.of(walk: Walk, walker: Walker) -> Sketch {
  match walker {
    :accurate => Sketch.of_legs(walk, 45.0)
    :underturning => Sketch.of_legs(walk, 30.0)
    :forgetful => Sketch.of_legs(walk[walk.size - 2..], 45.0)
    :mirrored => Sketch.of_legs(walk, -45.0)
    :faces_first_leg => Sketch { ..Sketch.of_legs(walk, 45.0), heading: 0.0 }
    :points_away => {
      real = Sketch.of_legs(walk, 45.0)
      Sketch { ..real, heading: real.heading + 180.0.to_radians() }
    }
    :feels_third => Sketch.of_legs(walk, 15.0)
    :feels_half => Sketch.of_legs(walk, 22.5)
    :feels_five_sixths => Sketch.of_legs(walk, 37.5)
    :adds_sixth => Sketch.of_legs(walk, 52.5)
    :adds_third => Sketch.of_legs(walk, 60.0)
    :adds_half => Sketch.of_legs(walk, 67.5)
  }
}

// Each 45° of a turn is felt as so many degrees.
fn Sketch.of_legs(legs: [Leg], degrees: F64) -> Sketch {
  var corners: List<(F64, F64)> = [(0.0, 0.0)], east = 0.0, north = 0.0, heading = 0.0
  for leg in legs {
    heading += (degrees * F64(leg.turn)).to_radians()
    east += F64(leg.strides) * heading.sin()
    north += F64(leg.strides) * heading.cos()
    corners.push((east, north))
  }

  Sketch { corners, heading }
}

// How far a corner is to the walker's right, and ahead of them, at the end of the walk.
fn Sketch.seen_from_end(self, corner: Size) -> (F64, F64) {
  end = @corners[@corners.size - 1]
  (east, north) = (@corners[corner].0 - end.0, @corners[corner].1 - end.1)
  (sin, cos) = (@heading.sin(), @heading.cos())
  (east * cos - north * sin, east * sin + north * cos)
}

fn Sketch.answer(self) -> Direction? {
  (right, ahead) = @seen_from_end(0)
  bearing = right.atan2(ahead).to_degrees()
  key = (bearing / 45.0).round()
  if right * right + ahead * ahead < 1.5 * 1.5 or (bearing - 45.0 * key).abs() > 19.0 {
    return none
  }

  Direction.all[(try key.to_int()).floor_mod(8)]
}

fn Sketch.check_route(self, route: Route) {
  corners = route.corners.reversed()
  expect corners.size == @corners.size
  for at, corner in corners {
    (right, ahead) = @seen_from_end(at)
    expect is_near(corner, right, ahead)
  }
}

test "on every walk, each walker imagines the route that the model sketches" {
  set_time_limit(120s)
  walker = each(main_walkers)
  for_each_walk(each(2, 3, 4), walk => Sketch.of(walk, walker).check_route(walker.imagine(walk)))
}

test "a walk is a question just if all four walkers are sure, and it has the model's answers" {
  set_time_limit(120s)
  for_each_walk(each(2, 3, 4), walk => {
    modeled = main_walkers.filter_map(walker => Sketch.of(walk, walker).answer())
    if Question.of(walk) is some(question) {
      expect main_walkers.map(walker => question.answer_of(walker)) == modeled
    } else {
      expect modeled.size < 4 or home.direction_after(walk) is none
    }
  })
}

test "on every question, each hunch has the model's route and answer, or is unsure as it is" {
  set_time_limit(120s)
  for_each_walk(each(3, 4), walk => {
    question = Question.of(walk) else return
    for hunch in hunches {
      sketch = Sketch.of(walk, hunch)
      sketch.check_route(hunch.imagine(walk))
      expect hunch.answer(question) == sketch.answer()
    }

    expect Walker.faces_first_leg.answer(question) is not none
    expect Walker.points_away.answer(question)?.steps_to(question.right_answer) == 4
  })
}
