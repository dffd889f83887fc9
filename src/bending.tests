import ./helpers { for_each_question, practice_question, question_of, rounds_of, walk_of }
import ./imagined { reconstruct }
import ./verdict { Verdict }
import ./walk { Walk }
import ./walkers { hunches, main_walkers }

// A route's turns in the order that they're walked, in degrees to the right.
fn turns_in(route: Route) -> List<F64> {
  places = route.corners.reversed()
  List.filled_by(places.size - 2, at => {
    (before, after) = (places[at + 1].minus(places[at]), places[at + 2].minus(places[at + 1]))
    across = before.ahead * after.right - before.right * after.ahead
    along = before.ahead * after.ahead + before.right * after.right
    across.atan2(along).to_degrees()
  })
}

// Says whether the route has this walk's turns, each to the same side and from 10° to 170°.
fn turns_as(route: Route, walk: Walk) -> Bool {
  turns = turns_in(route)
  turns.size == walk.size - 1
    and every at, turn in turns { 10.0 <= turn * F64(walk[at + 1].turn.sign()) <= 170.0 }
}

fn practice_route(pointed: Direction) -> Route {
  reconstruct(Round { question: practice_question(), pointed }, :accurate).route
}

// The routes that NOTES.md lets a map bend, in order of preference.
fn routes_to_bend(walk: Walk, verdict: Verdict) -> List<Route> {
  habits: List<Route> = match verdict {
    :habits(named) => named.map(walker => walker.imagine(walk))
    :hunch(hunch) => [hunch.imagine(walk)]
    :accurate | :no_pattern => []
  }

  habits + [Walker.accurate.imagine(walk)]
}

fn true_home(walk: Walk) -> Point { Walker.accurate.imagine(walk).home() }

// Checks the map of an answer that no walker gave, since any other isn't bent.
fn check_bend(round: Round, verdict: Verdict) {
  if main_walkers.any(walker => round.is_predicted_by(walker)) { return }
  if verdict is :hunch(hunch) and round.is_predicted_by(hunch) { return }
  walk = round.question.walk
  routes = routes_to_bend(walk, verdict)
  nearest = routes.min_by(route => route.nearest_way().steps_to(round.pointed)) else panic("none")
  is_true_route =
    turns_as(nearest, walk) and nearest.home().minus(true_home(walk)).distance() < 1e-6
  is_near_miss = round.pointed.steps_to(round.question.right_answer) == 1
  plain = bend_last_turn(nearest, round.pointed)
  drawn = reconstruct(round, verdict).route
  if is_true_route and is_near_miss and not turns_as(plain, walk) {
    expect turns_as(drawn, walk) and drawn.way_home() == round.pointed
  } else {
    expect drawn == plain
  }
}

test "bending changes the last turn, and doesn't flatten the route" {
  route = Walker.accurate.imagine(walk_of([(0, 3), (2, 3), (-3, 1)]))
  corners = bend_last_turn(route, each(Direction.all)).corners
  for (from, to, length) in [(0, 1, 1.0), (1, 2, 3.0), (2, 3, 3.0), (1, 3, 18.0.sqrt())] {
    expect (corners[to].minus(corners[from]).distance() - length).abs() < 0.001
  }
}

test "a route that nearly loops back to its last corner isn't blown up by bending" {
  route = Walker.accurate.imagine(walk_of([(0, 6), (-3, 4), (-2, 4), (-2, 2)]))
  expect bend_last_turn(route, each(Direction.all)).corners.all(corner => corner.distance() < 10.0)
}

test "a near miss isn't drawn as confusing left and right" {
  (seed, keys, at, legs, pointed, side) = each(
    (43, "DQZWW", 2, walk_of([(0, 6), (2, 3), (3, 6)]), Direction.behind_left, 1.0),
    (6, "DAEQWZX", 6, walk_of([(0, 6), (-1, 1), (-2, 4), (-3, 6)]), Direction.behind, -1.0),
  )
  rounds = rounds_of(seed, keys)
  route = reconstruct(rounds[at], verdict.judge(rounds)).route
  expect rounds[at].question.walk == legs and route.corners.size == legs.size + 1
  expect turns_in(route).all(turn => 10.0 <= side * turn <= 170.0) and route.way_home() == pointed
}

test "a near miss keeps its turns if they cancel, and so the hunch's route is the true one" {
  question = question_of([(0, 2), (2, 1), (-2, 6)])
  route = reconstruct(Round { question, pointed: :behind_right }, :hunch(:faces_first_leg)).route
  expect turns_as(route, question.walk) and route.way_home() == :behind_right
}

test "X on the practice walk still turns right" {
  route = practice_route(:behind)
  expect turns_in(route) is [turn] and 10.0 <= turn <= 170.0 and route.way_home() == :behind
}

test "D, W and Z on the practice walk are drawn as any other answer is" {
  legs = practice_question().walk
  expect practice_route(:right) == bend_last_turn(Walker.accurate.imagine(legs), :right)
  expect practice_route(:ahead) == bend_last_turn(Walker.accurate.imagine(legs), :ahead)
  expect practice_route(:behind_left) == Walker.mirrored.imagine(legs)
}

test "the true route keeps its turns when bent for any near miss, and no other map changes" {
  set_time_limit(120s)
  verdict = each(
    [Verdict.accurate, :no_pattern, :habits([:underturning, :forgetful, :mirrored])]
      + main_walkers[1..].map(habit => Verdict.habits([habit]))
      + hunches.map(hunch => Verdict.hunch(hunch))
  )
  for_each_question(question => {
    for pointed in Direction.all { check_bend(Round { question, pointed }, verdict) }
  })
}
