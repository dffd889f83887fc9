import ./direction { Direction }
import ./helpers {
  for_each_question, play, practice_question, question_of, rounds_of, telling_question, walk_of,
  with_every_key,
}
import ./route { Point }
import ./walkers { MainWalker, hunches }
import ./walk { Walk }

fn reconstruct_for(pointed: Direction, verdict: Verdict) -> Imagined {
  reconstruct(Round { question: telling_question(), pointed }, verdict)
}

fn route_of(walker: Walker) -> Route { walker.imagine(telling_question().walk) }

test "a right answer is drawn as the true route" {
  expect reconstruct_for(:right, :habits([:mirrored]))
    == Imagined { route: route_of(:accurate), like: :accurate }
}

test "a habit's route is only put down to that habit if the verdict names it" {
  route = route_of(:mirrored)
  expect reconstruct_for(:left, :habits([:mirrored])) == Imagined { route, like: :mirrored }
  expect reconstruct_for(:left, each(:accurate, :no_pattern, :habits([:forgetful])))
    == Imagined { route, like: none }
}

test "an answer that no walker gave bends the nearest likely route, but not its last leg" {
  imagined = reconstruct_for(:ahead_left, :habits([:mirrored]))
  expect imagined == Imagined { route: route_of(:mirrored).bent_toward(:ahead_left), like: none }
  expect imagined.route.corners[..2] == route_of(:accurate).corners[..2]
}

test "the true route is the one that's bent if it's nearer than the named habit's" {
  expect reconstruct_for(:ahead_right, :habits([:mirrored]))
    == Imagined { route: route_of(:accurate).bent_toward(:ahead_right), like: none }
}

test "bending changes the last turn, and doesn't flatten the route" {
  route = Walker.accurate.imagine(walk_of([(0, 3), (2, 3), (-3, 1)]))
  corners = route.bent_toward(each(Direction.all)).corners
  for (from, to, length) in [(0, 1, 1.0), (1, 2, 3.0), (2, 3, 3.0), (1, 3, 18.0.sqrt())] {
    expect (corners[to].minus(corners[from]).distance() - length).abs() < 0.001
  }
}

test "a route that nearly loops back to its last corner isn't blown up by bending" {
  route = Walker.accurate.imagine(walk_of([(0, 6), (-3, 4), (-2, 4), (-2, 2)]))
  expect route.bent_toward(each(Direction.all)).corners.all(corner => corner.distance() < 10.0)
}

test "the imagined route always has home where the player pointed" (seed: Int, habit: MainWalker) {
  verdict: Verdict = if habit == :accurate { :accurate } else { :habits([habit]) }
  for round in with_every_key(play(seed, question => question.answer_of(habit))) {
    expect reconstruct(round, verdict).route.way_home() == round.pointed
  }
}

test "the imagined route has home where the player pointed, for any walk, key and habits" {
  set_time_limit(120s)
  var named = List<MainWalker>()
  for habit in main_walkers[1..] {
    if each(false, true) { named.push(habit) }
  }

  verdict: Verdict = if named.is_empty() { each(:accurate, :no_pattern) } else { :habits(named) }
  for_each_question(question => {
    for pointed in Direction.all {
      expect reconstruct(Round { question, pointed }, verdict).route.way_home() == pointed
    }
  })
}

test "the imagined route has home where the player pointed, for any walk, key and hunch" {
  set_time_limit(120s)
  verdict = Verdict.hunch(each(hunches))
  for_each_question(question => {
    for pointed in Direction.all {
      expect reconstruct(Round { question, pointed }, verdict).route.way_home() == pointed
    }
  })
}

test "a hunch's route is only used if the hunch was borne out" {
  round = rounds_of(7, "Z")[0]
  walk = round.question.walk
  expect reconstruct(round, :hunch(:faces_first_leg))
    == Imagined { route: Walker.faces_first_leg.imagine(walk), like: :faces_first_leg }
  expect reconstruct(round, each(:accurate, :no_pattern))
    == Imagined { route: Walker.accurate.imagine(walk).bent_toward(:behind_left), like: none }
}

test "someone who still faces the way they set off imagines the first leg pointing up" {
  route = reconstruct(rounds_of(7, "Z")[0], :hunch(:faces_first_leg)).route
  first_leg = route.corners[2].minus(route.home())
  expect first_leg.right.abs() < 0.001 and (first_leg.ahead - 6.0).abs() < 0.001
  expect route.way_home() == :behind_left
}

test "where the hunch is unsure, its route is still bent if it's the nearer one" {
  question = rounds_of(1, "CC")[1].question
  route = Walker.feels_half.imagine(question.walk)
  real = Walker.accurate.imagine(question.walk)

  // Home seems to be between → and ↘, and is really ↖.
  expect route.way_home() is none and route.nearest_way() == :behind_right
  for (pointed, nearer) in [(Direction.behind, route), (Direction.ahead, real)] {
    expect reconstruct(Round { question, pointed }, :hunch(:feels_half))
      == Imagined { route: nearer.bent_toward(pointed), like: none }
  }
}

// A route's turns in the order that they're walked, in degrees to the right.
fn turns_in(route: Route) -> List<F64> {
  places = route.corners.reversed()
  List.filled_by(places.size - 2, at => {
    (before, after) = (places[at + 1].minus(places[at]), places[at + 2].minus(places[at + 1]))
    across = before.ahead * after.right - before.right * after.ahead
    along = before.ahead * after.ahead + before.right * after.right
    across.atan2(along).to_degrees()
  })
}

test "a near miss isn't drawn as confusing left and right" {
  (seed, keys, at, legs, pointed, side) = each(
    (43, "DQZWW", 2, walk_of([(0, 6), (2, 3), (3, 6)]), Direction.behind_left, 1.0),
    (6, "DAEQWZX", 6, walk_of([(0, 6), (-1, 1), (-2, 4), (-3, 6)]), Direction.behind, -1.0),
  )
  rounds = rounds_of(seed, keys)
  route = reconstruct(rounds[at], verdict.judge(rounds)).route
  expect rounds[at].question.walk == legs and route.corners.size == legs.size + 1
  expect turns_in(route).all(turn => 10.0 <= side * turn <= 170.0) and route.way_home() == pointed
}

test "a near miss keeps its turns if they cancel, and so the hunch's route is the true one" {
  question = question_of([(0, 2), (2, 1), (-2, 6)])
  route = reconstruct(Round { question, pointed: :behind_right }, :hunch(:faces_first_leg)).route
  expect turns_as(route, question.walk) and route.way_home() == :behind_right
}

fn practice_route(pointed: Direction) -> Route {
  reconstruct(Round { question: practice_question(), pointed }, :accurate).route
}

test "X on the practice walk still turns right" {
  route = practice_route(:behind)
  expect turns_in(route) is [turn] and 10.0 <= turn <= 170.0 and route.way_home() == :behind
}

test "D, W and Z on the practice walk are drawn as any other answer is" {
  legs = practice_question().walk
  expect practice_route(:right) == Walker.accurate.imagine(legs).bent_toward(:right)
  expect practice_route(:ahead) == Walker.accurate.imagine(legs).bent_toward(:ahead)
  expect practice_route(:behind_left) == Walker.mirrored.imagine(legs)
}

// Says whether the route has this walk's turns, each to the same side and from 10° to 170°.
fn turns_as(route: Route, walk: Walk) -> Bool {
  turns = turns_in(route)
  turns.size == walk.size - 1
    and every at, turn in turns { 10.0 <= turn * F64(walk[at + 1].turn.sign()) <= 170.0 }
}

// The routes that NOTES.md lets a map bend, in order of preference.
fn routes_to_bend(walk: Walk, verdict: Verdict) -> List<Route> {
  habits: List<Route> = match verdict {
    :habits(named) => named.map(walker => walker.imagine(walk))
    :hunch(hunch) => [hunch.imagine(walk)]
    :accurate | :no_pattern => []
  }

  habits + [Walker.accurate.imagine(walk)]
}

// Checks the map of an answer that no walker gave, since any other isn't bent.
fn check_bend(round: Round, verdict: Verdict) {
  if main_walkers.any(walker => round.is_predicted_by(walker)) { return }
  if verdict is :hunch(hunch) and round.is_predicted_by(hunch) { return }
  walk = round.question.walk
  routes = routes_to_bend(walk, verdict)
  nearest = routes.min_by(route => route.nearest_way().steps_to(round.pointed)) else panic("none")
  is_true_route =
    turns_as(nearest, walk) and nearest.home().minus(true_home(walk)).distance() < 1e-6
  is_near_miss = round.pointed.steps_to(round.question.right_answer) == 1
  plain = nearest.bent_toward(round.pointed)
  drawn = reconstruct(round, verdict).route
  if is_true_route and is_near_miss and not turns_as(plain, walk) {
    expect turns_as(drawn, walk) and drawn.way_home() == round.pointed
  } else {
    expect drawn == plain
  }
}

fn true_home(walk: Walk) -> Point { Walker.accurate.imagine(walk).home() }

test "the true route keeps its turns when bent for any near miss, and no other map changes" {
  set_time_limit(120s)
  verdict = each(
    [Verdict.accurate, :no_pattern, :habits([:underturning, :forgetful, :mirrored])]
      + main_walkers[1..].map(habit => Verdict.habits([habit]))
      + hunches.map(hunch => Verdict.hunch(hunch))
  )
  for_each_question(question => {
    for pointed in Direction.all { check_bend(Round { question, pointed }, verdict) }
  })
}
