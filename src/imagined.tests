import ./bending { bend_last_turn }
import ./direction { Direction }
import ./helpers { for_each_question, play, rounds_of, telling_question, with_every_key }
import ./walkers { MainWalker, hunches }

fn reconstruct_for(pointed: Direction, verdict: Verdict) -> Imagined {
  reconstruct(Round { question: telling_question(), pointed }, verdict)
}

fn route_of(walker: Walker) -> Route { walker.imagine(telling_question().walk) }

test "a right answer is drawn as the true route" {
  expect reconstruct_for(:right, :habits([:mirrored]))
    == Imagined { route: route_of(:accurate), like: :accurate }
}

test "a habit's route is only put down to that habit if the verdict names it" {
  route = route_of(:mirrored)
  expect reconstruct_for(:left, :habits([:mirrored])) == Imagined { route, like: :mirrored }
  expect reconstruct_for(:left, each(:accurate, :no_pattern, :habits([:forgetful])))
    == Imagined { route, like: none }
}

test "an answer that no walker gave bends the nearest likely route, but not its last leg" {
  imagined = reconstruct_for(:ahead_left, :habits([:mirrored]))
  expect imagined
    == Imagined { route: bend_last_turn(route_of(:mirrored), :ahead_left), like: none }
  expect imagined.route.corners[..2] == route_of(:accurate).corners[..2]
}

test "the true route is the one that's bent if it's nearer than the named habit's" {
  expect reconstruct_for(:ahead_right, :habits([:mirrored]))
    == Imagined { route: bend_last_turn(route_of(:accurate), :ahead_right), like: none }
}

test "the imagined route always has home where the player pointed" (seed: Int, habit: MainWalker) {
  verdict: Verdict = if habit == :accurate { :accurate } else { :habits([habit]) }
  for round in with_every_key(play(seed, question => question.answer_of(habit))) {
    expect reconstruct(round, verdict).route.way_home() == round.pointed
  }
}

test "the imagined route has home where the player pointed, for any walk, key and habits" {
  set_time_limit(120s)
  var named = List<MainWalker>()
  for habit in main_walkers[1..] {
    if each(false, true) { named.push(habit) }
  }

  verdict: Verdict = if named.is_empty() { each(:accurate, :no_pattern) } else { :habits(named) }
  for_each_question(question => {
    for pointed in Direction.all {
      expect reconstruct(Round { question, pointed }, verdict).route.way_home() == pointed
    }
  })
}

test "the imagined route has home where the player pointed, for any walk, key and hunch" {
  set_time_limit(120s)
  verdict = Verdict.hunch(each(hunches))
  for_each_question(question => {
    for pointed in Direction.all {
      expect reconstruct(Round { question, pointed }, verdict).route.way_home() == pointed
    }
  })
}

test "a hunch's route is only used if the hunch was borne out" {
  round = rounds_of(7, "Z")[0]
  walk = round.question.walk
  expect reconstruct(round, :hunch(:faces_first_leg))
    == Imagined { route: Walker.faces_first_leg.imagine(walk), like: :faces_first_leg }
  expect reconstruct(round, each(:accurate, :no_pattern))
    == Imagined { route: bend_last_turn(Walker.accurate.imagine(walk), :behind_left), like: none }
}

test "someone who still faces the way they set off imagines the first leg pointing up" {
  route = reconstruct(rounds_of(7, "Z")[0], :hunch(:faces_first_leg)).route
  first_leg = route.corners[2].minus(route.home())
  expect first_leg.right.abs() < 0.001 and (first_leg.ahead - 6.0).abs() < 0.001
  expect route.way_home() == :behind_left
}

test "where the hunch is unsure, its route is still bent if it's the nearer one" {
  question = rounds_of(1, "CC")[1].question
  route = Walker.feels_half.imagine(question.walk)
  real = Walker.accurate.imagine(question.walk)

  // Home seems to be between → and ↘, and is really ↖.
  expect route.way_home() is none and route.nearest_way() == :behind_right
  for (pointed, nearer) in [(Direction.behind, route), (Direction.ahead, real)] {
    expect reconstruct(Round { question, pointed }, :hunch(:feels_half))
      == Imagined { route: bend_last_turn(nearer, pointed), like: none }
  }
}
