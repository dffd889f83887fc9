import codec
import random
import sha256
import ./helpers { for_each_walk, play, telling_question }
import ./route { FeltLeg, Route }
import ./verdict { Verdict, judge, usual_rounds, rounds_with_trial }
import ./walkers { Walker, hunches }

fn verdict_of(walker: MainWalker) -> Verdict {
  if walker == :accurate { :accurate } else { :habits([walker]) }
}

// How many of 40 games end with a verdict that passes this test.
fn games_where(answer: fn(Question) -> Direction, passes: fn(Verdict) -> Bool) -> Int {
  var count = 0
  for seed in 0..40 {
    if passes(judge(play(seed, answer))) { count += 1 }
  }

  count
}

// A person who remembers this many legs, feels each turn at this share of its size, and misjudges
// every turn and leg a little.
fn unsteady_answer(question: Question, remembered: Size, share: F64, edit rng: Rng) -> Direction {
  var legs = List<FeltLeg>()
  for leg in question.walk.last_items(remembered) {
    degrees = 45.0 * F64(leg.turn) * share + 12.0 * rng.normal()
    legs.push(FeltLeg { degrees, strides: F64(leg.strides) * (1.0 + 0.15 * rng.normal()) })
  }

  eighths = (Route.of(legs).home().degrees() / 45.0).round().to_int() else panic("not a number")
  Direction.all[eighths.floor_mod(8)]
}

test "a player who always answers as one walker does is told so" (seed: Int, walker: MainWalker) {
  expect judge(play(seed, question => question.answer_of(walker))) == verdict_of(walker)
}

test "an unsteady player's habit is still found in most games" {
  (remembered, share, walker) = each(
    (4, 1.0, Walker.accurate),
    (4, 0.55, Walker.underturning),
    (4, 0.7, Walker.underturning),
    (2, 1.0, Walker.forgetful),
    (4, -1.0, Walker.mirrored),
  )
  var rng = random.new(1)
  found = games_where(
    question => unsteady_answer(question, remembered, share, edit rng),
    verdict => verdict == verdict_of(walker),
  )
  expect found >= 34
}

test "leaning on one key doesn't look like a habit" {
  key = each(Direction.all)
  expect games_where(_ => key, verdict => verdict != :no_pattern) == 0
}

test "guessing seldom looks like a habit" {
  var rng = random.new(1)
  expect games_where(_ => Direction.all[rng.below(8)], verdict => verdict is :habits(_)) <= 6
}

// The lab repeats games by their seeds, so a change to the verdict mustn't change the walks.
test "a seed keeps giving the same walks for the same answers" {
  var walks = ""
  for seed in 0..100 {
    var rng = random.new(seed)
    steady = play(seed, question => question.answer_of(main_walkers[seed % 4]))
    for round in steady + play(seed, _ => Direction.all[rng.below(8)]) {
      for leg in round.question.walk { walks.add("{leg.turn} {leg.strides} ") }
    }
  }

  expect codec.hex(sha256.sha256(walks))
    == "232c64d5ca9656fa4ecaf03c697c1edde5fb515e1ae58faad8eb914b4fac18f3"
}

test "walks grow from three legs to four" {
  played = play(1, question => question.right_answer)
  expect played.map(round => round.question.walk.size) == [3, 3, 3, 3, 3, 3, 4, 4, 4, 4]
}

test "walks use every turn and every length, but never two turns of 135°" {
  var turns_seen = Set<Int>(), strides_seen = Set<Int>()
  for seed in 0..20 {
    for round in play(seed, question => question.right_answer) {
      legs = round.question.walk
      expect legs.count(leg => leg.turn is -3 | 3) <= 1
      for leg in legs[1..] {
        turns_seen.add(45 * leg.turn)
        strides_seen.add(leg.strides)
      }
    }
  }

  expect turns_seen.keys().sorted() == [-135, -90, -45, 45, 90, 135]
  expect strides_seen.keys().sorted() == [1, 2, 3, 4, 5, 6]
}

test "the next walk depends on the answers so far" {
  accurate = play(1, question => question.right_answer)
  forgetful = play(1, question => question.answer_of(:forgetful))
  expect accurate[0].question == forgetful[0].question
  expect accurate.map(round => round.question) != forgetful.map(round => round.question)
}

test "a near miss counts toward a walker when the next walk is picked" {
  near_accurate = [Round { question: telling_question(), pointed: :ahead_right }]
  near_mirrored = [Round { question: telling_question(), pointed: :ahead_left }]
  expect belief(near_accurate, :accurate) > 0.5 and belief(near_mirrored, :mirrored) > 0.5

  // No walker gave either answer, so the scores are the same and only the beliefs differ.
  var differing = 0
  for seed in 0..20 {
    var one = random.new(seed), other = random.new(seed)
    if next_question(near_accurate, edit one) != next_question(near_mirrored, edit other) {
      differing += 1
    }
  }

  expect differing > 0
}

test "a walk is worth more if it separates the walkers who are still in the running" {
  // The accurate and forgetful walkers are two keys apart, and the mirrored one is opposite.
  question = telling_question()
  expect information(question, [1.0, 0.0, 0.0, 0.0]) == 0.0
  expect information(question, [0.5, 0.5, 0.0, 0.0]) < information(question, [0.5, 0.0, 0.5, 0.0])
  expect information(question, [0.5, 0.0, 0.5, 0.0]) < information(question, [0.5, 0.0, 0.0, 0.5])
}

test "the walk that's picked says more than most that could have been" {
  beliefs = [0.25, 0.25, 0.25, 0.25]
  var rng = random.new(each(0..10))
  picked = information(next_question([], edit rng), beliefs)
  others = List.filled_by(100, _ => information(draw_question([], edit rng), beliefs))
  expect others.count(other => other < picked) > 75
}

test "a walk that would let one key match a walker four times loses to one that wouldn't" {
  var rng = random.new(1), risky = List<(Int, F64)>(), safe = List<(Int, F64)>()
  played = List.filled(3, Round { question: telling_question(), pointed: :ahead })
  for _ in 0..200 {
    question = draw_question(played, edit rng)
    is_risky =
      main_walkers.any(walker => question.answer_of(walker) == telling_question().answer_of(walker))

    // Here the risky walks say something, and the safe ones say nothing.
    if is_risky {
      risky.push(merit(question, played, [0.25, 0.25, 0.25, 0.25]))
    } else {
      safe.push(merit(question, played, [1.0, 0.0, 0.0, 0.0]))
    }
  }

  expect risky.size > 0 and safe.size > 0 and safe.all(good => risky.all(bad => good > bad))
}

test "there are always walks left that split all four walkers" {
  leg_count = each(3, 4)
  var rng = random.new(1), found = List<Walk>()
  for _ in 0..10_000 {
    walk = random_walk(leg_count, edit rng)
    question = Question.of(walk) else continue
    answers = Set.of(main_walkers.map(walker => question.answer_of(walker)))
    if is_gentle(walk) and answers.size == 4 { _ = found.push_unique(walk) }
  }

  expect found.size > usual_rounds
}

test "six new walks set a hunch apart from the four walkers" (seed: Int, hunch: Hunch) {
  played = play(seed, question => question.right_answer, walks: 16, hunch: hunch)
  var answers = List<Direction>()
  for round in played[10..] {
    question = round.question
    answer = hunch.answer(question) else panic("the hunch is unsure")
    expect question.walk.size == 3 and question.walk.count(leg => leg.turn is -3 | 3) <= 1
    expect main_walkers.all(walker => question.answer_of(walker) != answer)
    answers.push(answer)
  }

  expect Set.of(played.map(round => "{round.question.walk}")).size == 16
  expect Direction.all.all(key => answers.count(answer => answer == key) <= 2)
}

test "every hunch has two walks left for each of three keys, whatever was played before" {
  hunch = each(hunches)
  var walks_by_key = [0; 8]
  for_each_walk(3, walk => {
    question = Question.of(walk) else return
    answer = hunch.answer(question) else return
    if is_gentle(walk) and main_walkers.all(walker => question.answer_of(walker) != answer) {
      walks_by_key[answer.eighths()] += 1
    }
  })

  keys = walks_by_key.count(walks => walks - short_rounds >= max_same_hunch_answers)
  expect keys * max_same_hunch_answers >= rounds_with_trial - usual_rounds
}

test "leaning on one key doesn't look like a habit after sixteen walks" {
  set_time_limit(120s)
  key = each(Direction.all)

  // With the last three seeds, walks drawn freely have the forgetful walker answer ↓ eight times.
  for seed in List.filled_by(20, seed => Int(seed)) + [301, 4575, 7928] {
    expect judge(play(seed, _ => key, walks: 16)) == :no_pattern
  }
}

test "leaning on one key doesn't look like a habit after an early stop" {
  set_time_limit(120s)
  key = each(Direction.all)

  // With the last three seeds, X, C and Z each match a walker on seven of fourteen walks.
  for seed in List.filled_by(20, seed => Int(seed)) + [301, 5587, 12146] {
    played = play(seed, _ => key, walks: 16)
    for done in 5..played.size { expect judge(played[..done]) == :no_pattern }
  }
}

test "a player with a hunch's habit is told so in most games, even if they guess when unsure" {
  set_time_limit(120s)
  hunch = each(hunches)
  var rng = random.new(1), found = 0
  for seed in 0..20 {
    played =
      play(seed, question => hunch.answer(question) else Direction.all[rng.below(8)], walks: 16)
    if judge(played) == :hunch(hunch) { found += 1 }
  }

  expect found >= 17
}
