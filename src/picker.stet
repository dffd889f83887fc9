// Picks the next walk: one whose answer should say the most about which walker the player is like,
// or after the first ten, one for the hunch's trial.
import random { Rng }
import ./direction { Direction }
import ./verdict { Round, matches, usual_rounds }
import ./walk { Leg, Turn, Walk, max_strides }
import ./walkers { Hunch, MainWalker, Question, main_walkers }

// The first six walks are short and the next four are long. A trial's are short again.
const short_rounds = 6
const short_legs = 3
const long_legs = 4

// The best of this many walks is asked. With far more, every game would get much the same ones.
const shortlist_size = 60

// If it can, a game avoids having one walker give the same answer more often than this.
const max_same_answers = 3

// This keeps a player who leans on one key from bearing out a hunch.
const max_same_hunch_answers = 2

// If they can, the six also avoid letting one key match any of the four on half of the sixteen.
const max_same_answers_with_trial = 7

const turns: List<Turn> = [-3, -2, -1, 1, 2, 3]

pub fn next_question(played: [Round], edit rng: Rng) -> Question {
  claim is_good_pick(result, played)

  beliefs = main_walkers.map(walker => belief(played, walker))
  var best = draw_question(played, edit rng)
  for _ in 1..shortlist_size {
    rival = draw_question(played, edit rng)
    if merit(rival, played, beliefs) > merit(best, played, beliefs) { best = rival }
  }

  best
}

// The two walkers who fit best so far disagree about it, and so do all but one pair of the four. It
// hasn't been asked before, and it's as long as it should be by now.
pub spec fn is_good_pick(question: Question, played: [Round]) -> Bool {
  separates_leaders(question, played)
    and at_most_one_pair_agrees(question)
    and has_shape(question.walk, if played.size < 6 { 3 } else { 4 })
    and every round in played { round.question.walk != question.walk }
}

// Each length has more walks that split all four walkers than a game has rounds, so one always
// fits.
fn draw_question(played: [Round], edit rng: Rng) -> Question {
  claim is_good_pick(result, played)

  leg_count = if played.size < short_rounds { short_legs } else { long_legs }
  (first, second) = leaders(played)
  draw_until(leg_count, played, edit rng, question => {
    question.answer_of(first) != question.answer_of(second) and splits_three_ways(question)
  })
}

pub fn next_trial_question(hunch: Hunch, played: [Round], edit rng: Rng) -> Question {
  require played.size >= usual_rounds
  claim is_good_trial_pick(result, hunch, played)

  var question = draw_trial_question(hunch, played, edit rng)
  for _ in 1..shortlist_size {
    if repeats_of(question, played).all(times => times < max_same_answers_with_trial) { break }
    question = draw_trial_question(hunch, played, edit rng)
  }

  question
}

// Every hunch has enough such walks for three keys or more, whichever were played, so one always
// fits. Some have just three keys, so there's no room for a stricter rule.
fn draw_trial_question(hunch: Hunch, played: [Round], edit rng: Rng) -> Question {
  require played.size >= usual_rounds
  claim is_good_trial_pick(result, hunch, played)

  draw_until(short_legs, played, edit rng, question => {
    answer = hunch.answer(question) else return false
    repeats = played[usual_rounds..].count(round => hunch.answer(round.question) == answer)
    repeats < max_same_hunch_answers
      and main_walkers.all(walker => question.answer_of(walker) != answer)
  })
}

// The hunch is sure of an answer that none of the four gives, and that it has given at most once
// since the tenth walk. The walk hasn't been asked before, and has three legs.
pub spec fn is_good_trial_pick(question: Question, hunch: Hunch, played: [Round]) -> Bool {
  answer = hunch.answer(question) else return false
  played.size >= 10
    and played[10..].count(round => hunch.answer(round.question) == answer) <= 1
    and every walker in main_walkers { question.answer_of(walker) != answer }
    and has_shape(question.walk, 3)
    and every round in played { round.question.walk != question.walk }
}

// Draws walks of so many legs until one is fair to ask, is wanted and hasn't been played.
fn draw_until(
  leg_count: Size,
  played: [Round],
  edit rng: Rng,
  is_wanted: fn(Question) -> Bool,
) -> Question {
  loop {
    walk = random_walk(leg_count, edit rng)
    if not is_gentle(walk) { continue }
    question = Question.of(walk) else continue
    if is_wanted(question) and played.all(round => round.question.walk != question.walk) {
      return question
    }
  }
}

fn random_walk(leg_count: Size, edit rng: Rng) -> Walk {
  claim result.size == leg_count and every at, leg in result { (leg.turn == 0) == (at == 0) }

  var legs = List<Leg>()
  for at in 0..leg_count {
    turn = if at == 0 { 0 } else { turns[rng.below(turns.size)] }
    legs.push(Leg { turn, strides: rng.between(1, max_strides) })
  }

  legs
}

// Several sharp turns make a tangle, in which a small slip looks like a different habit.
fn is_gentle(walk: Walk) -> Bool { walk.count(leg => leg.turn.abs() == 3) <= 1 }

// The two walkers who have predicted the most answers.
fn leaders(played: [Round]) -> (MainWalker, MainWalker) {
  claim are_leaders(result.0, result.1, played)

  ranked = main_walkers.sorted_by(walker => -matches(played, walker))
  (ranked[0], ranked[1])
}

spec fn are_leaders(first: MainWalker, second: MainWalker, played: [Round]) -> Bool {
  matches(played, second) <= matches(played, first) and every other in main_walkers {
    other == first or matches(played, other) <= matches(played, second)
  }
}

spec fn separates_leaders(question: Question, played: [Round]) -> Bool {
  any first in main_walkers {
    any second in main_walkers {
      are_leaders(first, second, played) and question.answer_of(first) != question.answer_of(second)
    }
  }
}

fn splits_three_ways(question: Question) -> Bool {
  claim result == at_most_one_pair_agrees(question)

  (a, b) = (question.answer_of(:accurate), question.answer_of(:underturning))
  (c, d) = (question.answer_of(:forgetful), question.answer_of(:mirrored))
  [a == b, a == c, a == d, b == c, b == d, c == d].count(agrees => agrees) <= 1
}

spec fn at_most_one_pair_agrees(question: Question) -> Bool {
  agreements(question, :accurate, :underturning)
      + agreements(question, :accurate, :forgetful)
      + agreements(question, :accurate, :mirrored)
      + agreements(question, :underturning, :forgetful)
      + agreements(question, :underturning, :mirrored)
      + agreements(question, :forgetful, :mirrored)
    <= 1
}

spec fn agreements(question: Question, a: MainWalker, b: MainWalker) -> Int {
  if question.answer_of(a) == question.answer_of(b) { 1 } else { 0 }
}

// Every leg but the first begins with a turn, and at most one turn is of 135°.
spec fn has_shape(legs: [Leg], leg_count: Int) -> Bool {
  legs.size == leg_count
    and legs.count(leg => leg.turn == 3 or leg.turn == -3) <= 1
    and every at, leg in legs { (leg.turn == 0) == (at == 0) }
}

// Higher is better. Variety comes first, because if one walker kept giving the same answer, a
// player who leaned on that key would seem to share their habit.
fn merit(question: Question, played: [Round], beliefs: [F64]) -> (Int, F64) {
  repeats = repeats_of(question, played)
  overused = repeats.count(times => times >= max_same_answers)
  (-overused, information(question, beliefs) / F64(1 + repeats.sum()))
}

// How often each walker has already given the answer that they give to this question.
fn repeats_of(question: Question, played: [Round]) -> List<Size> {
  main_walkers.map(walker => played.count(round => {
    round.question.answer_of(walker) == question.answer_of(walker)
  }))
}

// The chance that a person who means one answer gives another that's this many keys from it.
table chance_of_slip(steps: Int) -> F64 {
  0    => 0.55
  1    => 0.15
  else => 0.03
}

fn chance_of_answer(question: Question, walker: MainWalker, pointed: Direction) -> F64 {
  chance_of_slip(question.answer_of(walker).steps_to(pointed))
}

// The probability that the player is like this walker, given their answers so far.
fn belief(played: [Round], walker: MainWalker) -> F64 {
  likelihood(played, walker) / main_walkers.sum(other => likelihood(played, other))
}

fn likelihood(played: [Round], walker: MainWalker) -> F64 {
  var product = 1.0
  for round in played {
    product *= chance_of_answer(round.question, walker, round.pointed)
  }

  product
}

// The mutual information between the player's answer and which walker they're like.
fn information(question: Question, beliefs: [F64]) -> F64 {
  Direction.all.sum(pointed => {
    chances = main_walkers.map(walker => chance_of_answer(question, walker, pointed))
    overall = main_walkers.sum(walker => beliefs[Int(walker)] * chances[Int(walker)])
    main_walkers.sum(walker => {
      chance = chances[Int(walker)]
      beliefs[Int(walker)] * chance * (chance / overall).ln()
    })
  })
}

// If a player answers the first two walks as one walker does, no other walker predicts both. The
// first leaves at most one rival, so those two are then the leaders, and the second separates them.
pub proof fn two_walks_rule_out(
  rival: MainWalker,
  walker: MainWalker,
  first: Round,
  second: Round,
) {
  require is_good_pick(first.question, []) and is_good_pick(second.question, [first])
  require first.is_predicted_by(walker) and second.is_predicted_by(walker) and rival != walker
  claim not (first.is_predicted_by(rival) and second.is_predicted_by(rival))
}
