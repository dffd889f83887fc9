// Compares a player's answers with the imaginary walkers', and says which habits to name.
import ./direction { Direction }
import ./walkers { Hunch, MainWalker, Question, Walker, hunches, main_walkers }

// A game has this many rounds, unless it's stopped early or has a trial.
pub const usual_rounds = 10

// A trial is six more walks, which a visitor may agree to, and which test a hunch.
pub const rounds_with_trial = 16

const min_matches_for_hunch = 4
const min_matches_to_bear_out = 4

// Someone who only guesses matches a given walker this often in under 0.5% of games. Half isn't
// enough if the six are cut short, as the picker can let one key match a walker seven times.
fn min_matches(rounds: [Round]) -> Size {
  is_trial_cut_short = usual_rounds < rounds.size < rounds_with_trial
  if is_trial_cut_short { rounds.size / 2 + 1 } else { max(5, rounds.size.ceil_div(2)) }
}

pub data Round { question: Question, pointed: Direction }

pub fn Round.is_predicted_by(self, walker: Walker) -> Bool { walker.answer(@question) == @pointed }

// How many of the player's answers this walker would have given too.
pub fn matches(rounds: [Round], walker: Walker) -> Size {
  claim result == rounds.count(round => walker.answer(round.question) == round.pointed)

  rounds.count(round => round.is_predicted_by(walker))
}

// Only the first ten answers count, so the hunch can't change while it's being tested.
pub fn hunch_from(rounds: [Round]) -> Hunch? {
  claim match result {
    some(hunch) => rounds.size >= 10
      and is_first_best(rounds[..10], hunch)
      and is_worth_a_trial(rounds[..10], hunch)
    none => rounds.size < 10 or every hunch in hunches { not is_worth_a_trial(rounds[..10], hunch) }
  }

  if rounds.size < usual_rounds { return none }
  first_ten = rounds[..usual_rounds]
  best = hunches.min_by(hunch => -matches(first_ten, hunch)) else panic("there are eight")
  score = matches(first_ten, best)
  beats_the_four = main_walkers.all(walker => matches(first_ten, walker) < score)
  if score >= min_matches_for_hunch and beats_the_four { best } else { none }
}

spec fn is_first_best(rounds: [Round], hunch: Hunch) -> Bool {
  every other in hunches {
    matches(rounds, other) < matches(rounds, hunch)
      or (matches(rounds, other) == matches(rounds, hunch) and Int(hunch) <= Int(other))
  }
}

spec fn is_worth_a_trial(rounds: [Round], hunch: Hunch) -> Bool {
  matches(rounds, hunch) >= 4
    and every walker in main_walkers { matches(rounds, walker) < matches(rounds, hunch) }
}

// A hunch, and how many of the six new answers it predicted.
pub data Trial { hunch: Hunch, predicted: Size }

// Returns none unless all six have been answered.
pub fn Trial.of(rounds: [Round]) -> Trial? {
  if rounds.size != rounds_with_trial { return none }
  hunch = try hunch_from(rounds)
  Trial { hunch, predicted: matches(rounds[usual_rounds..], hunch) }
}

pub fn Trial.is_borne_out(self) -> Bool { @predicted >= min_matches_to_bear_out }

// Several habits are named if they tie for the best fit.
fn is_named(rounds: [Round], habit: MainWalker) -> Bool {
  score = matches(rounds, habit)
  score > matches(rounds, :accurate)
    and score >= min_matches(rounds)
    and main_walkers.all(other => matches(rounds, other) <= score)
}

pub type Verdict = habits(List<MainWalker>) | hunch(Hunch) | accurate | no_pattern

// The walkers that a player is told they point like.
pub fn Verdict.walkers(self) -> List<Walker> {
  match self {
    :habits(named) => named.map(habit => habit)  // This widens each to a Walker.
    :hunch(hunch) => [hunch]
    :accurate => [:accurate]
    :no_pattern => []
  }
}

pub fn judge(rounds: [Round]) -> Verdict {
  // A hunch is named just if it was chosen from the first ten answers alone, and then predicted at
  // least four of the next six.
  claim every hunch in hunches { (result == :hunch(hunch)) == bears_out(rounds, hunch) }

  // A habit is named only when it predicts more answers than accurate navigation does.
  claim if result is :habits(named) {
    every habit in named {
      rounds.count(round => round.pointed == round.question.answer_of(habit))
        > rounds.count(round => round.pointed == round.question.right_answer)
    }
  }

  // A visitor is only told that they point like a walker who predicts at least half their answers.
  claim every walker in main_walkers {
    if likens_to(result, walker) {
      2 * rounds.count(round => round.pointed == round.question.answer_of(walker)) >= rounds.size
    }
  }

  claim if result is :hunch(hunch) { 2 * matches(rounds, hunch) >= rounds.size }

  // One who stops after 11 to 15 answers is only likened to a walker who predicts more than half.
  claim if 11 <= rounds.size <= 15 {
    result is not :hunch(_) and every walker in main_walkers {
      if likens_to(result, walker) {
        2 * rounds.count(round => round.pointed == round.question.answer_of(walker)) > rounds.size
      }
    }
  }

  // Nobody who gets every answer right is told that they have a habit.
  claim if every round in rounds { round.pointed == round.question.right_answer } {
    result is not :habits(_) | :hunch(_)
  }

  // The habits that are named are just those that fit best, each once, and there's at least one.
  // With none to name, it takes as many right answers to be called accurate.
  claim match result {
    :habits(named) => named.size > 0 and every habit in main_walkers {
      named.count(each => each == habit) == if fits_best(rounds, habit) { 1 } else { 0 }
    }
    :hunch(_) => true
    :accurate => matches(rounds, :accurate) >= enough(rounds) and is_unbeaten(rounds, :accurate)
    :no_pattern => every walker in main_walkers { matches(rounds, walker) < enough(rounds) }
  }

  // No hunch can beat ten right answers.
  prove if rounds.size >= 10
      and every round in rounds { round.pointed == round.question.right_answer } {
    matches(rounds[..10], :accurate) == 10
  }

  if Trial.of(rounds) is some(trial) and trial.is_borne_out() { return :hunch(trial.hunch) }
  named = main_walkers.filter(walker => is_named(rounds, walker))
  if not named.is_empty() { return :habits(named) }
  if matches(rounds, :accurate) >= min_matches(rounds) { :accurate } else { :no_pattern }
}

spec fn bears_out(rounds: [Round], hunch: Hunch) -> Bool {
  rounds.size == 16 and hunch_from(rounds[..10]) == hunch and matches(rounds[10..], hunch) >= 4
}

spec fn enough(rounds: [Round]) -> Int {
  match rounds.size {
    0..=10 => 5
    11 => 6
    12 | 13 => 7
    14 | 15 => 8
    else => (rounds.size + 1) / 2
  }
}

spec fn likens_to(verdict: Verdict, walker: MainWalker) -> Bool {
  match verdict {
    :habits(named) => named.has(walker)
    :accurate => walker == :accurate
    :hunch(_) | :no_pattern => false
  }
}

spec fn fits_best(rounds: [Round], habit: MainWalker) -> Bool {
  matches(rounds, habit) >= enough(rounds)
    and matches(rounds, habit) > matches(rounds, :accurate)
    and is_unbeaten(rounds, habit)
}

spec fn is_unbeaten(rounds: [Round], walker: MainWalker) -> Bool {
  every other in main_walkers { matches(rounds, other) <= matches(rounds, walker) }
}
