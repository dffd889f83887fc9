// Compares a player's answers with the imaginary walkers', and says which habits to name.
import ./direction { Direction }
import ./hunches { Hunch }
import ./walkers { Question, Walker }

pub const rounds_per_game = 10

// A visitor who agrees to test a hunch plays six more.
pub const rounds_with_test = 16

const min_matches_for_hunch = 4
const min_matches_to_bear_out = 4

// Someone who only guesses matches a given walker this often in under 0.5% of games. Half isn't
// enough if the six are cut short, as the picker can let one key match a walker seven times.
fn min_matches(rounds: [Round]) -> Size {
  is_test_cut_short = rounds_per_game < rounds.size < rounds_with_test
  if is_test_cut_short { rounds.size / 2 + 1 } else { max(5, rounds.size.ceil_div(2)) }
}

pub data Round { question: Question, pointed: Direction }

pub fn Round.is_predicted_by(self, walker: Walker) -> Bool {
  @question.answer_of(walker) == @pointed
}

// How many of the player's answers this walker would have given too.
pub fn matches(rounds: [Round], walker: Walker) -> Size {
  claim result == rounds.count(round => round.pointed == round.question.answer_of(walker))

  rounds.count(round => round.is_predicted_by(walker))
}

pub fn Round.fits(self, hunch: Hunch) -> Bool { hunch.answer(@question) == @pointed }

pub fn hunch_matches(rounds: [Round], hunch: Hunch) -> Size {
  claim result == rounds.count(round => hunch.answer(round.question) == round.pointed)

  rounds.count(round => round.fits(hunch))
}

// Only the first ten answers count, so the hunch can't change while it's being tested.
pub fn hunch_from(rounds: [Round]) -> Hunch? {
  claim match result {
    some(hunch) => rounds.size >= 10
      and is_first_best(rounds[..10], hunch)
      and is_worth_testing(rounds[..10], hunch)
    none => rounds.size < 10
      or every hunch in Hunch.all { not is_worth_testing(rounds[..10], hunch) }
  }

  if rounds.size < rounds_per_game { return none }
  first_ten = rounds[..rounds_per_game]
  best = Hunch.all.min_by(hunch => -hunch_matches(first_ten, hunch)) else panic("there are eight")
  score = hunch_matches(first_ten, best)
  beats_the_four = Walker.all.all(walker => matches(first_ten, walker) < score)
  if score >= min_matches_for_hunch and beats_the_four { best } else { none }
}

spec fn is_first_best(rounds: [Round], hunch: Hunch) -> Bool {
  every other in Hunch.all {
    hunch_matches(rounds, other) < hunch_matches(rounds, hunch)
      or (hunch_matches(rounds, other) == hunch_matches(rounds, hunch) and Int(hunch) <= Int(other))
  }
}

spec fn is_worth_testing(rounds: [Round], hunch: Hunch) -> Bool {
  hunch_matches(rounds, hunch) >= 4
    and every walker in Walker.all { matches(rounds, walker) < hunch_matches(rounds, hunch) }
}

// A hunch, and how many of the six new answers it predicted.
pub data Trial { hunch: Hunch, predicted: Size }

// Returns none unless all six have been answered.
pub fn Trial.of(rounds: [Round]) -> Trial? {
  if rounds.size != rounds_with_test { return none }
  hunch = try hunch_from(rounds)
  Trial { hunch, predicted: hunch_matches(rounds[rounds_per_game..], hunch) }
}

pub fn Trial.is_borne_out(self) -> Bool { @predicted >= min_matches_to_bear_out }

// Several habits are named if they tie for the best fit.
fn is_named(rounds: [Round], habit: Walker) -> Bool {
  score = matches(rounds, habit)
  score > matches(rounds, :accurate)
    and score >= min_matches(rounds)
    and Walker.all.all(other => matches(rounds, other) <= score)
}

pub type Verdict = habits(List<Walker>) | hunch(Hunch) | accurate | no_pattern

pub fn judge(rounds: [Round]) -> Verdict {
  // A hunch is named just if it was chosen from the first ten answers alone, and then predicted at
  // least four of the next six.
  claim every hunch in Hunch.all { (result == :hunch(hunch)) == bears_out(rounds, hunch) }

  // A habit is named only when it predicts more answers than accurate navigation does.
  claim if result is :habits(named) {
    every habit in named {
      rounds.count(round => round.pointed == round.question.answer_of(habit))
        > rounds.count(round => round.pointed == round.question.right_answer)
    }
  }

  // A visitor is only told that they point like a walker who predicts at least half their answers.
  claim every walker in Walker.all {
    if likens_to(result, walker) {
      2 * rounds.count(round => round.pointed == round.question.answer_of(walker)) >= rounds.size
    }
  }

  claim if result is :hunch(hunch) { 2 * hunch_matches(rounds, hunch) >= rounds.size }

  // One who stops after 11 to 15 answers is only likened to a walker who predicts more than half.
  claim if 11 <= rounds.size <= 15 {
    result is not :hunch(_) and every walker in Walker.all {
      if likens_to(result, walker) {
        2 * rounds.count(round => round.pointed == round.question.answer_of(walker)) > rounds.size
      }
    }
  }

  // Nobody who gets every answer right is told that they have a habit.
  claim if every round in rounds { round.pointed == round.question.right_answer } {
    result is not :habits(_) | :hunch(_)
  }

  // A habit that predicts enough answers, and more than any other walker, is the only one named,
  // unless a hunch is.
  claim every habit in Walker.all {
    if habit != :accurate and stands_out(rounds, habit) {
      result == :habits([habit]) or result is :hunch(_)
    }
  }

  // The habits that are named are just those that fit best, each once, and there's at least one.
  // With none to name, it takes as many right answers to be called accurate.
  claim match result {
    :habits(named) => named.size > 0 and every habit in Walker.all {
      named.count(each => each == habit) == if fits_best(rounds, habit) { 1 } else { 0 }
    }
    :hunch(_) => true
    :accurate => matches(rounds, :accurate) >= enough(rounds) and is_unbeaten(rounds, :accurate)
    :no_pattern => every walker in Walker.all { matches(rounds, walker) < enough(rounds) }
  }

  if Trial.of(rounds) is some(trial) and trial.is_borne_out() { return :hunch(trial.hunch) }
  named = Walker.all.filter(walker => is_named(rounds, walker))
  if not named.is_empty() { return :habits(named) }
  if matches(rounds, :accurate) >= min_matches(rounds) { :accurate } else { :no_pattern }
}

spec fn bears_out(rounds: [Round], hunch: Hunch) -> Bool {
  rounds.size == 16
    and hunch_from(rounds[..10]) == hunch
    and hunch_matches(rounds[10..], hunch) >= 4
}

spec fn enough(rounds: [Round]) -> Int {
  match rounds.size {
    0..=10 => 5
    11 => 6
    12 | 13 => 7
    14 | 15 => 8
    else => (rounds.size + 1) / 2
  }
}

spec fn likens_to(verdict: Verdict, walker: Walker) -> Bool {
  match verdict {
    :habits(named) => named.has(walker)
    :accurate => walker == :accurate
    :hunch(_) | :no_pattern => false
  }
}

spec fn stands_out(rounds: [Round], habit: Walker) -> Bool {
  matches(rounds, habit) >= enough(rounds) and every other in Walker.all {
    other == habit or matches(rounds, other) < matches(rounds, habit)
  }
}

spec fn fits_best(rounds: [Round], habit: Walker) -> Bool {
  matches(rounds, habit) >= enough(rounds)
    and matches(rounds, habit) > matches(rounds, :accurate)
    and is_unbeaten(rounds, habit)
}

spec fn is_unbeaten(rounds: [Round], walker: Walker) -> Bool {
  every other in Walker.all { matches(rounds, other) <= matches(rounds, walker) }
}
