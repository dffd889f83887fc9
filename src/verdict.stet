// Compares a player's answers with the imaginary walkers', and says which habits to name.
import ./direction { Direction }
import ./walkers { Question, Walker }

pub const rounds_per_game = 10

// Someone who only guesses matches a given walker this often in under 0.5% of games.
const min_matches = 5

pub data Round { question: Question, pointed: Direction }

pub fn Round.is_predicted_by(self, walker: Walker) -> Bool {
  @question.answer_of(walker) == @pointed
}

// How many of the player's answers this walker would have given too.
pub fn matches(rounds: [Round], walker: Walker) -> Size {
  claim result == rounds.count(round => round.pointed == round.question.answer_of(walker))

  rounds.count(round => round.is_predicted_by(walker))
}

// Several habits are named if they tie for the best fit.
fn is_named(rounds: [Round], habit: Walker) -> Bool {
  score = matches(rounds, habit)
  score > matches(rounds, :accurate)
    and score >= min_matches
    and Walker.all.all(other => matches(rounds, other) <= score)
}

pub type Verdict = habits(List<Walker>) | accurate | no_pattern

pub fn judge(rounds: [Round]) -> Verdict {
  // A habit is named only when it predicts more answers than accurate navigation does.
  claim if result is :habits(named) {
    every habit in named {
      rounds.count(round => round.pointed == round.question.answer_of(habit))
        > rounds.count(round => round.pointed == round.question.right_answer)
    }
  }

  // A visitor is only told that they point like a walker who predicts at least half their answers.
  claim every walker in Walker.all {
    if rounds.size == rounds_per_game and likens_to(result, walker) {
      2 * rounds.count(round => round.pointed == round.question.answer_of(walker)) >= rounds.size
    }
  }

  // Nobody who gets every answer right is told that they have a habit.
  claim if every round in rounds { round.pointed == round.question.right_answer } {
    result is not :habits(_)
  }

  // A habit that predicts enough answers, and more than any other walker, is the only one named.
  claim every habit in Walker.all {
    if habit != :accurate and stands_out(rounds, habit) { result == :habits([habit]) }
  }

  // The habits that are named are just those that fit best, each once, and there's at least one.
  // With none to name, it takes five right answers to be called accurate.
  claim match result {
    :habits(named) => named.size > 0 and every habit in Walker.all {
      named.count(each => each == habit) == if fits_best(rounds, habit) { 1 } else { 0 }
    }
    :accurate => matches(rounds, :accurate) >= 5 and is_unbeaten(rounds, :accurate)
    :no_pattern => every walker in Walker.all { matches(rounds, walker) < 5 }
  }

  named = Walker.all.filter(walker => is_named(rounds, walker))
  if not named.is_empty() { return :habits(named) }
  if matches(rounds, :accurate) >= min_matches { :accurate } else { :no_pattern }
}

spec fn likens_to(verdict: Verdict, walker: Walker) -> Bool {
  match verdict {
    :habits(named) => named.has(walker)
    :accurate => walker == :accurate
    :no_pattern => false
  }
}

spec fn stands_out(rounds: [Round], habit: Walker) -> Bool {
  matches(rounds, habit) >= 5 and every other in Walker.all {
    other == habit or matches(rounds, other) < matches(rounds, habit)
  }
}

spec fn fits_best(rounds: [Round], habit: Walker) -> Bool {
  matches(rounds, habit) >= 5
    and matches(rounds, habit) > matches(rounds, :accurate)
    and is_unbeaten(rounds, habit)
}

spec fn is_unbeaten(rounds: [Round], walker: Walker) -> Bool {
  every other in Walker.all { matches(rounds, other) <= matches(rounds, walker) }
}
