import ./helpers { telling_question }

// Judges a game in which each walker predicted so many answers, and none predicted the rest.
fn verdict_for(accurate: Size, underturning: Size, forgetful: Size, mirrored: Size) -> Verdict {
  question = telling_question()
  var rounds = List<Round>()
  for at, count in [accurate, underturning, forgetful, mirrored] {
    rounds.grow_by(count, Round { question, pointed: question.answer_of(Walker.all[at]) })
  }

  rounds.grow_to(rounds_per_game, Round { question, pointed: :ahead })
  judge(rounds)
}

test "the habit that fits best is named" {
  expect verdict_for(0, 10, 0, 0) == :habits([:underturning])
  expect verdict_for(3, 1, 5, 1) == :habits([:forgetful])
  expect verdict_for(0, 4, 0, 5) == :habits([:mirrored])
}

test "a tie with accurate navigation names no habit" {
  expect verdict_for(5, 5, 0, 0) == :accurate
  expect verdict_for(4, 0, 4, 0) == :no_pattern
  expect verdict_for(3, 0, 0, 3) == :no_pattern
}

test "habits that tie with each other are both named" {
  expect verdict_for(0, 5, 0, 5) == :habits([:underturning, :mirrored])
}

test "a few lucky matches aren't a habit" {
  expect verdict_for(3, 1, 4, 2) == :no_pattern
  expect verdict_for(2, 4, 0, 4) == :no_pattern
  expect verdict_for(0, 3, 3, 3) == :no_pattern
  expect verdict_for(0, 0, 0, 0) == :no_pattern
  expect judge([]) == :no_pattern
}
