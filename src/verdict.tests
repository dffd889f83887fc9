import ./helpers { rounds_of, telling_question }

// Judges a game in which each walker predicted so many answers, and none predicted the rest.
fn verdict_for(accurate: Size, underturning: Size, forgetful: Size, mirrored: Size) -> Verdict {
  question = telling_question()
  var rounds = List<Round>()
  for at, count in [accurate, underturning, forgetful, mirrored] {
    rounds.grow_by(count, Round { question, pointed: question.answer_of(main_walkers[at]) })
  }

  rounds.grow_to(usual_rounds, Round { question, pointed: :ahead })
  judge(rounds)
}

test "the habit that fits best is named" {
  expect verdict_for(0, 10, 0, 0) == :habits([:underturning])
  expect verdict_for(3, 1, 5, 1) == :habits([:forgetful])
  expect verdict_for(0, 4, 0, 5) == :habits([:mirrored])
}

test "a tie with accurate navigation names no habit" {
  expect verdict_for(5, 5, 0, 0) == :accurate
  expect verdict_for(4, 0, 4, 0) == :no_pattern
  expect verdict_for(3, 0, 0, 3) == :no_pattern
}

test "habits that tie with each other are both named" {
  expect verdict_for(0, 5, 0, 5) == :habits([:underturning, :mirrored])
}

test "a few lucky matches aren't a habit" {
  expect verdict_for(3, 1, 4, 2) == :no_pattern
  expect verdict_for(2, 4, 0, 4) == :no_pattern
  expect verdict_for(0, 3, 3, 3) == :no_pattern
  expect verdict_for(0, 0, 0, 0) == :no_pattern
  expect judge([]) == :no_pattern
}

test "the hunch is the best of the eight, if it predicts four answers and beats the four walkers" {
  (seed, keys, hunch, score) = each(
    (7, "ZXZCCXCXCX", Walker.faces_first_leg, 10),
    (7, "XXXXXXXXXX", Walker.faces_first_leg, 4),
    (1, "CCZXADAACZ", Walker.feels_half, 9),
  )
  rounds = rounds_of(seed, keys)
  expect hunch_from(rounds) == hunch and matches(rounds, hunch) == score
  expect hunch_from(rounds[..9]) is none
}

test "a walker who's unsure predicts no answer" {
  question = rounds_of(1, "CC")[1].question
  expect not Round { question, pointed: each(Direction.all) }.is_predicted_by(:feels_half)
}

test "of hunches that tie, the earliest is chosen" {
  rounds = rounds_of(2, "DZCZCAXDZC")
  expect matches(rounds, :adds_sixth) == 6 and matches(rounds, :adds_third) == 6
  expect hunch_from(rounds) == :adds_sixth
}

test "there's no hunch if the best only equals one of the four, or predicts three" {
  (seed, keys, scores, best) =
    each((4, "EQQADDZZXC", [5, 0, 1, 2], 5), (2, "WEEZDXXCWD", [0, 1, 1, 1], 3))
  rounds = rounds_of(seed, keys)
  expect main_walkers.map(walker => matches(rounds, walker)) == scores
  expect hunches.map(hunch => matches(rounds, hunch)).max() == best
  expect hunch_from(rounds) is none
}

test "four of six bear out a hunch, and otherwise a walker needs eight of sixteen" {
  (initials, verdict) = each(
    ("hhhhuu", Verdict.hunch(:feels_half)),
    ("--hhhh", Verdict.hunch(:feels_half)),
    ("hhhuuu", Verdict.habits([:underturning])),
    ("hhhuu-", Verdict.no_pattern),
    ("aaaaaa", Verdict.no_pattern),
  )
  rounds = rounds_of(1, "CCZXADAACZ", initials)
  expect judge(rounds) == verdict and hunch_from(rounds) == :feels_half
}

test "a hunch that hasn't been tested is never named" {
  expect judge(rounds_of(7, "ZXZCCXCXCX", each("", "hhhhh"))) == :no_pattern
}

test "it takes five matches of up to ten, more than half of 11 to 15, and eight of sixteen" {
  (size, needed) =
    each((5, 5), (6, 5), (9, 5), (10, 5), (11, 6), (12, 7), (13, 7), (14, 8), (15, 8), (16, 8))
  (walker, verdict) =
    each((Walker.accurate, Verdict.accurate), (Walker.mirrored, Verdict.habits([:mirrored])))
  question = telling_question()
  var rounds = List.filled(needed, Round { question, pointed: question.answer_of(walker) })
  rounds.grow_to(size, Round { question, pointed: :ahead })
  expect judge(rounds) == verdict
  rounds[0].pointed = :ahead
  expect judge(rounds) == :no_pattern
}
