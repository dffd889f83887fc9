// The verdict that a whole game leads to: after ten walks, after sixteen, and after an early stop.
import ./direction { Direction }
import ./verdict
import ./visit {
  Visit, left_arrow, letters, marks_on, offered_visit, ready_visit, scores_on, words_on,
}
import ./walkers { Walker }

test "README.md's example leads to the summary that it shows" {
  var visit = Visit.new(seed: 7)
  expect words_on(visit.answer("CQADEZCQEZD")) == [
    "Point the Way Home",
    "You pointed home on 0 of 10 walks.",
    "You point like someone who confuses left and right.",
    "The walk keeps its shape, but is flipped as if in a mirror.",
    "Your answers matched an imaginary walker who…",
    "navigates accurately · · · · · · · · · · 0",
    "underestimates turns · · · · · · · · · · 0",
    "forgets early legs · · · · · · · · · · 0",
    "confuses left and right ● ● ● ● ● ● ● ● ● ● 10",
    "Ten walks give a hint, not a diagnosis.",
    "Space: see your routes Esc: next visitor",
  ]
}

test "the summary names the player's habit" {
  (walker, words) = each(
    (Walker.accurate, "navigates accurately"),
    (Walker.underturning, "underestimates turns"),
    (Walker.forgetful, "forgets early legs"),
    (Walker.mirrored, "confuses left and right"),
  )
  var visit = ready_visit()
  screen = visit.play_like(walker)
  expect screen.contains("You point like someone who {words}.")
  right = visit.game.rounds.count(round => round.pointed == round.question.right_answer)
  expect screen.contains("You pointed home on {right} of 10 walks.")
}

test "four matches of ten earn no verdict" {
  (seed, keys, has_hunch, scores) =
    each((1, "CCZXZCZZCX", true, [0, 3, 4, 1]), (7, "EQAZEWWWWW", false, [4, 0, 0, 0]))
  var visit = ready_visit(seed: seed)
  expect visit.answer(keys).contains("We have a hunch") == has_hunch
  screen = if has_hunch { visit.press("k") } else { visit.screen() }
  expect scores_on(screen) == scores
  expect screen.contains("all your own") and not screen.contains("You point like")
}

test "five matches of ten earn a verdict" {
  (keys, scores, words) = each(
    ("QADEZZEQDW", [4, 1, 1, 5], "confuses left and right"),
    ("QADEZZEQDC", [5, 1, 1, 5], "navigates accurately"),
    ("DEZCAZXDAX", [0, 5, 5, 1], "underestimates turns, or who forgets early legs"),
  )
  var visit = ready_visit(seed: 7)
  screen = visit.answer(keys)
  expect scores_on(screen) == scores and screen.contains("You point like someone who {words}.")
}

test "with no hunch, the tenth answer leads to the summary" {
  (seed, keys, scores, words) = each(
    (4, "EQQADDZZXC", [5, 0, 1, 2], "someone who navigates accurately."),
    (2, "WEEZDXXCWD", [0, 1, 1, 1], "all your own"),
  )
  var visit = ready_visit(seed: seed)
  screen = visit.answer(keys)
  expect scores_on(screen) == scores and screen.contains(words)
}

test "skipping the offer gives the verdict of the ten" {
  var visit = ready_visit(seed: 1)
  expect visit.answer("CCZXADAACZ").contains("We have a hunch")
  screen = visit.press("k")
  expect scores_on(screen) == [0, 5, 1, 0] and screen.contains("someone who underestimates turns.")
}

test "the line below the verdict fits the rows, whether the offer is accepted or skipped" {
  accurate = "No habit below explains your answers better than the true routes do."
  (seed, keys, scores, line) = each(
    (7, "ZXZCCXCXCX", "[0, 2, 1, 1]", "No walker below matched you often enough to rule out luck."),
    (7, "ZXZCCXCXCXZXXWWW", "[0, 2, 1, 1, 13]", "Our hunch failed its test, and no other walker"),
    (50, "QADWZDQCXX", "[5, 1, 1, 2]", accurate),
    (50, "QADWZDQCXXADZAZD", "[11, 3, 3, 2, 9]", accurate),
  )
  var visit = ready_visit(seed: seed)
  _ = visit.answer(keys)
  screen = visit.press("K")
  expect "{scores_on(screen)}" == scores and screen.contains(line)
  expect screen.contains("someone who navigates accurately.") == (seed == 50)
  expect screen.contains("hunch") == (keys.size == 16)
}

test "each hunch can be named, and is explained" {
  (hunch, words, explanation) = each(
    (Walker.faces_first_leg, "still faces the way they set off", "facing along the first leg."),
    (Walker.points_away, "points away from home", "point the opposite way"),
    (Walker.feels_third, "feels a third of each turn", "90° feels like 30°"),
    (Walker.feels_half, "feels half of each turn", "90° feels like 45°"),
    (Walker.feels_five_sixths, "feels five sixths of each turn", "90° feels like 75°"),
    (Walker.adds_sixth, "adds a sixth to each turn", "90° feels like 105°"),
    (Walker.adds_third, "adds a third to each turn", "90° feels like 120°"),
    (Walker.adds_half, "adds half to each turn", "90° feels like 135°"),
  )
  var visit = ready_visit()
  for _ in 0..16 {
    way = hunch.answer(visit.watch()) else Direction.ahead
    _ = visit.press(letters[way.eighths()])
  }

  screen = visit.screen()
  expect screen.contains("You point like someone who {words}.") and screen.contains(explanation)
}

test "the earlier of two hunches that tie is the one that's tested" {
  var visit = ready_visit(seed: 2)
  _ = visit.answer("DZCZCAXDZC")
  screen = visit.answer_trial(:adds_sixth, "hhhhhh")
  expect scores_on(screen) == [3, 0, 0, 0, 12]
  expect screen.contains("someone who adds a sixth to each turn.")
}

test "the six new answers decide between the hunch, a walker and no pattern" {
  (initials, scores, outcome, words) = each(
    ("hhhhuu", (13, 7), "4 of 6 new answers, so it's", "someone who feels half of each turn."),
    ("hhhuuu", (12, 8), "3 of 6 new answers, so it isn't", "someone who underestimates turns."),
    ("hhhuu-", (12, 7), "3 of 6 new answers, so it isn't", "all your own"),
  )
  var visit = ready_visit(seed: 1)
  _ = visit.answer("CCZXADAACZ")
  screen = visit.answer_trial(:feels_half, initials)
  expect (scores_on(screen)[4], scores_on(screen)[1]) == scores
  expect screen.contains(outcome) and screen.contains(words)
  var remarks = 0
  for _ in 0..16 { remarks += visit.press(" ").count("cut by half") }
  expect remarks == if initials == "hhhhuu" { 13 } else { 0 }
}

test "four matches of ten and then four of six are enough to name a hunch" {
  var visit = ready_visit(seed: 7)
  _ = visit.answer("XXXXXXXXXX")
  screen = visit.answer_trial(:faces_first_leg, "hhhhaa")
  expect scores_on(screen)[4] == 8
    and screen.contains("someone who still faces the way they set off.")
}

test "six right answers after the offer can make a player accurate" {
  var visit = ready_visit(seed: 2)
  _ = visit.answer("DZCZCAXDZC")
  screen = visit.answer_trial(:adds_sixth, "aaaaaa")
  expect screen.contains("You pointed home on 9 of 16 walks.")
  expect screen.contains("0 of 6 new answers, so it isn't borne out.")
  expect screen.contains("someone who navigates accurately.")
}

test "one key can earn a hunch, but can't bear it out" {
  var visit = ready_visit(seed: 7)
  expect visit.answer("XXXXXXXXXX").contains("We have a hunch")
  screen = visit.answer("XXXXXX")
  expect 4 <= scores_on(screen)[4] <= 6 and screen.contains("all your own")
}

test "a short game takes five matches for a verdict" {
  (keys, right, scores, words) = each(
    ("EQAZEWW", "4 of 7", [4, 0, 0, 0], "all your own"),
    ("EQAZWW", "5 of 6", [5, 0, 0, 1], "someone who navigates accurately."),
    ("QADEZZEQD", "4 of 9", [4, 1, 1, 5], "someone who confuses left and right."),
  )
  var visit = ready_visit(seed: 7)
  _ = visit.answer(keys)
  screen = visit.press("KY")
  expect screen.contains("You pointed home on {right} walks.") and screen.contains(words)
  expect scores_on(screen) == scores and marks_on(screen) == List.filled(4, (keys.size, 0))
  expect visit.press(left_arrow).contains("Map {keys.size} of {keys.size}\n")
}

test "after a stop, the four walkers are judged on the answers beyond the tenth as well" {
  var visit = ready_visit(seed: 1)
  _ = visit.answer("CCZXADAACZAD")
  screen = visit.press("KY")
  expect scores_on(screen) == [0, 7, 3, 0] and marks_on(screen) == List.filled(4, (10, 2))
  expect screen.contains("someone who underestimates turns.")
  expect screen.contains("Twelve walks give a hint")
}

test "after stopping at eleven to fifteen answers, a verdict takes more than half" {
  (seed, keys, scores, words) = each(
    (1, "CCZXADAACZA", [0, 6, 2, 0], "someone who underestimates turns."),
    (1, "CCZXADAACZAD", [0, 7, 3, 0], "someone who underestimates turns."),
    (1, "CCZXADAACZADDW", [0, 8, 4, 0], "someone who underestimates turns."),
    (1, "CCZXADAACZW", [0, 5, 1, 0], "all your own"),
    (1, "CCZXADAACZAW", [0, 6, 2, 0], "all your own"),
    (1, "CCZXADAACZADWW", [0, 7, 3, 0], "all your own"),
    (50, "QADWZDQCXXAW", [6, 1, 1, 2], "all your own"),
  )
  var visit = ready_visit(seed: seed)
  _ = visit.answer(keys)
  screen = visit.press("KY")
  expect scores_on(screen) == scores and screen.contains(words)
}

test "one key that matches a walker on seven of fourteen walks earns no habit" {
  (seed, key, scores) =
    each((301, "X", [0, 1, 7, 0]), (5587, "C", [2, 7, 5, 2]), (12146, "Z", [3, 4, 7, 2]))
  var visit = ready_visit(seed: seed)
  _ = visit.answer(key.repeat(14))
  screen = visit.press("KY")
  expect scores_on(screen) == scores and screen.contains("all your own")
}

test "nothing speaks of a hunch whose test was cut short, however well it did" {
  var visit = offered_visit()
  _ = visit.answer("ZXXQ")
  expect verdict.matches(visit.game.rounds[10..], :faces_first_leg) == 4
  screen = visit.press("KY")
  expect screen.contains("You pointed home on 0 of 14 walks.") and scores_on(screen) == [0, 2, 1, 1]
  expect screen.contains("all your own") and not screen.contains("hunch")
  for number in 1..=14 {
    map = visit.press(" ")
    expect map.contains("Map {number} of 14") and map.contains("This route would fit your answer.")
  }

  expect visit.press(" ") == screen
}
