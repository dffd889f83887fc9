// Stopping early with K: where it works, and what it leaves for this visitor and the next.
import ./helpers { walk_of }
import ./visit { Place, Visit, escape, marks_on, ready_visit, scores_on, stoppable_visit, visit_at }

// Returns a visit at the rest after so many answers.
fn resting_visit(done: Size) -> Visit {
  var visit = ready_visit(seed: 7)
  _ = visit.answer("ZXZCCXCXCXZXXQW"[..done])
  visit
}

test "K does nothing until five walks have been answered" {
  var visit = ready_visit(seed: 7)
  for key in "QADE".chars {
    rest = visit.answer("{key}")
    expect not rest.contains("K") and visit.press("kK") == rest
  }

  house = visit.press(" ")
  expect house.contains("Walk 5 of 10") and visit.press("kK") == house
  _ = visit.watch()
  question = visit.screen()
  expect visit.press("kK") == question
  expect visit.press("Z").contains("K: stop here")
}

test "K does nothing but at the offer and the later rests" {
  var newcomer = Visit.new()
  welcome_screen = newcomer.screen()
  expect newcomer.press("kK") == welcome_screen

  var visit = visit_at(each(Place.all.filter(place => place is not :offer | :fifth_rest)))
  screen = visit.screen()
  expect visit.press("kK") == screen
}

test "K and Y lead to the summary of five walks and their maps, and never to walk 6" {
  var visit = stoppable_visit()
  _ = visit.press("K")
  screen = visit.press(each("y", "Y"))
  expect screen.contains("You pointed home on 0 of 5 walks.") and scores_on(screen) == [0, 0, 0, 5]
  expect screen.contains("You point like someone who confuses left and right.")
  expect screen.contains("Five walks give a hint") and not visit.session.has_quit()
  for number in 1..=5 { expect visit.press(" ").contains("Map {number} of 5\n") }
  expect visit.screen().contains("From home, walk 4, left 90°, walk 6, right 90°, walk 1\n")
  expect visit.press(" ") == screen
}

test "at any rest, a stop gives a mark and a map for each answered walk, and no other" {
  done = each(5, 6, 7, 8, 9, 11, 12, 13, 14, 15)
  var visit = resting_visit(done)
  answered = copy visit.game.rounds
  screen = visit.press("ky")
  expect marks_on(screen) == List.filled(4, (min(done, 10), max(done - 10, 0)))
  for at, round in answered {
    map = visit.press(" ")
    expect map.contains("Map {at + 1} of {done}\n")
    expect map.contains("You pointed {round.pointed.arrow}")
    expect map.contains("Home was {round.question.right_answer.arrow}")
    expect visit.press("kywn") == map
  }

  expect visit.press("\r") == screen and visit.game.rounds == answered
}

test "after an early stop, the next visitor has ten new walks, and can't stop at once" {
  var visit = visit_at(:early_summary)
  for key in [escape, "Y"] { _ = visit.press(key) }
  _ = visit.answer("C")
  question = visit.watch()
  expect visit.screen().contains("Walk 1 of 10")
  expect question.walk == walk_of([(0, 6), (-2, 5), (3, 1)])
  rest = visit.press("W")
  expect rest.contains("1 of 10 done") and visit.press("kK") == rest
}

test "a stop gives the next visitor the walks that starting over would have" {
  done = each(5, 9, 11, 15)
  var stopped = resting_visit(done), restarted = resting_visit(done)
  _ = stopped.press("ky ")
  for key in [escape, "y"] {
    _ = stopped.press(key)
    _ = restarted.press(key)
  }

  expect stopped.answer("CWWWWWWWWWW") == restarted.answer("CWWWWWWWWWW")
  expect stopped.game.rounds == restarted.game.rounds
}
