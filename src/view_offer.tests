// The offer of six more walks, and what follows from accepting it or skipping it.
import random
import ./direction { Direction }
import ./helpers { rounds_of }
import ./picker
import ./visit {
  escape, left_arrow, letters, offered_visit, right_arrow, scores_on, stoppable_visit,
  words_at_rest, words_on,
}

test "the offer names its keys, but not the hunch or a score" {
  var visit = offered_visit()
  expect words_on(visit.screen()) == [
    "Point the Way Home 10 of 10 done",
    "You pointed ↓ straight behind.",
    "We have a hunch about how you find your way.",
    "Press Space or Enter to test it on six more walks.",
    "Press K to skip them, and see how you did.",
    "Space or Enter: six more walks K: skip Esc: start over",
  ]

  screen = visit.press(each(" ", "\r"))
  expect screen.contains("Walk 11 of 16") and screen.contains("You set off from home")
}

test "K skips to the summary of ten walks and their maps, with no word of the hunch" {
  var visit = offered_visit()
  offer = visit.screen()
  expect visit.press("W") == offer and visit.press(right_arrow) == offer
  prompt = visit.press(escape)
  expect prompt.contains("start over?") and visit.press("K") == prompt
  expect visit.press(" ") == offer and visit.wait(1s) == offer
  screen = visit.press(each("k", "K"))
  expect scores_on(screen) == [0, 2, 1, 1] and screen.contains("all your own")
  expect not screen.contains("hunch")
  for number in 1..=10 {
    map = visit.press(" ")
    expect map.contains("Map {number} of 10") and map.contains("This route would fit your answer.")
  }

  expect visit.press(" ") == screen
}

test "six more walks bear out a hunch, and sixteen maps follow" {
  var visit = offered_visit()
  for number in 11..=16 {
    question = visit.watch()
    expect visit.screen().contains("Walk {number} of 16")
    turned = question.walk.sum(leg => leg.turn)
    way = Direction.all[(question.right_answer.eighths() + turned).floor_mod(8)]
    rest = visit.press(letters[way.eighths()])
    if number == 16 { break }
    expect words_on(rest)
      == ["Point the Way Home {number} of 16 done", "You pointed {way.arrow} {way.words}."]
        + words_at_rest(number)
  }

  screen = visit.screen()
  expect scores_on(screen) == [0, 2, 1, 1, 16] and screen.contains("6 of 6")
  expect screen.contains("You point like someone who still faces the way they set off.")
  map = visit.press(" ")
  expect map.contains("Map 1 of 16")
    and map.contains("walk 6, right 135°, walk 2, right 45°, walk 3")
  expect map.contains("You pointed ↙ behind and left") and map.contains("face as you set off")
  for number in 2..=16 { expect visit.press(" ").contains("Map {number} of 16") }
  expect visit.press(" ") == screen
}

test "once the six have begun, neither K alone nor an arrow cuts them short" {
  var visit = offered_visit()
  slips = "kK{left_arrow}{right_arrow}{right_arrow}"
  for done in 11..16 {
    _ = visit.watch()
    expect visit.press(slips).contains("Which way is home?")
    _ = visit.press("w")
    rest = visit.press("{left_arrow}{right_arrow}{right_arrow}")
    expect rest.contains("{done} of 16 done") and visit.game.stage == :resting
    expect visit.press(slips).contains("Do you want to stop here?") and visit.press("n") == rest
  }
}

test "a seed repeats the six walks" {
  var visit = offered_visit()
  _ = visit.answer_trial(:faces_first_leg, "hah-hh")
  expect visit.game.rounds == rounds_of(7, "ZXZCCXCXCX", "hah-hh")
}

test "starting over forgets the hunch" {
  var visit = offered_visit()
  _ = visit.answer_trial(:faces_first_leg, "hh")
  expect visit.press(" ").contains("Walk 13 of 16")
  for key in [escape, "y"] { _ = visit.press(key) }
  _ = visit.answer("C")
  expect visit.press(" ").contains("Walk 1 of 10")
  screen = visit.play_like(:accurate)
  expect screen.contains("You pointed home on 10 of 10 walks.") and scores_on(screen).size == 4
}

test "a visitor who follows an abandoned game can have a hunch borne out" {
  var visit = stoppable_visit()
  for key in [escape, "Y"] { _ = visit.press(key) }
  _ = visit.answer("C")
  expect visit.answer("ADZCQECZAE").contains("We have a hunch")
  screen = visit.answer("WWQZQC")
  expect scores_on(screen) == [0, 0, 0, 3, 16] and screen.contains("predicted 6 of 6")
  expect screen.contains("You point like someone who points away from home.")
}

test "an offer that isn't accepted leaves the next visitor's walks as they were" {
  var visit = offered_visit(), rng = random.new(7)
  for at in 0..10 { _ = picker.next_question(visit.game.rounds[..at], edit rng) }
  if each(false, true) { _ = visit.press("k") }
  for key in [escape, "y"] { _ = visit.press(key) }
  _ = visit.answer("CWWWWWWWWWW")
  rounds = visit.game.rounds
  for at in 0..10 {
    expect rounds[at].question == picker.next_question(rounds[..at], edit rng)
  }
}
