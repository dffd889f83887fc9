// A Session runs the view with no terminal.
import random
import ./direction { Direction }
import ./helpers { rounds_of, walk_of }
import ./picker
import ./visit {
  Place, Visit, escape, left_arrow, letters, marks_on, offered_visit, pace, ready_visit,
  right_arrow, scores_on, stoppable_visit, visit_at, words_at_rest, words_on,
}
import ./walkers { Walker }

test "the practice walk is followed at once by its map" {
  var visit = Visit.new()
  _ = visit.watch()
  expect visit.screen().contains("Practice")
  screen = visit.press("c")
  expect screen.contains("Home was ↘ behind and right") and screen.contains("✓ Right!")
  expect visit.press(" ").contains("Walk 1 of 10")
}

test "the practice walk opens with the whole house, above its caption" {
  var visit = Visit.new()
  lines = visit.press(" ").lines().map(line => "{line}")
  caption = lines.find_where(line => line.contains("You set off")) else panic("there's no caption")
  expect lines[caption - 7..=caption].map(line => line.trim_prefix(" ".repeat(29))) == [
    "         ▄██▄",
    "       ▄██████▄",
    "     ▄██████████▄",
    "       ███▀▀███",
    "       ███  ███",
    "",
    "",
    "You set off from home",
  ]
}

test "a walk is flashed one cue at a time, each for the whole pace" {
  var visit = ready_visit()
  expect visit.press(" ").contains("You set off from home")
  :watching(question, _) = copy visit.game.stage else panic("the walk didn't start")
  expect visit.wait(pace - 1ms).contains("You set off from home")
  var screen = visit.wait(1ms)
  for leg in question.walk {
    if leg.turn != 0 {
      side = if leg.turn > 0 { "right" } else { "left" }
      expect screen.contains("Turn {side} {leg.turn.abs() * 45}°") and not screen.contains("stride")
      screen = visit.wait(pace)
    }

    expect screen.contains("Walk {leg.strides} stride") and not screen.contains("Turn")
    screen = visit.wait(pace)
  }

  expect screen.contains("Which way is home?")
}

test "letters of either case and the number pad point the same eight ways" {
  keys = each("wedcxzaq", "WEDCXZAQ", "89632147")
  var visit = ready_visit()
  for key in keys.chars {
    _ = visit.watch()
    _ = visit.press("{key}")
  }

  expect visit.game.rounds.map(round => round.pointed) == Direction.all
}

// Returns the column of the middle of this text, and its row. It has to be on the screen just once.
fn place_of(text: Str, screen: Str) -> (Int, Int) {
  expect screen.count(text) == 1
  (before, _) = screen.cut_text(text)
  line = before.split('\n').last() else ""
  (line.char_count() + text.char_count() / 2, before.count("\n"))
}

test "each key is pictured on the side of the walker that it points to" {
  (letter, arrow, words, right, ahead) = each(
    ("Q", "↖", "ahead and left", -1, 1),
    ("W", "↑", "straight ahead", 0, 1),
    ("E", "↗", "ahead and right", 1, 1),
    ("A", "←", "to the left", -1, 0),
    ("D", "→", "to the right", 1, 0),
    ("Z", "↙", "behind and left", -1, -1),
    ("X", "↓", "straight behind", 0, -1),
    ("C", "↘", "behind and right", 1, -1),
  )
  var visit = Visit.new()
  welcome_screen = visit.screen()
  _ = visit.watch()
  for screen in [welcome_screen, visit.screen()] {
    (you_column, you_row) = place_of("▲", screen)

    // The words go under their key. Centering may put either a column off.
    for (text, rows_below) in [("{letter}  {arrow}", 0), ("{words}", 1)] {
      (column, row) = place_of(text, screen)
      expect (column - (you_column + 19 * right)).abs() <= 1
      expect row == you_row - 3 * ahead + rows_below
    }
  }

  expect visit.press(letter).contains("You pointed {arrow} {words}")
}

test "no cue is skipped or cut short after the program has been held up" {
  var visit = Visit.new()
  _ = visit.press(" ")
  expect visit.wait(pace * 10).contains("Walk 4 strides")
  expect visit.wait(pace - 1ms).contains("Walk 4 strides")
  expect visit.wait(1ms).contains("Turn right 90°")
}

test "the screen between walks doesn't give away whether the answer was right" {
  walker = each(Walker.accurate, Walker.mirrored)
  var visit = ready_visit()
  for done in 1..10 {
    way = visit.watch().answer_of(walker)
    expect words_on(visit.press(letters[way.eighths()]))
      == ["Point the Way Home {done} of 10 done", "You pointed {way.arrow} {way.words}."]
        + words_at_rest(done)
  }
}

test "the maps follow the summary, and lead back to it" {
  var visit = ready_visit()
  _ = visit.play_like(:mirrored)
  key = each(" ", right_arrow)
  for number in 1..=10 {
    screen = visit.press(key)
    expect screen.contains("Map {number} of 10") and screen.contains("The true route")
    expect screen.contains("You pointed {visit.game.rounds[number - 1].pointed.arrow}")
  }

  expect visit.press(" ").contains("You point like")
  expect visit.press(left_arrow).contains("Map 10 of 10")
}

test "no key shows a map before the game's end, but for the practice walk's" (choices: List<u8>) {
  var visit = ready_visit(), last_round = 10
  _ = visit.screen()
  for choice in choices {
    was_asked_to_stop = visit.game.prompt == :stop
    events = visit.session.active_events()
    visit.session.send_event(events[choice % events.size])
    screen = visit.wait(pace)
    if was_asked_to_stop and visit.game.stage == :summary { last_round = visit.game.rounds.size }
    if visit.game.stage == :welcome { last_round = 10 }
    if screen.contains("true route") and visit.game.rounds.size < last_round {
      expect screen.contains("Practice")
        and screen.contains("From home, walk 4, right 90°, walk 4\n")
    }
  }
}

test "a game can be played on a screen of any size" (columns: u8, rows: u8) {
  var visit = ready_visit((Int(columns), Int(rows)))
  _ = visit.play_like(:forgetful)
  expect visit.game.stage == :summary
  _ = visit.press(" ")
  expect visit.game.stage == :reviewing(0)
}

test "the offer names its keys, but not the hunch or a score" {
  var visit = offered_visit()
  expect words_on(visit.screen()) == [
    "Point the Way Home 10 of 10 done",
    "You pointed ↓ straight behind.",
    "We have a hunch about how you find your way.",
    "Press Space or Enter to test it on six more walks.",
    "Press K to skip them, and see how you did.",
    "Space or Enter: six more walks K: skip Esc: start over",
  ]

  screen = visit.press(each(" ", "\r"))
  expect screen.contains("Walk 11 of 16") and screen.contains("You set off from home")
}

test "K skips to the summary of ten walks and their maps, with no word of the hunch" {
  var visit = offered_visit()
  offer = visit.screen()
  expect visit.press("W") == offer and visit.press(right_arrow) == offer
  prompt = visit.press(escape)
  expect prompt.contains("start over?") and visit.press("K") == prompt
  expect visit.press(" ") == offer and visit.wait(1s) == offer
  screen = visit.press(each("k", "K"))
  expect scores_on(screen) == [0, 2, 1, 1] and screen.contains("all your own")
  expect not screen.contains("hunch")
  for number in 1..=10 {
    map = visit.press(" ")
    expect map.contains("Map {number} of 10") and map.contains("This route would fit your answer.")
  }

  expect visit.press(" ") == screen
}

test "six more walks bear out a hunch, and sixteen maps follow" {
  var visit = offered_visit()
  for number in 11..=16 {
    question = visit.watch()
    expect visit.screen().contains("Walk {number} of 16")
    turned = question.walk.sum(leg => leg.turn)
    way = Direction.all[(question.right_answer.eighths() + turned).floor_mod(8)]
    rest = visit.press(letters[way.eighths()])
    if number == 16 { break }
    expect words_on(rest)
      == ["Point the Way Home {number} of 16 done", "You pointed {way.arrow} {way.words}."]
        + words_at_rest(number)
  }

  screen = visit.screen()
  expect scores_on(screen) == [0, 2, 1, 1, 16] and screen.contains("6 of 6")
  expect screen.contains("You point like someone who still faces the way they set off.")
  map = visit.press(" ")
  expect map.contains("Map 1 of 16")
    and map.contains("walk 6, right 135°, walk 2, right 45°, walk 3")
  expect map.contains("You pointed ↙ behind and left") and map.contains("face as you set off")
  for number in 2..=16 { expect visit.press(" ").contains("Map {number} of 16") }
  expect visit.press(" ") == screen
}

test "starting over forgets the hunch" {
  var visit = offered_visit()
  _ = visit.test_hunch(:faces_first_leg, "hh")
  expect visit.press(" ").contains("Walk 13 of 16")
  for key in [escape, "y"] { _ = visit.press(key) }
  _ = visit.answer("C")
  expect visit.press(" ").contains("Walk 1 of 10")
  screen = visit.play_like(:accurate)
  expect screen.contains("You pointed home on 10 of 10 walks.") and scores_on(screen).size == 4
}

test "an offer that isn't accepted leaves the next visitor's walks as they were" {
  var visit = offered_visit(), rng = random.new(7)
  for at in 0..10 { _ = picker.next_question(visit.game.rounds[..at], edit rng) }
  if each(false, true) { _ = visit.press("k") }
  for key in [escape, "y"] { _ = visit.press(key) }
  _ = visit.answer("CWWWWWWWWWW")
  rounds = visit.game.rounds
  for at in 0..10 {
    expect rounds[at].question == picker.next_question(rounds[..at], edit rng)
  }
}

test "a seed repeats the six walks" {
  var visit = offered_visit()
  _ = visit.test_hunch(:faces_first_leg, "hah-hh")
  expect visit.game.rounds == rounds_of(7, "ZXZCCXCXCX", "hah-hh")
}

test "K does nothing but at the offer and the later rests" {
  var newcomer = Visit.new()
  welcome_screen = newcomer.screen()
  expect newcomer.press("kK") == welcome_screen

  var visit = visit_at(each(Place.all.filter(place => place is not :offer | :fifth_rest)))
  screen = visit.screen()
  expect visit.press("kK") == screen
}

test "once the six have begun, neither K alone nor an arrow cuts them short" {
  var visit = offered_visit()
  slips = "kK{left_arrow}{right_arrow}{right_arrow}"
  for done in 11..16 {
    _ = visit.watch()
    expect visit.press(slips).contains("Which way is home?")
    _ = visit.press("w")
    rest = visit.press("{left_arrow}{right_arrow}{right_arrow}")
    expect rest.contains("{done} of 16 done") and visit.game.stage == :resting
    expect visit.press(slips).contains("Do you want to stop here?") and visit.press("n") == rest
  }
}

test "K does nothing until five walks have been answered" {
  var visit = ready_visit(seed: 7)
  for key in "QADE".chars {
    rest = visit.answer("{key}")
    expect not rest.contains("K") and visit.press("kK") == rest
  }

  house = visit.press(" ")
  expect house.contains("Walk 5 of 10") and visit.press("kK") == house
  _ = visit.watch()
  question = visit.screen()
  expect visit.press("kK") == question
  expect visit.press("Z").contains("K: stop here")
}

test "K and Y lead to the summary of five walks and their maps, and never to walk 6" {
  var visit = stoppable_visit()
  _ = visit.press("K")
  screen = visit.press(each("y", "Y"))
  expect screen.contains("You pointed home on 0 of 5 walks.") and scores_on(screen) == [0, 0, 0, 5]
  expect screen.contains("You point like someone who confuses left and right.")
  expect screen.contains("Five walks give a hint") and not visit.session.has_quit()
  for number in 1..=5 { expect visit.press(" ").contains("Map {number} of 5\n") }
  expect visit.screen().contains("From home, walk 4, left 90°, walk 6, right 90°, walk 1\n")
  expect visit.press(" ") == screen
}

test "after an early stop, the next visitor has ten new walks, and can't stop at once" {
  var visit = visit_at(:early_summary)
  for key in [escape, "Y"] { _ = visit.press(key) }
  _ = visit.answer("C")
  question = visit.watch()
  expect visit.screen().contains("Walk 1 of 10")
  expect question.walk == walk_of([(0, 6), (-2, 5), (3, 1)])
  rest = visit.press("W")
  expect rest.contains("1 of 10 done") and visit.press("kK") == rest
}

// Returns a visit at the rest after so many answers.
fn resting_visit(done: Size) -> Visit {
  var visit = ready_visit(seed: 7)
  _ = visit.answer("ZXZCCXCXCXZXXQW"[..done])
  visit
}

test "at any rest, a stop gives a mark and a map for each answered walk, and no other" {
  done = each(5, 6, 7, 8, 9, 11, 12, 13, 14, 15)
  var visit = resting_visit(done)
  answered = copy visit.game.rounds
  screen = visit.press("ky")
  expect marks_on(screen) == List.filled(4, (min(done, 10), max(done - 10, 0)))
  for at, round in answered {
    map = visit.press(" ")
    expect map.contains("Map {at + 1} of {done}\n")
    expect map.contains("You pointed {round.pointed.arrow}")
    expect map.contains("Home was {round.question.right_answer.arrow}")
    expect visit.press("kywn") == map
  }

  expect visit.press("\r") == screen and visit.game.rounds == answered
}

test "a stop gives the next visitor the walks that starting over would have" {
  done = each(5, 9, 11, 15)
  var stopped = resting_visit(done), restarted = resting_visit(done)
  _ = stopped.press("ky ")
  for key in [escape, "y"] {
    _ = stopped.press(key)
    _ = restarted.press(key)
  }

  expect stopped.answer("CWWWWWWWWWW") == restarted.answer("CWWWWWWWWWW")
  expect stopped.game.rounds == restarted.game.rounds
}
