// The prompts: what they say, which keys answer them, and what stands still behind them.
import ./visit {
  Place, Visit, ctrl_c, ctrl_q, ctrl_z, escape, left_arrow, pace, ready_visit, right_arrow,
  scores_on, stoppable_visit, visit_at, words_on,
}

test "a prompt says what's at stake and which keys answer it, and shows nothing else" {
  var visit = visit_at(each(Place.all))
  (key, action) = each((escape, "start over"), (ctrl_q, "quit"), (ctrl_c, "quit"))
  lines = visit.press(key).lines()[1..].map(line => "{line.trim()}")
  expect lines.filter(line => not line.is_empty() and not line.starts_with("──")) == [
    "Do you want to {action}?",
    "This game will be lost.",
    "Press Y to {action}. Press N, Space, Enter or Esc to go back.",
    "Y: yes    N: no",
  ]
}

test "K asks first, and says what will be skipped" {
  var visit = stoppable_visit()
  expect words_on(visit.press(each("k", "K"))) == [
    "Point the Way Home 5 of 10 done",
    "Do you want to stop here?",
    "The remaining walks will be skipped.",
    "Press Y to stop here. Press N, Space, Enter or Esc to go back.",
    "Y: yes N: no",
  ]
}

test "Esc alone doesn't wipe nine answers" {
  var visit = ready_visit()
  _ = visit.answer("WWWWWWWWW")
  _ = visit.press(escape)
  expect visit.game.rounds.size == 9
}

test "Ctrl-Z does nothing on any screen, and Esc does nothing on the welcome screen" {
  var newcomer = Visit.new()
  welcome_screen = newcomer.screen()
  expect newcomer.press(ctrl_z) == welcome_screen and newcomer.press(escape) == welcome_screen

  var visit = visit_at(each(Place.all))
  screen = visit.screen()
  expect visit.press(ctrl_z) == screen
}

test "Y in either case does what the prompt asked about" {
  var visit = visit_at(each(Place.all))
  key = each(escape, ctrl_q, ctrl_c)
  _ = visit.press(key)
  expect not visit.session.has_quit()
  _ = visit.press(each("y", "Y"))
  expect visit.session.has_quit() == (key != escape)
  expect (visit.game.stage == :welcome) == (key == escape)
}

test "Esc and Y at the summary make way for the next visitor" {
  var visit = ready_visit()
  _ = visit.play_like(:mirrored)
  _ = visit.press(escape)
  expect visit.press("y").contains("Space: start") and visit.game.rounds.is_empty()
}

test "Esc and Y start over in a walk, at its question, between walks and among the maps" {
  var visit = ready_visit()
  match each(0..4) {
    0 => _ = visit.press(" ")
    1 => _ = visit.watch()
    2 => {
      _ = visit.watch()
      expect visit.press("w").contains("1 of 10 done")
    }
    else => {
      _ = visit.play_like(:mirrored)
      expect visit.press(" ").contains("Map 1 of 10")
    }
  }

  _ = visit.press(escape)
  expect visit.press("y").contains("Space: start") and visit.game.rounds.is_empty()
}

test "after starting over from a map, the next game has none of these answers" {
  var visit = visit_at(:third_map)
  _ = visit.press(escape)
  expect visit.press("\r").contains("Map 3 of 10")
  _ = visit.press(escape)
  expect visit.press("Y").contains("Space: start")
  expect visit.answer("CW").contains("1 of 10 done")
  expect visit.game.rounds.map(round => round.pointed) == [:ahead]
}

test "starting over in mid-flash gives the new walk's first cue its whole time" {
  var visit = ready_visit()
  _ = visit.press(" ")
  _ = visit.wait(pace - 1ms)
  _ = visit.press(escape)
  _ = visit.press("y")
  _ = visit.press(" ")
  expect visit.wait(pace - 1ms).contains("You set off from home")
  expect visit.wait(1ms).contains("Walk 4 strides")
}

test "N, Space, Enter and Esc go back from a prompt, and do nothing more" {
  var visit = visit_at(each(Place.all))
  screen = visit.screen()
  before = copy visit.game
  for opener in [escape, ctrl_q, ctrl_c] {
    for key in ["n", "N", " ", "\r", escape] {
      expect visit.press(opener) != screen
      expect visit.press(key) == screen and not visit.session.has_quit()
      expect visit.game.stage == before.stage and visit.game.rounds == before.rounds
      expect visit.wait(1s) == screen
    }
  }
}

test "going back from K's prompt leaves the game as it was" {
  var visit = stoppable_visit(), undisturbed = stoppable_visit()
  rest = visit.screen()
  prompt = visit.press("K")
  for key in ["K", "W", right_arrow] { expect visit.press(key) == prompt }
  expect visit.press(each("n", "N", " ", "\r", escape)) == rest and visit.wait(1s) == rest
  screen = visit.answer("CQEZD")
  expect scores_on(screen) == [0, 0, 0, 10] and screen == undisturbed.answer("CQEZD")
}

test "a game with slips in it ends as it would have without them" {
  var visit = ready_visit(seed: 7)
  _ = visit.answer("EQ")
  _ = visit.watch()
  for key in [escape, "X"] { _ = visit.press(key) }
  expect visit.press("N").contains("Which way is home?") and visit.game.rounds.size == 2
  _ = visit.press("A")
  _ = visit.answer("ZWWWWW")
  for key in [ctrl_z, escape] { _ = visit.press(key) }
  expect visit.press(" ").contains("9 of 10 done") and visit.game.stage == :resting
  _ = visit.wait(1s)
  screen = visit.answer("W")
  expect scores_on(screen) == [5, 0, 0, 1] and screen.contains("someone who navigates accurately.")
}

fn Visit.expect_prompt_to_stay(edit self, opener: Str) {
  prompt = @press(opener)
  before = copy @game
  typed = List.filled_by(128, code => "{Char(u8(code))}")
  for key in typed + [left_arrow, right_arrow, "\x1by", "\x1bn"] {
    if key is "y" | "Y" | "n" | "N" | " " | "\r" | "\x1b" { continue }
    expect @press(key) == prompt and not @session.has_quit()
    expect @game.prompt == before.prompt
  }
}

test "a key that doesn't answer a prompt leaves it up" {
  var visit = visit_at(each(Place.all))
  visit.expect_prompt_to_stay(each(escape, ctrl_q, ctrl_c))
}

test "a key that doesn't answer K's prompt leaves it up" {
  var visit = stoppable_visit()
  visit.expect_prompt_to_stay("k")
}

test "a walk stands still behind a prompt, and its flash then gets its whole time again" {
  var visit = Visit.new()
  _ = visit.press(" ")
  for _ in 0..2 { _ = visit.wait(pace) }
  turn = visit.wait(1500ms)
  expect turn.contains("Turn right 90°")
  prompt = visit.press(each(escape, ctrl_q, ctrl_c))
  expect not prompt.contains("Turn") and visit.wait(each(0s, 100ms, 20s)) == prompt
  expect visit.press("n") == turn and visit.wait(1999ms) == turn
  expect visit.wait(1ms).contains("Walk 4 strides")
  expect visit.wait(1999ms).contains("Walk 4 strides")
  expect visit.wait(1ms).contains("Which way is home?")
}

test "a flash gets its whole time again even if the prompt was answered before it was drawn" {
  var visit = Visit.new()
  house = visit.press(" ")
  _ = visit.wait(1500ms)
  expect visit.press(ctrl_q + "n") == house and visit.wait(1999ms) == house
  expect visit.wait(1ms).contains("Walk 4 strides")
}

// A prompt that comes so many milliseconds into what's on the screen, and stays for so many.
data Pause { after: PauseTime, lasts: PauseTime }

type PauseTime = Int where 0 <= it <= 3000

test "wherever prompts fall, each flash gets its whole time, in order" (pauses: List<Pause>) {
  var undisturbed = Visit.new(), flashes = List<Text>()
  flashes.push(undisturbed.press(" "))
  for _ in 1..4 { flashes.push(undisturbed.wait(pace)) }

  var visit = Visit.new(), seen = List<Text>()
  var screen = visit.press(" ")
  for pause in pauses {
    if visit.game.stage is not :watching(_, _) { break }

    // Nothing is drawn in between, so the timer may fall due together with the key.
    visit.session.advance(Duration.from_ms(pause.after))
    _ = visit.press(escape)
    visit.session.advance(Duration.from_ms(pause.lasts))
    next = visit.press("n")
    if next != screen and Duration.from_ms(pause.after) >= pace { seen.push(screen) }
    screen = next
  }

  while visit.game.stage is :watching(_, _) {
    if visit.wait(pace - 1ms) == screen { seen.push(screen) }
    screen = visit.wait(1ms)
  }

  expect seen == flashes
}
