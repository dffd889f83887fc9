// Shows the next walk to its end, and returns its question.
fn Game.watch(edit self) -> Question {
  @go_on()
  while @stage is :watching(_, _) { @show_next_cue() }
  :pointing(question) = @stage else panic("it didn't ask")
  question
}

fn Game.do_practice(edit self) {
  expect @watch() == practice
  @point(:behind, 0s)
}

fn practiced_game() -> Game {
  var game = Game.new(1)
  game.do_practice()
  game
}

test "the practice walk doesn't count" {
  game = practiced_game()
  expect game.stage == :practice_map(Round { question: practice, pointed: :behind })
  expect game.rounds.is_empty() and practice.right_answer == :behind_right
}

test "ten answers lead to the summary" {
  var game = practiced_game()
  for _ in 0..10 { game.point(game.watch().right_answer, 0s) }
  expect game.stage == :summary and verdict.matches(game.rounds, :accurate) == 10
}

test "a key that's early or held isn't an answer" {
  var game = practiced_game()
  game.go_on()
  game.point(:left, 0s)
  question = game.watch()
  game.point(:left, 0s)
  game.point(:right, 0s)
  game.point(:behind, 0s)
  expect game.rounds == [Round { question, pointed: :right }] and game.stage == :resting
}

test "a walk can't be skipped" {
  var game = practiced_game()
  question = game.watch()
  game.go_on()
  expect game.stage == :pointing(question)
}

test "the next visitor starts afresh, with other walks" {
  var game = practiced_game()
  first = game.watch()
  game.point(:left, 0s)
  game.start_over()
  expect game.stage == :welcome and game.rounds.is_empty()
  game.do_practice()
  expect game.rounds.is_empty() and game.watch() != first
}
