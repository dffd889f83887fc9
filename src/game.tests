// Shows the next walk to its end, and returns its question.
fn Game.watch(edit self) -> Question {
  @go_on()
  while @stage is :watching(_, _) { @show_next_cue() }
  :pointing(question) = @stage else panic("it didn't ask")
  question
}

test "ten answers lead to the summary" {
  var game = Game.new(1)
  for _ in 0..10 { game.point(game.watch().right_answer) }
  expect game.stage == :summary and verdict.matches(game.rounds, :accurate) == 10
}

test "a key that's early or held isn't an answer" {
  var game = Game.new(1)
  game.go_on()
  game.point(:left)
  question = game.watch()
  game.point(:right)
  game.point(:behind)
  expect game.rounds == [Round { question, pointed: :right }] and game.stage == :resting
}

test "a walk can't be skipped" {
  var game = Game.new(1)
  question = game.watch()
  game.go_on()
  expect game.stage == :pointing(question)
}

test "the next visitor starts afresh, with other walks" {
  var game = Game.new(1)
  first = game.watch()
  game.point(:left)
  game.start_over()
  expect game.stage == :welcome and game.rounds.is_empty() and game.watch() != first
}
