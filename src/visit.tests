// Plays the game through its view, with no terminal, and reads the screen back. view.tests and the
// view_*.tests files share it.
import extra/term_ui as ui
import ./game { Game }
import ./helpers { answer_like }
import ./verdict
import ./view
import ./walkers { Hunch, MainWalker, Question }

pub const pace = 2s
pub const escape = "\x1b"
pub const ctrl_c = "\x03"
pub const ctrl_q = "\x11"
pub const ctrl_z = "\x1a"
pub const right_arrow = "\x1b[C"
pub const left_arrow = "\x1b[D"

// In the order of `Direction.all`.
pub const letters = ["w", "e", "d", "c", "x", "z", "a", "q"]

pub data Visit { game: Game, session: ui.Session }

pub fn Visit.new(size: (Int, Int) = (80, 24), seed: Int = 1) -> Visit {
  Visit { game: Game.new(seed), session: ui.Session.new(size) }
}

pub fn Visit.screen(edit self) -> Text {
  frame =
    @session.render((edit provider) => with ui.View = edit provider { view.show(edit @game, pace) })
  frame.text()
}

pub fn Visit.press(edit self, keys: Str) -> Text {
  @session.send_keys(keys)
  @screen()
}

pub fn Visit.wait(edit self, time: Duration) -> Text {
  @session.advance(time)
  @screen()
}

// Starts the next walk, and waits to be asked about it.
pub fn Visit.watch(edit self) -> Question {
  _ = @press(" ")
  while @game.stage is :watching(_, _) { _ = @wait(pace) }
  :pointing(question) = @game.stage else panic("it didn't ask")
  question
}

// Answers one walk with each of these keys.
pub fn Visit.answer(edit self, keys: Str) -> Text {
  for key in keys.chars {
    _ = @watch()
    _ = @press("{key}")
  }

  @screen()
}

pub fn Visit.play_like(edit self, walker: MainWalker) -> Text {
  for _ in 0..verdict.usual_rounds {
    question = @watch()
    _ = @press(letters[question.answer_of(walker).eighths()])
  }

  @screen()
}

// Answers one of the six walks for each of these initials, as `answer_like` says.
pub fn Visit.answer_trial(edit self, hunch: Hunch, initials: Str) -> Text {
  for initial in initials.chars {
    question = @watch()
    _ = @press(letters[answer_like(initial, question, hunch).eighths()])
  }

  @screen()
}

// Returns a visit that has come to the first walk that counts.
pub fn ready_visit(size: (Int, Int) = (80, 24), seed: Int = 1) -> Visit {
  var visit = Visit.new(size, seed)
  _ = visit.watch()
  _ = visit.press("c")
  visit
}

// Returns a visit at its first rest that names K. It has answered as the mirrored walker does.
pub fn stoppable_visit() -> Visit {
  var visit = ready_visit(seed: 7)
  _ = visit.answer("QADEZ")
  visit
}

// Returns a visit that has been offered a test of "still faces the way they set off".
pub fn offered_visit() -> Visit {
  var visit = ready_visit(seed: 7)
  _ = visit.answer("ZXZCCXCXCX")
  visit
}

// Every screen but the welcome.
pub type Place =
  | walk
  | practice_map
  | question
  | rest
  | fifth_rest
  | summary
  | third_map
  | offer
  | twelfth_walk
  | early_summary

pub fn visit_at(place: Place) -> Visit {
  var visit = match place {
    :walk => Visit.new()
    :fifth_rest | :early_summary => stoppable_visit()
    :offer | :twelfth_walk => offered_visit()
    else => ready_visit()
  }

  match place {
    :walk => _ = visit.press(" ")
    :practice_map | :fifth_rest | :offer => {}
    :early_summary => _ = visit.press("ky")
    :question => _ = visit.watch()
    :rest | :twelfth_walk => _ = visit.answer("W")
    :summary | :third_map => _ = visit.play_like(:mirrored)
  }

  if place == :twelfth_walk { expect visit.press(" ").contains("Walk 12 of 16") }
  if place == :third_map { expect visit.press("   ").contains("Map 3 of 10") }
  visit
}

// Returns the lines that have words, with one space between each word and the next.
pub fn words_on(screen: Str) -> List<Text> {
  lines = screen.lines().map(line => line.words().list().join(" "))
  lines.filter(line => not line.is_empty() and not line.starts_with("──"))
}

// What a rest says below the last answer. It names K from the fifth on.
pub fn words_at_rest(done: Int) -> List<Text> {
  next: List<Text> = ["Press Space for walk {done + 1}.", "You'll see how you did at the end."]
  if done < 5 { return next + ["Space: next walk Esc: start over"] }
  next + ["Press K to stop here, and see it now.", "Space: next walk K: stop here Esc: start over"]
}

// Reads the number at the end of each of the summary's rows of marks.
pub fn scores_on(screen: Str) -> List<Int> {
  rows_of_marks(screen).filter_map(row => row.words().last()?.to_int())
}

// Counts the marks in each of the summary's rows, before the bar and after it.
pub fn marks_on(screen: Str) -> List<(Int, Int)> {
  rows_of_marks(screen).map(row => {
    (before, after) = row.cut_text("│")
    (count_marks(before), count_marks(after else ""))
  })
}

fn rows_of_marks(screen: Str) -> List<Str> { screen.lines().filter(line => count_marks(line) > 0) }

fn count_marks(text: Str) -> Int { text.count("·") + text.count("●") }
