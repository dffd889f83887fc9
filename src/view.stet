// What the screen shows at each stage of the game, and what each key does.
import extra/term_ui as ui
import extra/tui { Key, Style }
import ./flash
import ./game { Game, Prompt }
import ./held_keys { CommandKey }
import ./keypad
import ./maps
import ./summary
import ./verdict { judge }
import ./walk

const heading = Style { bold: true }
const muted = Style { dim: true }

// This runs again after every key or timer, so the game changes only inside a handler. Each cue of
// a walk is shown for `pace`.
pub fn show(edit game: Game, pace: Duration) {
  // An answer is the key that has just been pressed, and only the timer moves a walk along.
  claim before Game.point(_, way, now) {
    last keypad.pressed returned some(way) and last ui.elapsed returned now
  }

  claim before Game.show_next_cue(_) { last ui.after(_, pace) returned true }
  claim Game.show_next_cue.calls.size <= 1

  // Once a visitor has begun, only Y can lose their game or end the program, and only if that's
  // what they were being asked about.
  claim carries_on(game, old game) or (old game.prompt == :start_over and was_y_pressed())
  claim before ui.quit() {
    old game.stage == :welcome or (old game.prompt is some(:quit | :interrupt) and was_y_pressed())
  }

  // A game is only cut short by a Y at the prompt that asks about stopping. That Y always leads to
  // the summary, with just the answers that had been given.
  claim if game.stage.is_over() and not (old game.stage).is_over() {
    game.rounds.size is 10 | 16 or (old game.prompt == :stop and was_y_pressed())
  }

  claim if old game.prompt == :stop and was_y_pressed() {
    game.stage == :summary and game.prompt is none and game.rounds == old game.rounds
  }

  // Space, Enter and Esc only move on, ask or go back at a press that the game has said counts.
  claim before Game.go_on(_) { counted(:space) or counted(:enter) }
  claim before Game.ask(_, prompt) { prompt != :start_over or counted(:escape) }
  claim before Game.go_back(_, key, now) {
    last ui.elapsed returned now and if key is some(used) { counted(used) } else { was_n_pressed() }
  }

  // A prompt hides the stage, and the game stands still behind it unless Y is pressed.
  claim before show_stage(shown) { shown.prompt is none }
  claim old game.prompt is none or is_unmoved(game, old game) or was_y_pressed()

  ui.column(height: :fill, padding: (1, 0), () => {
    ui.row(() => {
      ui.label("Point the Way Home", style: heading)
      ui.spacer()
      ui.label(progress(game), style: muted)
    })

    ui.separator()
    ui.column(height: :fill, () => {
      if game.prompt is some(prompt) {
        centered(() => show_prompt(prompt))
      } else {
        show_stage(game)
      }
    })

    ui.separator()
    ui.label(footer(game), align: :center)
  })

  // A prompt drops the timer, so the flash that it hid gets its whole time again.
  if game.prompt is none and game.stage is :watching(_, cue) and ui.after("cue {cue}", pace) {
    game.show_next_cue()
  }

  if keypad.pressed() is some(way) { game.point(way, ui.elapsed()) }
  key = fresh_command_key(edit game)
  if game.prompt is none {
    handle_stage_keys(edit game, key)
  } else {
    handle_prompt_keys(edit game, key)
  }

  _ = ui.is_pressed(:char('z'), mods: :ctrl)  // Otherwise the library would suspend the program.
}

table key_for(key: CommandKey) -> Key {
  :space  => :char(' ')
  :enter  => :enter
  :escape => :escape
}

// Returns which of these keys has just been pressed, unless it's still held from going back.
fn fresh_command_key(edit game: Game) -> CommandKey? {
  for key in CommandKey.all {
    if ui.is_pressed(key_for(key)) and game.press_command_key(key, ui.elapsed()) { return key }
  }

  none
}

fn handle_stage_keys(edit game: Game, key: CommandKey?) {
  proved require game.prompt is none

  if key is some(:space | :enter) { game.go_on() }
  if ui.is_pressed(:right) { game.turn_page(1) }
  if ui.is_pressed(:left) { game.turn_page(-1) }
  if game.stage == :welcome {
    // Here Ctrl-C is left to the library, which ends the program.
    if ui.is_pressed(:char('q'), mods: :ctrl) { ui.quit() }
  } else if key == :escape {
    game.ask(:start_over)
  } else if ui.is_pressed(:char('q'), mods: :ctrl) {
    game.ask(:quit)
  } else if ui.is_pressed(:char('c'), mods: :ctrl) {
    game.ask(:interrupt)
  } else if ui.is_pressed(:char('k')) or ui.is_pressed(:char('K')) {
    if game.can_stop() { game.ask(:stop) } else { game.skip_offer() }
  }
}

fn handle_prompt_keys(edit game: Game, key: CommandKey?) {
  if ui.is_pressed(:char('y')) or ui.is_pressed(:char('Y')) {
    match game.prompt {
      some(:start_over) => game.start_over()
      some(:stop) => game.stop()
      // Quitting leaves the prompt in place, for main to choose the exit code by.
      else => ui.quit()
    }
  } else if ui.is_pressed(:char('n')) or ui.is_pressed(:char('N')) or key is not none {
    game.go_back(key, ui.elapsed())
  }

  _ = ui.is_pressed(:char('c'), mods: :ctrl)  // Otherwise the library would end the program.
}

spec fn carries_on(game: Game, before: Game) -> Bool {
  (game.stage != :welcome or before.stage == :welcome)
    and game.rounds.size >= before.rounds.size
    and game.rounds[..before.rounds.size] == before.rounds
}

spec fn is_unmoved(game: Game, before: Game) -> Bool {
  game.stage == before.stage
    and game.rounds == before.rounds
    and game.is_practice == before.is_practice
}

spec fn was_y_pressed() -> Bool {
  any ui.is_pressed(key, mods, _) returned true { key is :char('y' | 'Y') and mods == :plain }
}

spec fn was_n_pressed() -> Bool {
  any ui.is_pressed(key, mods, _) returned true { key is :char('n' | 'N') and mods == :plain }
}

spec fn counted(key: CommandKey) -> Bool {
  any Game.press_command_key(_, pressed, _) returned true { pressed == key }
}

fn show_stage(game: Game) {
  // What's flashed is the cue that the game has come to.
  claim before flash.show(shown) {
    game.stage is :watching(question, cue) and shown == walk.cues(question.walk)[cue]
  }

  claim if game.stage is :watching(_, _) { flash.show called }

  // A map is of a walk that has been answered, and the verdict is from this visitor's answers.
  claim before maps.show(round, verdict) {
    match game.stage {
      :practice_map(answered) => round == answered and verdict is not :habits(_)
      :reviewing(at) => round == game.rounds[at] and verdict == judge(game.rounds)
      else => false
    }
  }

  claim before summary.show(rounds) { game.stage == :summary and rounds == game.rounds }

  match game.stage {
    :welcome => centered(() => welcome())
    :watching(question, cue) => centered(() => flash.show(walk.cues(question.walk)[cue]))
    :pointing(_) => centered(() => {
      ui.text("Which way is home?", style: heading, align: :center)
      ui.text(advice(game), align: :center)
      keypad.show()
    })
    :practice_map(round) => maps.show(round, :accurate)
    :resting => centered(() => {
      show_last_answer(game)
      ui.text("Press Space for walk {game.rounds.size + 1}.", style: heading, align: :center)
      ui.text("You'll see how you did at the end.", style: muted, align: :center)
      if game.can_stop() {
        ui.text("Press K to stop here, and see it now.", align: :center)
      }
    })
    :offer => centered(() => {
      show_last_answer(game)
      ui.text("We have a hunch about how you find your way.", style: heading, align: :center)
      ui.text("Press Space or Enter to test it on six more walks.", align: :center)
      ui.text("Press K to skip them, and see how you did.", align: :center)
    })
    :summary => centered(() => summary.show(game.rounds))
    :reviewing(round) => maps.show(game.rounds[round], judge(game.rounds))
  }
}

fn show_last_answer(game: Game) {
  round = game.rounds.last() else return
  ui.text("You pointed {round.pointed.arrow} {round.pointed.words}.", align: :center)
}

table prompt_words(prompt: Prompt) -> (Str, Str) {
  :start_over         => ("start over", "This game will be lost.")
  :quit or :interrupt => ("quit", "This game will be lost.")
  :stop               => ("stop here", "The remaining walks will be skipped.")
}

fn show_prompt(prompt: Prompt) {
  (action, stake) = prompt_words(prompt)
  ui.text("Do you want to {action}?", style: heading, align: :center)
  ui.text(stake, align: :center)
  ui.text("Press Y to {action}. Press N, Space, Enter or Esc to go back.", align: :center)
}

// A held key doesn't count, so the player is told why, until it has come up.
fn advice(game: Game) -> Str {
  if game.held.is_pointing_key_waiting(ui.elapsed()) {
    keep_redrawing()
    return "Let go of the key for a moment, and then point."
  }

  "Point from the way you're facing now."
}

// Nothing says when a key comes up, so it takes a timer for "Let go" to give way to the usual
// words.
fn keep_redrawing() { _ = ui.every("held key", 50ms) }

fn centered(children: fn()) {
  ui.spacer()
  ui.column(gap: 1, children)
  ui.spacer()
}

fn welcome() {
  ui.text("Can you find your way home without a map?", style: heading, align: :center)
  ui.text(
    """
      You'll be shown a short walk, one stride count or turn at a time.
      Follow it in your head, and then point home with one of these keys.
      """,
    align: :center,
  )
  keypad.show()
  ui.text("After ten walks, you'll see what kind of mistake you tend to make.", align: :center)
}

fn progress(game: Game) -> Text {
  total = game.total_rounds()
  match game.stage {
    :watching(_, _) | :pointing(_) if game.is_practice => "Practice"
    :practice_map(_) => "Practice"
    :watching(_, _) | :pointing(_) => "Walk {game.rounds.size + 1} of {total}"
    :resting | :offer => "{game.rounds.size} of {total} done"
    :reviewing(round) => "Map {round + 1} of {game.rounds.size}"
    :welcome | :summary => ""
  }
}

fn footer(game: Game) -> Str {
  if game.held.is_command_key_repeating(ui.elapsed()) {
    keep_redrawing()
    return "Let go of the key for a moment."
  }

  if game.prompt is none { key_hints(game) } else { "Y: yes    N: no" }
}

fn key_hints(game: Game) -> Str {
  match game.stage {
    :welcome => "Space: start with a practice walk    Ctrl-Q: quit"
    :watching(_, _) => "Keep track of where home is"
    :pointing(_) => "Press a letter, or use the number pad    Esc: start over"
    :practice_map(_) => "Space: begin the ten walks that count    Esc: start over"
    :resting if game.can_stop() => "Space: next walk    K: stop here    Esc: start over"
    :resting => "Space: next walk    Esc: start over"
    :offer => "Space or Enter: six more walks    K: skip    Esc: start over"
    :summary => "Space: see your routes    Esc: next visitor"
    :reviewing(_) => "Space or →: next    ←: back    Esc: next visitor"
  }
}
