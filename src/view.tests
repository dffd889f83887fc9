// The ordinary course of a game on the screen: flashes, pointing, rests and maps. Other subjects
// have their own files, named view_*.tests.
import ./direction { Direction }
import ./visit {
  Visit, left_arrow, letters, pace, ready_visit, right_arrow, visit_at, words_at_rest, words_on,
}
import ./walkers { Walker }

test "the practice walk is followed at once by its map" {
  var visit = Visit.new()
  _ = visit.watch()
  expect visit.screen().contains("Practice")
  screen = visit.press("c")
  expect screen.contains("Home was ↘ behind and right") and screen.contains("✓ Right!")
  expect visit.press(" ").contains("Walk 1 of 10")
}

test "the practice walk opens with the whole house, above its caption" {
  var visit = Visit.new()
  lines = visit.press(" ").lines().map(line => "{line}")
  caption = lines.find_where(line => line.contains("You set off")) else panic("there's no caption")
  expect lines[caption - 7..=caption].map(line => line.trim_prefix(" ".repeat(29))) == [
    "         ▄██▄",
    "       ▄██████▄",
    "     ▄██████████▄",
    "       ███▀▀███",
    "       ███  ███",
    "",
    "",
    "You set off from home",
  ]
}

test "a walk is flashed one cue at a time, each for the whole pace" {
  var visit = ready_visit()
  expect visit.press(" ").contains("You set off from home")
  :watching(question, _) = copy visit.game.stage else panic("the walk didn't start")
  expect visit.wait(pace - 1ms).contains("You set off from home")
  var screen = visit.wait(1ms)
  for leg in question.walk {
    if leg.turn != 0 {
      side = if leg.turn > 0 { "right" } else { "left" }
      expect screen.contains("Turn {side} {leg.turn.abs() * 45}°") and not screen.contains("stride")
      screen = visit.wait(pace)
    }

    expect screen.contains("Walk {leg.strides} stride") and not screen.contains("Turn")
    screen = visit.wait(pace)
  }

  expect screen.contains("Which way is home?")
}

test "letters of either case and the number pad point the same eight ways" {
  keys = each("wedcxzaq", "WEDCXZAQ", "89632147")
  var visit = ready_visit()
  for key in keys.chars {
    _ = visit.watch()
    _ = visit.press("{key}")
  }

  expect visit.game.rounds.map(round => round.pointed) == Direction.all
}

// Returns the column of the middle of this text, and its row. It has to be on the screen just once.
fn place_of(text: Str, screen: Str) -> (Int, Int) {
  expect screen.count(text) == 1
  (before, _) = screen.cut_text(text)
  line = before.split('\n').last() else ""
  (line.char_count() + text.char_count() / 2, before.count("\n"))
}

test "each key is pictured on the side of the walker that it points to" {
  (letter, arrow, words, right, ahead) = each(
    ("Q", "↖", "ahead and left", -1, 1),
    ("W", "↑", "straight ahead", 0, 1),
    ("E", "↗", "ahead and right", 1, 1),
    ("A", "←", "to the left", -1, 0),
    ("D", "→", "to the right", 1, 0),
    ("Z", "↙", "behind and left", -1, -1),
    ("X", "↓", "straight behind", 0, -1),
    ("C", "↘", "behind and right", 1, -1),
  )
  var visit = Visit.new()
  welcome_screen = visit.screen()
  _ = visit.watch()
  for screen in [welcome_screen, visit.screen()] {
    (you_column, you_row) = place_of("▲", screen)

    // The words go under their key. Centering may put either a column off.
    for (text, rows_below) in [("{letter}  {arrow}", 0), ("{words}", 1)] {
      (column, row) = place_of(text, screen)
      expect (column - (you_column + 19 * right)).abs() <= 1
      expect row == you_row - 3 * ahead + rows_below
    }
  }

  expect visit.press(letter).contains("You pointed {arrow} {words}")
}

test "no cue is skipped or cut short after the program has been held up" {
  var visit = Visit.new()
  _ = visit.press(" ")
  expect visit.wait(pace * 10).contains("Walk 4 strides")
  expect visit.wait(pace - 1ms).contains("Walk 4 strides")
  expect visit.wait(1ms).contains("Turn right 90°")
}

test "the screen between walks doesn't give away whether the answer was right" {
  walker = each(Walker.accurate, Walker.mirrored)
  var visit = ready_visit()
  for done in 1..10 {
    way = visit.watch().answer_of(walker)
    expect words_on(visit.press(letters[way.eighths()]))
      == ["Point the Way Home {done} of 10 done", "You pointed {way.arrow} {way.words}."]
        + words_at_rest(done)
  }
}

test "the maps follow the summary, and lead back to it" {
  var visit = ready_visit()
  _ = visit.play_like(:mirrored)
  key = each(" ", right_arrow)
  for number in 1..=10 {
    screen = visit.press(key)
    expect screen.contains("Map {number} of 10") and screen.contains("The true route")
    expect screen.contains("You pointed {visit.game.rounds[number - 1].pointed.arrow}")
  }

  expect visit.press(" ").contains("You point like")
  expect visit.press(left_arrow).contains("Map 10 of 10")
}

test "pointing keys do nothing at the summary, and ← pages back through every map" {
  var visit = visit_at(:early_summary)
  summary = visit.screen()
  for key in ["W", "X", "8"] { expect visit.press(key) == summary }
  for number in reverse 1..=5 {
    expect visit.press(left_arrow).contains("Map {number} of 5\n")
  }

  expect visit.press(left_arrow) == summary
}

test "a map fills an enlarged window, and is as it was back at 80 by 24" {
  var visit = visit_at(:early_summary)
  small = visit.press(" ")
  visit.session.resize((120, 40))
  large = visit.screen()
  expect large.contains("Home was ↗ ahead and right")
  expect large.contains("You pointed ↖ ahead and left")

  // The panels reach the margins, and have every row but the three above and the two below.
  panel_rows = large.lines().filter(line => line.count("│") == 4)
  expect panel_rows.size == 33 and panel_rows.all(row => row.char_count() == 119)
  expect panel_rows.all(row => row.starts_with(" │") and row.ends_with("│"))

  visit.session.resize((80, 24))
  expect visit.screen() == small
}

test "no key shows a map before the game's end, but for the practice walk's" (choices: List<u8>) {
  var visit = ready_visit(), last_round = 10
  _ = visit.screen()
  for choice in choices {
    was_asked_to_stop = visit.game.prompt == :stop
    events = visit.session.active_events()
    visit.session.send_event(events[choice % events.size])
    screen = visit.wait(pace)
    if was_asked_to_stop and visit.game.stage == :summary { last_round = visit.game.rounds.size }
    if visit.game.stage == :welcome { last_round = 10 }
    if screen.contains("true route") and visit.game.rounds.size < last_round {
      expect screen.contains("Practice")
        and screen.contains("From home, walk 4, right 90°, walk 4\n")
    }
  }
}

test "a game can be played on a screen of any size" (columns: u8, rows: u8) {
  var visit = ready_visit((Int(columns), Int(rows)))
  _ = visit.play_like(:forgetful)
  expect visit.game.stage == :summary
  _ = visit.press(" ")
  expect visit.game.stage == :reviewing(0)
}
