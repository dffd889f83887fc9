// Keys that are pressed early or held down: first those that point, and then Space, Enter and Esc.
import ./direction { Direction }
import ./visit {
  Place, Visit, ctrl_c, ctrl_q, escape, letters, offered_visit, pace, ready_visit, stoppable_visit,
  visit_at, words_on,
}
import ./walk
import ./walkers { Question }

const let_go = "Let go of the key for a moment."

// A key that goes down in one of a walk's last two cues. The times are in milliseconds, and cover
// the keyboard settings that systems come with.
data Hold {
  way: Direction,
  is_in_last_cue: Bool,
  into_cue: IntoCue,
  first_repeat: FirstRepeat,
  later_repeats: LaterRepeats,
}

type IntoCue = Int where 0 <= it < 2000
type FirstRepeat = Int where 200 <= it <= 700
type LaterRepeats = Int where 25 <= it <= 200

// Starts the next walk, and holds the key down until the question has been up for a second.
fn Visit.hold_into_question(edit self, hold: Hold) -> Question {
  _ = @press(" ")
  :watching(question, _) = copy @game.stage else panic("the walk didn't start")
  cues_left = if hold.is_in_last_cue { 1 } else { 2 }
  for _ in cues_left..walk.cues(question.walk).size { _ = @wait(pace) }
  _ = @wait(Duration.from_ms(hold.into_cue))

  var gap = Duration.from_ms(hold.first_repeat), asked_for = 0s
  _ = @press(letters[hold.way.eighths()])
  while asked_for < 1s {
    if @game.stage is not :watching(_, _) { asked_for += gap }
    _ = @wait(gap)
    _ = @press(letters[hold.way.eighths()])
    gap = Duration.from_ms(hold.later_repeats)
  }

  question
}

// Holds a key for three seconds at a prompt. It has to bring back this screen, and then only change
// the bottom line.
fn Visit.expect_hold_to_go_back(edit self, key: Str, screen: Str) {
  expect @press(key) == screen and @wait(500ms) == screen
  for _ in 0..84 {
    held = @press(key)
    expect above_bottom_line(held) == above_bottom_line(screen) and bottom_line(held) == let_go
    expect @wait(30ms) == held
  }
}

// Presses each key 150 ms after what came before it.
fn Visit.tap(edit self, keys: [Str]) -> Text {
  for key in keys {
    _ = @wait(150ms)
    _ = @press(key)
  }

  @screen()
}

fn bottom_line(screen: Str) -> Text { words_on(screen).last() else panic("the screen is blank") }

fn above_bottom_line(screen: Str) -> List<Text> {
  lines = words_on(screen)
  lines[..lines.size - 1]
}

test "keys that are pressed during a walk neither answer nor hurry it" {
  var visit = ready_visit()
  _ = visit.press(" ")
  expect visit.press("wx  \r").contains("You set off from home") and visit.game.rounds.is_empty()
}

test "a key that's pressed just before the question isn't kept as its answer" {
  var visit = ready_visit()
  _ = visit.press(" ")
  while visit.game.stage is :watching(_, _) {
    _ = visit.wait(pace - 1ms)
    _ = visit.press("w")
    _ = visit.wait(1ms)
  }

  expect visit.wait(1m).contains("Which way is home?") and visit.game.rounds.is_empty()
}

test "a key that's held down through a walk isn't its answer" {
  var visit = ready_visit()
  _ = visit.press(" ")

  // The walk takes 12 seconds, and the key repeats for 16.
  for _ in 0..400 {
    _ = visit.press("w")
    _ = visit.wait(40ms)
  }

  expect visit.game.rounds.is_empty() and visit.screen().contains("Which way is home?")
}

test "a key that's held through walk 11 isn't its answer" {
  var visit = offered_visit()
  hold = Hold {
    way: :left,
    is_in_last_cue: true,
    into_cue: 1900,
    first_repeat: 660,
    later_repeats: 40,
  }

  question = visit.hold_into_question(hold)
  expect visit.game.stage == :pointing(question) and visit.screen().contains("Let go of the key")
  expect visit.press("w").contains("11 of 16 done")
}

test "the answer is the first key that goes down after the question" (hold: Hold, way: Direction) {
  set_time_limit(120s)
  var visit = ready_visit()
  question = visit.hold_into_question(hold)
  expect visit.game.stage == :pointing(question)

  // Another key needs no pause, but the same one has to come up first.
  if way == hold.way { _ = visit.wait(1s) }
  _ = visit.press(letters[way.eighths()])
  expect visit.game.rounds.map(round => (round.question, round.pointed)) == [(question, way)]
}

test "a player who pressed early is asked to let go, until that key would count" {
  var visit = ready_visit()
  _ = visit.press(" ")
  while visit.game.stage is :watching(_, _) {
    _ = visit.wait(pace - 1ms)
    _ = visit.press("w")
    _ = visit.wait(1ms)
  }

  _ = visit.wait(749ms)
  expect visit.press("w").contains("Let go of the key") and visit.game.rounds.is_empty()

  // The words have to change back by themselves, with no key to cause a redraw.
  expect visit.wait(750ms).contains("Let go of the key")
  expect visit.session.next_timeout() is some(delay) and delay <= 50ms
  expect visit.wait(1ms).contains("Point from the way") and visit.session.next_timeout() is none
  expect visit.press("w").contains("You pointed ↑")
}

test "a key that's held from a prompt into the question isn't its answer" (hold: Hold) {
  var visit = visit_at(:question)
  key = letters[hold.way.eighths()]
  _ = visit.press(escape)
  _ = visit.press(key)
  expect visit.press("n").contains("Let go of the key")
  _ = visit.wait(Duration.from_ms(hold.first_repeat))
  for _ in 0..40 {
    expect visit.press(key).contains("Let go of the key")
    _ = visit.wait(Duration.from_ms(hold.later_repeats))
  }

  _ = visit.wait(1s)
  _ = visit.press(key)
  expect visit.game.rounds.map(round => round.pointed) == [hold.way]
}

test "a key that's held to go back from K's prompt leaves the rest up, until it's pressed again" {
  (key, next) = each((" ", "Walk 6 of 10"), ("\r", "Walk 6 of 10"), (escape, "start over?"))
  var visit = stoppable_visit()
  rest = visit.screen()
  _ = visit.press("K")
  visit.expect_hold_to_go_back(key, rest)
  expect visit.wait(1s) == rest and visit.press(key).contains(next)
}

test "Space that's held to go back doesn't accept the offer, and K still skips it" {
  var visit = offered_visit()
  offer = visit.screen()
  _ = visit.press(escape)
  visit.expect_hold_to_go_back(" ", offer)
  expect visit.press("K").contains("You pointed home on 0 of 10 walks.")
}

test "Enter that's held to go back doesn't turn the page" {
  var visit = visit_at(:third_map)
  map = visit.screen()
  _ = visit.press(escape)
  visit.expect_hold_to_go_back("\r", map)
}

test "on any screen, holding a key to go back does just what tapping it does" {
  set_time_limit(120s)
  place = each(Place.all)
  var held = visit_at(place), tapped = visit_at(place)
  var openers: List<Str> = [escape, ctrl_q, ctrl_c]
  if held.game.can_stop() { openers.push("k") }
  (first_repeat, later_repeats) = each((200ms, 25ms), (700ms, 200ms))
  for opener in openers {
    for key in ["n", "N", " ", "\r", escape] {
      expect held.press(opener) == tapped.press(opener) and held.press(key) == tapped.press(key)
      var gap = first_repeat
      for _ in 0..40 {
        _ = held.wait(gap)
        expect above_bottom_line(held.press(key)) == above_bottom_line(tapped.wait(gap))
        gap = later_repeats
      }

      expect held.wait(1s) == tapped.wait(1s)
    }
  }
}

test "Enter counts at once after Space has gone back" {
  var visit = stoppable_visit()
  _ = visit.press("K ")
  _ = visit.wait(200ms)
  expect visit.press("\r").contains("Walk 6 of 10")
}

test "a key that hasn't gone back from a prompt can be pressed as fast as you like" {
  var visit = visit_at(:summary)
  _ = visit.press(escape)
  expect visit.press("n  \r\r").contains("Map 4 of 10")
}

test "each key that has gone back is ignored for its own time, even at another prompt" {
  var visit = stoppable_visit()
  rest = visit.screen()
  _ = visit.press("K ")
  _ = visit.wait(400ms)
  prompt = visit.press("K")
  ignored = visit.press(" ")
  expect above_bottom_line(ignored) == above_bottom_line(prompt) and bottom_line(ignored) == let_go
  _ = visit.wait(400ms)
  expect above_bottom_line(visit.press("\r ")) == above_bottom_line(rest)
  _ = visit.wait(400ms)
  expect above_bottom_line(visit.press("\r")) == above_bottom_line(rest)
  _ = visit.wait(400ms)
  expect visit.press(" ").contains("Walk 6 of 10")
}

test "the bottom line says to let go until the key would count, and only once it's been ignored" {
  var visit = stoppable_visit()
  rest = visit.screen()
  expect visit.press("K ") == rest and visit.wait(750ms) == rest
  expect bottom_line(visit.press(" ")) == let_go

  // The words have to change back by themselves, with no key to cause a redraw.
  expect bottom_line(visit.wait(750ms)) == let_go
  expect visit.session.next_timeout() is some(delay) and delay <= 50ms
  expect visit.wait(1ms) == rest and visit.session.next_timeout() is none
  expect visit.press(" ").contains("Walk 6 of 10")
}

test "going back with Space doesn't forget a pointing key that may still be down" {
  var visit = visit_at(:question)
  for key in [escape, "X", " ", "X"] {
    _ = visit.press(key)
    _ = visit.wait(200ms)
  }

  expect visit.screen().contains("Which way is home?") and visit.game.rounds.is_empty()
}

test "a key that went back is still ignored after starting over" {
  var visit = stoppable_visit(), newcomer = Visit.new()
  welcome = newcomer.screen()
  ignored = visit.tap(["K", " ", escape, "Y", " "])
  expect above_bottom_line(ignored) == above_bottom_line(welcome) and bottom_line(ignored) == let_go
  expect visit.wait(1s) == welcome
  screen = visit.press(" ")
  expect screen.contains("Practice") and screen.contains("You set off from home")
}

test "a held pointing key and a held Space each have their own line, and another key answers" {
  var visit = stoppable_visit()
  _ = visit.watch()
  question = visit.tap([escape, "X", " ", " "])
  expect words_on(question)[1..3]
    == ["Which way is home?", "Let go of the key for a moment, and then point."]
  expect bottom_line(question) == let_go
  rest = visit.tap(["C"])
  expect rest.contains("6 of 10 done") and rest.contains("You pointed ↘")
  expect bottom_line(rest) == let_go
}
