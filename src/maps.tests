import random
import ./helpers { telling_question, walk_of }
import ./picker
import ./walkers { Question }

// The default size is the room that an 80 by 24 terminal leaves.
fn frame_for(round: Round, verdict: Verdict, size: (Int, Int) = (78, 20)) -> Frame {
  var session = ui.Session.new(size)
  session.render((edit provider) => with ui.View = edit provider { show(round, verdict) })
}

fn screen_for(round: Round, verdict: Verdict) -> Text { frame_for(round, verdict).text() }

// Reads the picture in one panel, and returns the bearing from the ▲ to the H.
fn drawn_bearing(screen: Str, panel: Int) -> F64 {
  var marks = Map<Char, Point>()
  for row, line in screen.lines() {
    if line.contains("H is home") or line.contains("Home was") { continue }
    for column, char in line.char_list() {
      if column / 39 == panel and char is 'H' | '▲' {
        marks[char] = Point { right: F64(column), ahead: F64(-2 * row) }
      }
    }
  }

  home = marks.get('H') else panic("there's no home in {screen}")
  home.minus(marks.get('▲') else panic("there's no walker in {screen}")).degrees()
}

fn nearest_way(degrees: F64) -> Direction {
  Direction.all.max_by(way => (way.degrees() - degrees).to_radians().cos()) else panic("no ways")
}

test "the two routes are side by side, with the walk and both answers in words" {
  screen = screen_for(Round { question: telling_question(), pointed: :left }, :habits([:mirrored]))
  expect screen.contains("From home, walk 6, right 90°, walk 1, right 45°, walk 3")
  expect screen.contains("Home was → to the right") and screen.contains("You pointed ← to the left")
  expect screen.contains("Left and right seem swapped.")
}

test "a habit that the verdict didn't name isn't named beside a map either" {
  screen = screen_for(Round { question: telling_question(), pointed: :left }, :accurate)
  expect screen.contains("This route would fit your answer.") and not screen.contains("swapped")
}

fn remark_for(round: Round, verdict: Verdict) -> Text {
  screen = screen_for(round, verdict)
  line = screen.lines().first_where(each => each.contains("H is home")) else panic("no legend")
  [_, _, _, beside_legend, _] = line.split_text("│").list() else panic("there aren't two panels")
  beside_legend.trim()
}

test "a map's remark speaks of a habit just if it was named and gave that answer" {
  (habit, words) = each(
    (Walker.underturning, "✗ The turns seem to have shrunk."),
    (Walker.forgetful, "✗ The start seems to have faded."),
    (Walker.mirrored, "✗ Left and right seem swapped."),
  )
  question = telling_question()
  round = Round { question, pointed: question.answer_of(habit) }
  others = Walker.all[1..].filter(other => other != habit)
  expect remark_for(round, :habits([habit])) == words
  expect remark_for(round, :habits(others + [habit])) == words
  for verdict in [Verdict.habits(others), :accurate, :no_pattern] {
    expect remark_for(round, verdict) == "✗ This route would fit your answer."
  }

  expect remark_for(Round { question, pointed: :right }, :habits([habit])) == "✓ Right!"
  expect remark_for(Round { question, pointed: :ahead }, :habits([habit]))
    == "✗ This route would fit your answer."
}

test "a right answer that the named habit would give too may have been luck" {
  question = Question.of(walk_of([(0, 1), (1, 4), (-2, 4)])) else panic("it has no clear answer")
  round = Round { question, pointed: :behind_left }
  expect remark_for(round, :habits([:forgetful])) == "✓ Right, though perhaps by luck."
  expect remark_for(round, each(:habits([:mirrored]), :accurate, :no_pattern)) == "✓ Right!"
  expect screen_for(round, :accurate).contains("walk 1, right 45°, walk 4, left 90°, walk 4")
}

fn check_pictures(round: Round, verdict: Verdict) {
  screen = screen_for(round, verdict)
  expect nearest_way(drawn_bearing(screen, 0)) == round.question.right_answer
  expect nearest_way(drawn_bearing(screen, 1)) == round.pointed
}

test "each picture has home the way that its caption says" (seed: Int, pointed: Direction) {
  var rng = random.new(seed)
  check_pictures(Round { question: picker.next_question([], edit rng), pointed }, :no_pattern)
}

test "that holds through whole games, whichever habit is named" {
  set_time_limit(120s)
  for seed in 0..100 {
    var rng = random.new(seed), played = List<Round>()
    for _ in 0..10 {
      question = picker.next_question(played, edit rng)
      for pointed in Direction.all {
        check_pictures(Round { question, pointed }, :habits([Walker.all[1 + seed % 3]]))
      }

      played.push(Round { question, pointed: question.right_answer })
    }
  }
}
